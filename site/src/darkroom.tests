import shading { vec2 }
import test_tabs { becomes_true, css, open_tab }
import ./looking { color_at, is_linen, look, open_studio }

with test_tabs

// A BMP file that's twice as wide as it's high, with a dark band left of the middle.
pub fn banded_photo() -> List<u8> {
  (width, height) = (128, 64)
  var file = concat(["BM"])
  for word in [54 + width * height * 3, 0, 54, 40, width, height, 0x18_0001, 0, 0, 0, 0, 0, 0] {
    file.put_le32(u32(word))
  }

  for at in 0..width * height * 3 {
    file.push(if 40 <= at / 3 % width < 56 { 20 } else { 230 })
  }

  file
}

test "the middle of a chosen photograph becomes the drawing" {
  set_time_limit(5m)
  tab = open_studio()
  tab.click("Pause")
  tab.add_file("band.bmp", "image/bmp", banded_photo())
  tab.drop_files(css("canvas"), ["band.bmp"])
  expect becomes_true(5s, () => tab.attribute("Eye", "aria-pressed") == "false")
  look(tab)

  // The band runs from 64 mm to 192 mm.
  for x in [80, 180] {
    band = color_at(tab, vec2(F32(x), 300))
    expect band.b > band.r + 15 and band.b > band.g
  }

  expect is_linen(color_at(tab, vec2(440, 330)))
}

test "a file that isn't a picture is refused, and the piece is kept" {
  set_time_limit(2m)
  tab = open_tab("/")
  tab.click("Pause")
  tab.add_file("notes.png", "image/png", "not a picture")
  tab.type("Use a photo…", "notes.png")
  expect becomes_true(5s, () => tab.is_visible("That file couldn't be read as a picture."))
  expect tab.attribute("Eye", "aria-pressed") == "true"
}
