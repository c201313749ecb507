import shading { vec2 }
import test_tabs { becomes_true, css, open_tab }
import ./helpers/controls { chord_count, finish, is_chosen }
import ./helpers/keeping { download_piece }
import ./helpers/looking { color_at, is_linen, look }
import ./helpers/opening { open_studio, open_with_all_pegs }
import ./helpers/samples { banded_photo, bitmap, is_on_ring, sketched_ring }
import ./piece_file

with test_tabs

test "the middle of a chosen photograph becomes the drawing" {
  set_time_limit(5m)
  tab = open_studio()
  tab.click("Pause")
  tab.add_file("band.bmp", "image/bmp", banded_photo())
  tab.drop_files(css("canvas"), ["band.bmp"])
  expect becomes_true(5s, () => not is_chosen(tab, "Eye"))
  look(tab)

  // The band runs from 64 mm to 192 mm.
  for x in [80, 180] {
    band = color_at(tab, vec2(F32(x), 300))
    expect band.b > band.r + 15 and band.b > band.g
  }

  expect is_linen(color_at(tab, vec2(440, 330)))
}

test "a file that isn't a picture is refused, and the piece is kept" {
  set_time_limit(2m)
  tab = open_tab("/")
  tab.click("Pause")
  tab.add_file("notes.png", "image/png", "not a picture")
  tab.type("Use a photo…", "notes.png")
  expect becomes_true(5s, () => tab.is_visible("That file couldn't be read as a picture."))
  expect is_chosen(tab, "Eye")
}

test "a thin ring on shaded paper comes out as a ring, and its paper stays light" {
  set_time_limit(5m)
  tab = open_with_all_pegs()
  tab.add_file("ring.bmp", "image/bmp", bitmap(256, sketched_ring(2, 240, 208)))
  tab.type("Use a photo…", "ring.bmp")
  expect becomes_true(5s, () => not is_chosen(tab, "Eye"))
  drawing = piece_file.read(download_piece(tab)).loom.cloth.cells
  for at, cell in drawing {
    expect if is_on_ring(at, 2) { cell.wanted == 60 } else { cell.wanted >= 600 }
  }

  finish(tab)
  expect 100 < chord_count(tab) < 1000
}

test "an SVG isn't taken as a photo" {
  set_time_limit(2m)
  tab = open_with_all_pegs()
  tab.click("Pause")
  before = download_piece(tab)
  svg = `<svg xmlns="http://www.w3.org/2000/svg" width="9" height="9"><circle r="5"/></svg>`
  tab.add_file("dot.svg", "image/svg+xml", svg)
  tab.drop_files(css("canvas"), ["dot.svg"])
  expect becomes_true(5s, () => tab.is_visible("That file couldn't be read as a picture."))
  expect download_piece(tab) == before
}
