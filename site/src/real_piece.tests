// One of the largest pieces that the page makes, from its first chord to the download.
import shading { vec2 }
import test_tabs { BrowserTab, becomes_true, css, wait }
import ./helpers/controls { chord_count, status }
import ./helpers/guiding { download_pattern }
import ./helpers/looking { color_at, light_at, look }
import ./helpers/opening { open_studio }
import ./pictures/picture { Picture }
import ./rules/board { Peg, columns }
import ./rules/cloth { Cloth }
import ./rules/track { Track }

with test_tabs

// The web is too dense to pick out chords, so it's compared in 25 patches that are 16 mm square.
fn patches(light_at: fn(Int, Int) -> Int) -> List<Int> {
  List.filled_by(25, patch => {
    (left, top) = (137 + patch % 5 * 56, 137 + patch / 5 * 56)
    List.filled_by(25, k => light_at(left + k % 5 * 4, top + k / 5 * 4)).sum() / 25
  })
}

fn on_screen(tab: BrowserTab) -> List<Int> {
  look(tab)
  patches((x, y) => color_at(tab, vec2(F32(x), F32(y))).g)
}

// What comes of following these pegs. Over its middle range, the screen's green was measured to be
// about a third of a cell's light, less 16.
fn made_by_hand(visits: [Peg]) -> List<Int> {
  var cloth = Cloth(Picture.blank.drawing())
  for k in 1..visits.size { cloth.lay(Track(visits[k - 1], visits[k], 120)) }
  patches((x, y) => cloth.cells[y / 2 * columns + x / 2].light / 3 - 16)
}

fn mean_difference(a: [Int], b: [Int]) -> Int {
  List.filled_by(a.size, k => (a[k] - b[k]).abs()).sum() / a.size
}

fn listed(tab: BrowserTab, buttons: Str) -> List<Int> {
  tab.texts(css("#sequence {buttons}")).map(text => text.to_int() else panic("a peg is a number"))
}

test "a real piece is whole on the screen, in the guide's list and in the download" {
  set_time_limit(10m)
  tab = open_studio()
  tab.click("Cat")
  tab.type("Thickness", "Fine")
  tab.click("Fast")
  expect becomes_true(60s, () => status(tab).starts_with("No move"))
  wait(3s)
  wound = chord_count(tab)
  expect wound > 5000
  in_studio = on_screen(tab)

  tab.click("Make it by hand")
  reading = download_pattern(tab)
  (sequence, visits) = (reading.sequence, reading.visits())
  expect sequence.size == wound + 1
  in_guide = on_screen(tab)
  expect mean_difference(in_guide, in_studio) <= 2
  expect mean_difference(in_guide, made_by_hand(visits)) <= 8

  // The list only draws the rows that are in view, and scrolls to the step.
  at_end = listed(tab, "button")
  expect at_end.size > 8 and at_end == sequence[sequence.size - at_end.size..]
  tab.type("Chord", "4321")
  wait(200ms)
  expect tab.texts(css(".step strong")) == ["{sequence[4320]} → {sequence[4321]}"]
  expect listed(tab, "[aria-pressed=true]") == [sequence[4321]]
  done = listed(tab, ".done")
  expect done.size > 8 and done == sequence[4321 - done.size..4321]

  // The last chords add little to any one patch, so see that the whole is lighter without them.
  lighter = on_screen(tab).sum() - in_guide.sum()
  expected = made_by_hand(visits[..=4321]).sum() - made_by_hand(visits).sum()
  expect (lighter - expected).abs() < expected / 4
}
