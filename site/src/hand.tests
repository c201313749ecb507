// Moving a peg, and keeping the thread on.
import shading { Vec2, vec2 }
import test_tabs { BrowserTab, becomes_true, css, wait }
import ./frame { center_of }
import ./looking {
  chord_count, download_pattern, download_piece, drag_through, fetch_pattern, figures, finish,
  keep_as, notices, open_from_shelf, peek_at_shelf, reload_later, status, step_shown, take_place,
}
import ./piece { finished_cat }
import ./rules/board { Peg }

with test_tabs

// The middle of the millimeter that the downloaded sequence gives as (x, y).
fn spot(x: Int, y: Int) -> Vec2 { center_of(Peg { x, y }) }

fn move_peg(tab: BrowserTab, from: Vec2, to: Vec2) {
  tab.click("Move")
  drag_through(tab, [from, to])
}

fn spot_of(tab: BrowserTab, number: Int) -> (Int, Int) {
  peg = fetch_pattern(tab).pegs[number]
  (peg.x, peg.y)
}

// The guide has to be open.
fn dots_on_template(tab: BrowserTab) -> List<Text> {
  count = tab.downloads().size
  tab.click("Template")
  expect becomes_true(5s, () => tab.downloads().size > count)
  dots = tab.downloads()[count].text().lines().filter(line => line.starts_with("<circle"))
  dots.map(line => "{line.cut_text(" r=").0}")
}

test "a moved peg keeps its number, its thread and the place, in the guide and the downloads" {
  set_time_limit(10m)
  tab = finished_cat()
  take_place(tab, 40)
  var expected = fetch_pattern(tab)
  expect expected.pegs[66] == Peg { x: 505, y: 217 }
  expected.pegs[66] = Peg { x: 450, y: 230 }
  move_peg(tab, spot(505, 217), spot(450, 230))
  wait(1s)
  expect figures(tab) == ["4,037", "1,152 m", "93%"]
  expect status(tab) == "No move from peg 142 helps. Paint, and it may go on."

  tab.click("Make it by hand")
  expect step_shown(tab) == ["210 → 66", "Chord 40 of 4,037"]
  expect tab.screen().contains("with 1,348 m of thread")
  expect download_pattern(tab) == expected
  expect dots_on_template(tab)
    == expected.pegs.values().map(peg => "<circle cx=\"{peg.x}\" cy=\"{peg.y}\"")
  listed = expected.pegs.values().map(peg => "[{peg.x},{peg.y}]").join(",")
  expect download_piece(tab).contains("\"pegs\":[{listed}]")
}

test "a move makes one offer, and Undo puts the piece back" {
  set_time_limit(10m)
  tab = finished_cat()
  before = (fetch_pattern(tab), download_piece(tab))
  move_peg(tab, spot(505, 217), spot(450, 230))
  expect notices(tab) == ["Your piece of 4,037 chords had peg 66 moved."]
  tab.click("Undo")
  expect spot_of(tab, 66) == (505, 217) and figures(tab) == ["4,037", "1,151 m", "93%"]
  expect (fetch_pattern(tab), download_piece(tab)) == before
}

test "a paused thread stays paused when its own peg is moved, and then winds on from there" {
  set_time_limit(10m)
  tab = finished_cat()
  tab.click("Pause")
  move_peg(tab, spot(272, 507), spot(270, 470))
  wait(1s)
  expect status(tab) == "Paused at peg 142." and chord_count(tab) == 4037
  finish(tab)
  expect figures(tab)[..2] == ["4,076", "1,145 m"]
  sequence = fetch_pattern(tab).sequence
  expect sequence[4037..=4038] == [142, 12] and sequence[4075..] == [185, 135]
}

test "the peg that the thread is tied to stays where it was moved, when the thread is unwound" {
  set_time_limit(10m)
  tab = finished_cat()
  tab.click("Pause")
  move_peg(tab, spot(255, 4), spot(256, 40))
  tab.click("Unwind")
  finish(tab)
  expect spot_of(tab, 1) == (256, 40) and figures(tab)[..2] == ["4,106", "1,144 m"]
  sequence = fetch_pattern(tab).sequence
  expect sequence[..2] == [1, 111] and sequence[4105..] == [106, 170]
}

test "the browser keeps a move and the link to the shelf, whose piece doesn't change" {
  set_time_limit(10m)
  tab = finished_cat()
  keep_as(tab, "Cat")
  take_place(tab, 40)
  move_peg(tab, spot(505, 217), spot(450, 230))
  reload_later(tab)
  expect spot_of(tab, 66) == (450, 230) and figures(tab)[..2] == ["4,037", "1,152 m"]
  take_place(tab, 41)
  expect peek_at_shelf(tab) == ["Cat: Chord 41 of 4,037"]
  open_from_shelf(tab, "Cat")
  expect spot_of(tab, 66) == (505, 217) and figures(tab)[1] == "1,151 m"
}

test "a move that isn't made changes nothing, and a peg's own spot isn't in its way" {
  set_time_limit(10m)
  tab = finished_cat()
  before = download_piece(tab)
  move_peg(tab, spot(505, 217), spot(30, 30))
  move_peg(tab, spot(505, 217), spot(505, 221))
  drag_through(tab, [spot(256, 256), spot(300, 300)])
  drag_through(tab, [spot(505, 217)])
  expect notices(tab) == [
    "Peg 66 wasn't moved, since that spot is too close to another peg.",
    "Peg 66 wasn't moved, since that spot is off the frame.",
  ]

  expect download_piece(tab) == before and tab.count("Undo") == 0
  drag_through(tab, [spot(505, 217), spot(503, 217)])
  expect spot_of(tab, 66) == (503, 217)
}
