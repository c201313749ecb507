// Moving a peg, and keeping the thread on.
import json
import math { tau }
import shading { Vec2, direction, vec2 }
import test_tabs { BrowserTab, becomes_true, css, wait }
import ./frame { Frame, center_of, middle, peg_at }
import ./helpers/controls { chord_count, figures, finish, is_chosen, notices, status }
import ./helpers/guiding { download_pattern, fetch_pattern, step_shown, take_place }
import ./helpers/keeping {
  altered, download_piece, drop_file, keep_as, open_from_shelf, peek_at_shelf,
}
import ./helpers/looking { color_at, has_color_near, has_thread_near, is_brass, is_ember, look }
import ./helpers/opening { few_pegs, finished_cat, open_studio, open_with_few_pegs, reload_later }
import ./helpers/pointing { drag_through, middle_of, on_canvas, point_at }
import ./rules/board { Peg }

with test_tabs

fn move_peg(tab: BrowserTab, from: Vec2, to: Vec2) {
  tab.click("Move")
  drag_through(tab, [from, to])
}

fn spot_of(tab: BrowserTab, number: Int) -> (Int, Int) {
  peg = fetch_pattern(tab).pegs[number]
  (peg.x, peg.y)
}

// The guide has to be open.
fn dots_on_template(tab: BrowserTab) -> List<Text> {
  count = tab.downloads().size
  tab.click("Template")
  expect becomes_true(5s, () => tab.downloads().size > count)
  dots = tab.downloads()[count].text().lines().filter(line => line.starts_with("<circle"))
  dots.map(line => "{line.cut_text(" r=").0}")
}

test "a moved peg keeps its number, its thread and the place, in the guide and the downloads" {
  set_time_limit(10m)
  tab = finished_cat()
  take_place(tab, 40)
  var expected = fetch_pattern(tab)
  expect expected.pegs[66] == Peg { x: 505, y: 217 }
  expected.pegs[66] = Peg { x: 450, y: 230 }
  move_peg(tab, middle_of(505, 217), middle_of(450, 230))
  wait(1s)
  expect figures(tab) == ["4,037", "1,152 m", "93%"]
  expect status(tab) == "No move from peg 142 helps. Paint, and it may go on."

  tab.click("Make it by hand")
  expect step_shown(tab) == ["210 → 66", "Chord 40 of 4,037"]
  expect tab.screen().contains("with 1,348 m of thread")
  expect download_pattern(tab) == expected
  expect dots_on_template(tab)
    == expected.pegs.values().map(peg => "<circle cx=\"{peg.x}\" cy=\"{peg.y}\"")
  listed = expected.pegs.values().map(peg => "[{peg.x},{peg.y}]").join(",")
  expect download_piece(tab).contains("\"pegs\":[{listed}]")
}

test "a move makes one offer, and Undo puts the piece back" {
  set_time_limit(10m)
  tab = finished_cat()
  before = (fetch_pattern(tab), download_piece(tab))
  move_peg(tab, middle_of(505, 217), middle_of(450, 230))
  expect notices(tab) == ["Your piece of 4,037 chords had peg 66 moved."]
  tab.click("Undo")
  expect spot_of(tab, 66) == (505, 217) and figures(tab) == ["4,037", "1,151 m", "93%"]
  expect (fetch_pattern(tab), download_piece(tab)) == before
}

test "a paused thread stays paused when its own peg is moved, and then winds on from there" {
  set_time_limit(10m)
  tab = finished_cat()
  tab.click("Pause")
  move_peg(tab, middle_of(272, 507), middle_of(270, 470))
  wait(1s)
  expect status(tab) == "Paused at peg 142." and chord_count(tab) == 4037
  finish(tab)
  expect figures(tab)[..2] == ["4,076", "1,145 m"]
  sequence = fetch_pattern(tab).sequence
  expect sequence[4037..=4038] == [142, 12] and sequence[4075..] == [185, 135]
}

test "the peg that the thread is tied to stays where it was moved, when the thread is unwound" {
  set_time_limit(10m)
  tab = finished_cat()
  tab.click("Pause")
  move_peg(tab, middle_of(255, 4), middle_of(256, 40))
  tab.click("Unwind")
  finish(tab)
  expect spot_of(tab, 1) == (256, 40) and figures(tab)[..2] == ["4,106", "1,144 m"]
  sequence = fetch_pattern(tab).sequence
  expect sequence[..2] == [1, 111] and sequence[4105..] == [106, 170]
}

test "the browser keeps a move and the link to the shelf, whose piece doesn't change" {
  set_time_limit(10m)
  tab = finished_cat()
  keep_as(tab, "Cat")
  take_place(tab, 40)
  move_peg(tab, middle_of(505, 217), middle_of(450, 230))
  reload_later(tab)
  expect spot_of(tab, 66) == (450, 230) and figures(tab)[..2] == ["4,037", "1,152 m"]
  take_place(tab, 41)
  expect peek_at_shelf(tab) == ["Cat: Chord 41 of 4,037"]
  open_from_shelf(tab, "Cat")
  expect spot_of(tab, 66) == (505, 217) and figures(tab)[1] == "1,151 m"
}

test "a move that isn't made changes nothing, and a peg's own spot isn't in its way" {
  set_time_limit(10m)
  tab = finished_cat()
  before = download_piece(tab)
  move_peg(tab, middle_of(505, 217), middle_of(30, 30))
  move_peg(tab, middle_of(505, 217), middle_of(505, 221))
  drag_through(tab, [middle_of(256, 256), middle_of(300, 300)])
  drag_through(tab, [middle_of(505, 217)])
  expect notices(tab) == [
    "Peg 66 wasn't moved, since that spot is too close to another peg.",
    "Peg 66 wasn't moved, since that spot is off the frame.",
  ]

  expect download_piece(tab) == before and tab.count("Undo") == 0
  drag_through(tab, [middle_of(505, 217), middle_of(503, 217)])
  expect spot_of(tab, 66) == (503, 217)
}

// This is peg 7, at the right of the frame.
const right_peg = center_of(few_pegs[6])

fn open_paused_with_move() -> BrowserTab {
  tab = open_with_few_pegs()
  wait(3s)
  tab.click("Pause")
  tab.click("Move")
  wait(1s)
  tab
}

fn hold_peg(tab: BrowserTab, from: Vec2, to: Vec2) {
  point_at(tab, from)
  tab.pointer_down()
  point_at(tab, to)
}

fn touch_through(tab: BrowserTab, spots: [Vec2]) {
  for k, spot in spots {
    (x, y) = on_canvas(tab, spot)
    if k == 0 { tab.finger_down(css("canvas"), x, y) } else { tab.finger_move(css("canvas"), x, y) }
  }
}

test "Move comes after Pegs, and takes a peg only from within 4 mm" {
  set_time_limit(2m)
  tab = open_paused_with_move()
  expect tab.texts(css(".tools button"))[4..7] == ["Pegs", "Move", "Frame"]
  drag_through(tab, [right_peg - vec2(4.4, 0), right_peg, middle_of(400, 300)])
  expect notices(tab).is_empty()
  drag_through(tab, [right_peg - vec2(3.6, 0), middle_of(400, 300)])
  expect spot_of(tab, 7) == (400, 300)

  // Both pegs are in reach of this press.
  drag_through(tab, [center_of(few_pegs[7]), middle_of(405, 300)])
  drag_through(tab, [middle_of(403, 300), middle_of(300, 300)])
  expect spot_of(tab, 7) == (400, 300) and spot_of(tab, 8) == (300, 300)
}

test "a finger moves a peg, however short the way" {
  set_time_limit(2m)
  tab = open_paused_with_move()
  for (from, to) in [(right_peg, middle_of(400, 300)), (middle_of(400, 300), middle_of(402, 300))] {
    touch_through(tab, [from, to])
    tab.finger_up()
    expect center_of(fetch_pattern(tab).pegs[7]) == to
  }

  expect tab.count("Undo") == 2
}

test "a press that never moves, comes back, is interrupted or turns into a pinch does nothing" {
  set_time_limit(2m)
  tab = open_paused_with_move()
  before = download_piece(tab)
  (beside, away) = (right_peg - vec2(3, 0), middle_of(400, 300))
  drag_through(tab, [beside, beside])
  drag_through(tab, [beside, away, right_peg])
  touch_through(tab, [beside])
  tab.finger_up()
  touch_through(tab, [right_peg, away])
  tab.cancel_touch()
  for first_up in 1..=2 {
    touch_through(tab, [right_peg, away])
    tab.finger_down(css("canvas"), 300.0, 200.0, finger: 2)
    tab.finger_up(finger: first_up)
    tab.finger_move(css("canvas"), 400.0, 300.0, finger: 3 - first_up)
    tab.finger_up(finger: 3 - first_up)
  }

  // Changing tools puts the peg down where it was.
  hold_peg(tab, right_peg, away)
  for tool in ["Look", "Move"] { tab.press_in(tool, "enter") }
  tab.pointer_up()
  expect notices(tab).is_empty() and download_piece(tab) == before
  tab.click("Unwind")
  expect notices(tab).is_empty()
}

test "a move that would break the thread's rules is refused, with the reason" {
  set_time_limit(5m)
  tab = open_with_few_pegs()
  tab.type("Number of pegs", "48")
  tab.type("Spool", "100 m")
  finish(tab)
  expect status(tab) == "The spool can't pay for the next chord."
  (before, wound) = (download_piece(tab), fetch_pattern(tab))
  (first, second) = (center_of(wound.visits()[0]), center_of(wound.visits()[1]))
  move_peg(tab, first, second + (first - second).normalize_or_zero() * 15)
  expect notices(tab) == ["Peg 1 wasn't moved, since one of its chords would be under 20 mm long."]
  expect download_piece(tab) == before

  // The shorter chords leave thread to wind on with, and then there's none to stretch them again.
  drag_through(tab, [first, middle_of(256, 200)])
  finish(tab)
  expect fetch_pattern(tab).sequence.size > wound.sequence.size
  longer = download_piece(tab)
  drag_through(tab, [middle_of(256, 200), first])
  expect notices(tab)[0] == "Peg 1 wasn't moved, since the spool can't pay for its longer chords."
  expect download_piece(tab) == longer
  for control in ["Pause", "Add 250 m"] { tab.click(control) }
  drag_through(tab, [middle_of(256, 200), first])
  expect fetch_pattern(tab).pegs == wound.pegs
}

test "the thread winds on during a drag, and Undo keeps what it wound before the peg was let go" {
  set_time_limit(2m)
  tab = open_paused_with_move()
  at_press = chord_count(tab)
  tab.click("Wind")
  hold_peg(tab, right_peg, middle_of(400, 300))
  wait(2s)
  tab.press_in("Pause", "enter")
  at_release = figures(tab)
  expect chord_count(tab) > at_press and notices(tab).is_empty()
  tab.pointer_up()
  expect spot_of(tab, 7) == (400, 300)
  finish(tab)
  expect figures(tab) != at_release
  tab.click("Pause")
  tab.click("Undo")
  expect figures(tab) == at_release and fetch_pattern(tab).pegs.values() == few_pegs
}

test "each move makes an offer, even with no chord wound" {
  set_time_limit(2m)
  tab = open_paused_with_move()
  tab.click("Unwind")
  drag_through(tab, [right_peg, middle_of(400, 300)])
  drag_through(tab, [middle_of(400, 300), right_peg])
  expect notices(tab) == List.filled(2, "Your piece of 0 chords had peg 7 moved.")
}

test "a reload doesn't bring back a move that was taken back, by hand or by Undo" {
  set_time_limit(2m)
  tab = open_paused_with_move()
  before = download_piece(tab)
  drag_through(tab, [right_peg, middle_of(400, 300)])
  wait(2s)
  if each(true, false) {
    tab.click("Undo")
  } else {
    drag_through(tab, [middle_of(400, 300), right_peg])
  }

  reload_later(tab)
  expect download_piece(tab) == before
}

test "the tour waits while a peg is held, goes on if it isn't moved, and ends if it is" {
  set_time_limit(5m)
  tab = open_with_few_pegs()
  tab.click("Show me another")
  finish(tab)
  tab.click("Move")
  peg = center_of(Frame(:arch).pegs(24)[0])
  for to in [middle_of(5, 5), middle_of(256, 20)] {
    expect status(tab).ends_with("Another picture follows, unless you paint.")
    hold_peg(tab, peg, to)
    wait(15s)
    tab.pointer_up()
  }

  wait(15s)
  expect status(tab).ends_with("Paint, and it may go on.")
  expect is_chosen(tab, "Sailboat") and spot_of(tab, 1) == (256, 20)
}

test "a peg that's held while the piece is replaced moves nothing on the new one" {
  set_time_limit(2m)
  tab = open_paused_with_move()
  tab.type("Number of pegs", "12")
  file = download_piece(tab)
  tab.type("Number of pegs", "24")
  touch_through(tab, [center_of(few_pegs[each(6, 20)]), middle_of(400, 300)])
  drop_file(tab, file)
  tab.finger_up()
  expect notices(tab) == ["The peg wasn't moved, since the piece changed while it was held."]
  expect download_piece(tab) == file
}

fn has_chalk_near(tab: BrowserTab, spot: Vec2) -> Bool {
  has_color_near(tab, spot, vec2(0.5, 0.5), is_ember)
}

test "a drag shows where the peg will land, and its thread follows only when it's let go" {
  set_time_limit(5m)
  tab = open_studio()
  tab.type("Number of pegs", "24")
  tab.type("Thickness", "Bold")
  wait(2s)
  tab.click("Pause")
  take_place(tab, 1)
  wait(4s)
  visits = fetch_pattern(tab).visits().map(center_of)
  (from, to) = (visits[1], middle_of(420, 380))
  (on_old_chord, on_new_chord) = (visits[0].mix(from, 0.9), visits[0].mix(to, 0.9))
  tab.click("Move")
  touch_through(tab, [from, to])
  look(tab)
  expect is_brass(color_at(tab, to)) and is_brass(color_at(tab, from))
  expect has_chalk_near(tab, middle_of(420, 130)) and has_chalk_near(tab, middle_of(100, 380))
  expect has_thread_near(tab, on_old_chord) and not has_thread_near(tab, on_new_chord)

  tab.finger_up()
  look(tab)
  expect is_brass(color_at(tab, to)) and not is_brass(color_at(tab, from))
  expect not has_chalk_near(tab, middle_of(420, 130))
    and not has_chalk_near(tab, middle_of(100, 380))
  expect has_thread_near(tab, on_new_chord) and not has_thread_near(tab, on_old_chord)

  // The guide shows the first chord alone, and lights it.
  tab.click("Make it by hand")
  look(tab)
  expect has_chalk_near(tab, on_new_chord) and not has_chalk_near(tab, on_old_chord)
}

test "a peg is moved on a piece that has the most pegs, and nearly every chord that they allow" {
  set_time_limit(10m)
  tab = open_paused_with_move()

  // Since 397 is prime, each stride goes around all of these pegs, and winds no chord twice.
  ring = List.filled_by(397, k => peg_at(middle + direction(F32(k) / 397 * tau) * 252))
  pegs = ring.map(peg => (peg.x, peg.y)) + [(200, 200), (256, 256), (300, 300)]
  var sequence: List<Int> = [1]
  for stride in 6..=198 {
    for k in 1..=397 { sequence.push(k * stride % 397 + 1) }
  }

  fields: List<(Str, Str)> = [
    ("pegs", json.encode(pegs)),
    ("sequence", json.encode(sequence)),
    ("supplied", "30000000"),
  ]
  drop_file(tab, altered(download_piece(tab), fields))
  expect chord_count(tab) == 76_621
  drag_through(tab, [center_of(ring[0]), middle_of(450, 230)])
  reload_later(tab)
  moved = fetch_pattern(tab)
  expect moved.sequence == sequence
  expect moved.pegs.values().map(peg => (peg.x, peg.y)) == [(450, 230)] + pegs[1..]
}

test "a peg can be moved onto the wood, but not to its outer edge" {
  set_time_limit(10m)
  tab = finished_cat()
  tab.click("Pause")
  move_peg(tab, middle_of(434, 434), middle_of(442, 442))
  expect notices(tab) == ["Peg 109 wasn't moved, since that spot is off the frame."]
  move_peg(tab, middle_of(434, 434), middle_of(439, 439))
  expect spot_of(tab, 109) == (439, 439)
}
