// Undo of a move is in moving_a_peg.tests, and Undo of a removal is in shelf.tests.
import random
import shading { vec2 }
import test_tabs { BrowserTab, becomes_true, css, role, wait }
import ./frame { Shape, center_of }
import ./helpers/controls {
  chord_count, dismiss_any_offer, figures, finish, notices, wind_a_little,
}
import ./helpers/guiding { fetch_pattern, peek_at_guide, take_place }
import ./helpers/looking { is_inside }
import ./helpers/opening {
  all_pegs, few_pegs, finished_cat, open_at_second_exhibit, open_with_all_pegs, open_with_few_pegs,
}
import ./helpers/pointing { drag_peg_slider, drag_slowly_through, drag_through, on_canvas }
import ./helpers/reading { Reading }
import ./helpers/samples { banded_photo }
import ./helpers/working { Work, make, paint_a_stroke, set_a_peg, trace_triangle }
import ./pictures/picture { Picture }

with test_tabs

// ## What gets an offer, and what Undo puts back

test "the artist's own drawing can be brought back after it's replaced" {
  set_time_limit(2m)
  tab = open_at_second_exhibit()
  tab.click(css("canvas"))
  tab.click("Unwind")
  tab.click("Dismiss")
  wait(1s)
  wound = figures(tab)
  tab.click("Blank")
  wait(1s)
  expect figures(tab) != wound
  tab.click("Undo")
  wait(1s)
  expect figures(tab) == wound
}

test "undoing 'Show me another' brings back the traced frame and its pegs with the drawing" {
  set_time_limit(2m)
  tab = open_with_few_pegs()
  trace_triangle(tab)
  set_a_peg(tab)
  paint_a_stroke(tab)
  pegs = fetch_pattern(tab).pegs
  tab.click("Show me another")
  tab.click("Undo")
  expect fetch_pattern(tab).pegs == pegs
}

test "a peg that was set by hand can be brought back after a click on the frame's own shape" {
  set_time_limit(2m)
  tab = open_with_few_pegs()
  set_a_peg(tab)
  tab.click("Circle")
  expect tab.is_visible("24 pegs") and tab.is_visible("Undo")
  tab.click("Undo")
  expect tab.is_visible("25 pegs")
}

// These take the thread off, and replace nothing else.
const unwinders: List<Text> = ["Unwind", "Thickness", "Spool", "a tie", "a new peg", "a pulled peg"]

// Every control that takes this work away.
fn replacers_of(work: Work) -> List<Text> {
  shapes = Shape.all.map(shape => "{shape.label}")
  match work {
    :drawing => Picture.all.map(picture => "{picture.label}") + ["a photo", "Show me another"]
    :frame => shapes + ["a new loop", "Show me another"]
    :pegs => shapes + ["a new loop", "the slider", "Show me another"]
    :place => thread_takers()
  }
}

fn thread_takers() -> List<Text> {
  unwinders + ["Heart", "a new loop", "the slider", "Cat", "a photo", "Show me another"]
}

fn use_control(tab: BrowserTab, control: Str) {
  match control {
    "a photo" => {
      tab.add_file("band.bmp", "image/bmp", banded_photo())
      tab.drop_files(css("canvas"), ["band.bmp"])
      expect becomes_true(5s, () => chord_count(tab) == 0)
    }
    "a new loop" => {
      tab.click(role(:button, "Frame"))
      drag_through(tab, [vec2(300, 300), vec2(450, 300), vec2(450, 450), vec2(300, 450)])
    }
    "the slider" => for count in ["36", "48"] { tab.type("Number of pegs", count) }
    "Thickness" => tab.type(control, "Bold")
    "Spool" => tab.type(control, "500 m")
    "a tie" | "a pulled peg" => {
      peg = fetch_pattern(tab).pegs[2]
      tab.click(if control == "a tie" { "Tie on" } else { "Pegs" })
      drag_through(tab, [center_of(peg)])
    }
    "a new peg" => {
      tab.click("Pegs")
      drag_through(tab, [vec2(200, 120)])
    }
    button => tab.click(button)
  }
}

// The likeness stands for the drawing, the weights and the frame, since it depends on them all.
fn piece_shown(tab: BrowserTab) -> (Reading, List<Text>, List<Text>) {
  chosen = tab.texts(css(".chips:not(.tools) [aria-pressed=true]"))
  settings = ["Number of pegs", "Thickness", "Spool"].map(field => tab.value(field))
  (fetch_pattern(tab), figures(tab), chosen + settings + peek_at_guide(tab))
}

test "whatever replaces the artist's own work, Undo puts the whole piece back" {
  set_time_limit(5m)
  work = each(Work.all)
  tab = open_with_few_pegs()
  tab.click("Pause")
  make(tab, work)
  wind_a_little(tab)
  before = piece_shown(tab)
  for control in replacers_of(work) {
    use_control(tab, control)
    expect tab.is_visible("Undo")
    if tab.is_visible("Pause") { tab.click("Pause") }
    tab.click("Undo")
    expect piece_shown(tab) == before
    if tab.is_visible("Undo") { tab.click("Dismiss") }
  }
}

test "work that's done while Undo is on offer isn't lost to that Undo" {
  set_time_limit(5m)
  tab = open_with_few_pegs()
  tab.click("Pause")
  paint_a_stroke(tab)
  tab.click("Cat")
  make(tab, each(Work.all))
  wind_a_little(tab)
  newer = piece_shown(tab)
  tab.click("Undo")
  expect piece_shown(tab) != newer and tab.is_visible("Undo")
  tab.click("Undo")
  expect piece_shown(tab) == newer
}

test "Undo isn't offered when all of the artist's own work is still there" {
  set_time_limit(5m)
  tab = open_with_few_pegs()
  for control in ["Cat", "Heart", "Show me another", "a new loop", "the slider", "Owl"] {
    use_control(tab, control)
    expect not tab.is_visible("Undo")
  }

  tab.click("Circle")
  tab.click("Dismiss")
  paint_a_stroke(tab)
  tab.click("Square")
  expect not tab.is_visible("Undo")
}

test "whatever takes thread off the artist's own piece makes one offer, which puts it all back" {
  set_time_limit(10m)
  tab = open_with_few_pegs()
  tab.click("Pause")
  make(tab, each(Work.drawing, Work.frame, Work.pegs))
  wind_a_little(tab)
  before = piece_shown(tab)
  for control in thread_takers() {
    use_control(tab, control)
    expect chord_count(tab) == 0 and tab.count("Undo") == 1
    if tab.is_visible("Pause") { tab.click("Pause") }
    tab.click("Undo")
    expect piece_shown(tab) == before
    dismiss_any_offer(tab)
  }
}

test "taking thread off a ready-made piece makes no offer, even after a look at the guide" {
  set_time_limit(10m)
  tab = open_with_few_pegs()
  tab.click("Pause")
  wind_a_little(tab)
  _ = peek_at_guide(tab)
  use_control(tab, each(thread_takers()))
  expect chord_count(tab) == 0 and tab.count("Undo") == 0
}

test "with no chord wound, there's an offer only for a drawing, frame or pegs that are replaced" {
  set_time_limit(10m)
  work = each(Work.drawing, Work.frame, Work.pegs)
  tab = open_with_few_pegs()
  tab.click("Pause")
  make(tab, work)
  for control in replacers_of(work) {
    use_control(tab, control)
    if tab.is_visible("Pause") { tab.click("Pause") }
    tab.click("Undo")
    dismiss_any_offer(tab)
  }

  for control in unwinders {
    use_control(tab, control)
    expect tab.count("Undo") == 0
  }
}

// Each takes longer than an offer lasts, and the thread is wound again between its steps.
fn drag_slowly(tab: BrowserTab) {
  tab.click("Pegs")
  tab.click("Wind")
  match each(
    "pulling",
    "setting",
    "the slider",
    "the slider and back",
    "a finger on the slider",
    "an interrupted finger",
  ) {
    "pulling" => drag_slowly_through(tab, few_pegs[1..4].map(center_of), 4s)
    "setting" => drag_slowly_through(tab, [vec2(200, 120), vec2(220, 120), vec2(240, 120)], 4s)
    "the slider" => drag_peg_slider(tab, [36, 24, 12], 4s)
    "the slider and back" => drag_peg_slider(tab, [36, 12, 24], 4s)
    "a finger on the slider" => {
      tab.finger_down("Number of pegs", 16.0, 8.0)
      for x in [60.0, 40.0, 16.0] {
        tab.finger_move("Number of pegs", x, 8.0)
        expect chord_count(tab) == 0
        wait(4s)
      }

      tab.finger_up()
    }
    else => {
      (x, y) = on_canvas(tab, vec2(200, 120))
      tab.finger_down(css("canvas"), x, y)
      for across in [30.0, 60.0, 90.0] {
        tab.finger_move(css("canvas"), x + across, y)
        wait(4s)
      }

      tab.cancel_touch()
    }
  }

  tab.click("Pause")
}

test "a drag makes one offer of the piece from before it, if that was the artist's own" {
  set_time_limit(10m)
  tab = open_with_few_pegs()
  tab.click("Pause")
  make(tab, each(Work.drawing, Work.place))
  wind_a_little(tab)
  before = piece_shown(tab)
  drag_slowly(tab)
  expect tab.count("Undo") == 1
  tab.click("Undo")
  expect piece_shown(tab) == before
}

test "a drag that began on a ready-made piece makes no offer" {
  set_time_limit(10m)
  tab = open_with_few_pegs()
  tab.click("Pause")
  wind_a_little(tab)
  drag_slowly(tab)
  expect tab.count("Undo") == 0
}

test "two strokes of the peg tool make an offer each" {
  set_time_limit(2m)
  tab = open_with_few_pegs()
  set_a_peg(tab)
  for offers in 1..=2 {
    wait(2s)
    drag_through(tab, [center_of(few_pegs[offers])])
    expect tab.count("Undo") == offers
  }
}

test "each offer gives the number of chords that it would bring back" {
  set_time_limit(2m)
  tab = open_with_few_pegs()
  tab.click("Pause")
  paint_a_stroke(tab)
  wind_a_little(tab)
  wound = chord_count(tab)
  tab.click("Unwind")
  tab.click("Cat")
  expect wound > 1

  // The newest comes first.
  expect notices(tab)
    == ["Your piece of 0 chords was replaced.", "Your piece of {wound} chords was replaced."]
}

// ## The same, for pieces of full size

// The stroke comes partway through, so winding again wouldn't give the same web.
fn painted_cat() -> BrowserTab {
  tab = open_with_all_pegs()
  tab.click("Cat")
  tab.click("Fast")
  wait(2s)
  drag_through(tab, [vec2(120, 150), vec2(380, 400)])
  finish(tab)
  tab
}

test "a web that was painted while it wound comes back, whatever took it off" {
  set_time_limit(10m)
  tab = painted_cat()
  before = (figures(tab), fetch_pattern(tab))
  for control in ["Unwind", "Thickness", "Spool", "Tie on", "Pegs", "Square"] {
    match control {
      "Thickness" => tab.type(control, "Bold")
      "Spool" => tab.type(control, "500 m")
      else => tab.click(control)
    }

    if control is "Tie on" | "Pegs" { drag_through(tab, [center_of(all_pegs[72])]) }
    expect chord_count(tab) == 0 and tab.count("Undo") == 1
    wait(200ms)
    tab.click("Undo")
    wait(200ms)
    expect (figures(tab), fetch_pattern(tab)) == before
    dismiss_any_offer(tab)
  }
}

test "a ready-made piece gets an offer once it has a place, and Undo brings the place back" {
  set_time_limit(20m)
  tab = finished_cat()
  tab.click("Unwind")
  expect tab.count("Undo") == 0
  finish(tab)
  take_place(tab, 40)
  tab.click("Unwind")
  tab.click("Undo")
  expect peek_at_guide(tab) == ["210 → 66", "Chord 40 of 4,037"]
  tab.click("Unwind")
  finish(tab)
  expect peek_at_guide(tab) == ["120 → 142", "Chord 4,037 of 4,037"]
}

test "a slow stroke of the peg tool, or drag of the slider, makes one offer of the whole web" {
  set_time_limit(10m)
  tab = painted_cat()
  before = (figures(tab), fetch_pattern(tab))
  tab.click("Pegs")
  for left in [278, 96] {
    if left == 278 {
      drag_slowly_through(tab, all_pegs[30..40].map(center_of), 200ms)
    } else {
      drag_peg_slider(tab, List.filled_by(17, k => 288 - k * 12), 200ms)
    }

    expect tab.is_visible("{left} pegs") and tab.count("Undo") == 1
    tab.click("Undo")
    expect tab.is_visible("288 pegs") and (figures(tab), fetch_pattern(tab)) == before
    dismiss_any_offer(tab)
  }
}

// ## While Undo is on offer, it can be pressed

// The newest is the first.
fn offer(number: Int) -> Text { ".toast:nth-child({number} of :has(button ~ button))" }

fn is_in_view(tab: BrowserTab, number: Int) -> Bool {
  box = tab.bounding_box(css(offer(number)))
  is_inside(box, tab.bounding_box(css("html"))) and is_inside(box, tab.bounding_box(css(".toasts")))
}

// This fails if anything is in the way.
fn point_at_undo(tab: BrowserTab, number: Int) {
  tab.point_at(css("{offer(number)} button", text: "Undo"), 20.0, 12.0)
}

fn expect_ends_in_view(tab: BrowserTab) {
  for number in [1, tab.count("Undo")] {
    expect is_in_view(tab, number)
    for y in [2.0, tab.bounding_box(css(offer(number))).height - 2.0] {
      tab.point_at(css(offer(number)), 100.0, y)
    }

    point_at_undo(tab, number)
  }
}

// Turns the wheel until each offer in turn is just under the newest, or as near as it will go.
fn expect_all_in_reach(tab: BrowserTab) {
  expect_ends_in_view(tab)
  for number in 2..tab.count("Undo") {
    (newest, box) = (tab.bounding_box(css(offer(1))), tab.bounding_box(css(offer(number))))
    tab.scroll_by(css(offer(1)), 0.0, box.y - newest.y - newest.height - 4.0)
    wait(100ms)
    expect is_in_view(tab, number)
    point_at_undo(tab, number)
  }

  expect_ends_in_view(tab)
}

// An offer stays while the pointer is on it.
fn wait_out_offers(tab: BrowserTab) {
  tab.point_at(css("canvas"), 2.0, 2.0)
  wait(11s)
}

test "the offer for a finished piece can be pressed after a run of quick changes" {
  set_time_limit(10m)
  tab = finished_cat()
  drag_through(tab, [vec2(200, 200), vec2(300, 220)])
  finish(tab)
  for (width, height) in [(844, 390), (1280, 800), (390, 800)] {
    tab.resize(width, height)
    if width == 844 {
      tab.click("Steady")
      for shape in ["Square", "Arch", "Hexagon", "Heart", "Flower", "Circle"] {
        tab.click(shape)
        wait(1s)
      }
    } else {
      tab.click("Fast")
      for _ in 0..12 {
        tab.press_in("Number of pegs", "left")
        wait(200ms)
      }
    }

    tab.click("Pause")
    count = tab.count("Undo")
    expect count == if width == 844 { 6 } else { 12 }
    expect notices(tab)[count - 1] == "Your piece of 4,049 chords was replaced."
    expect_all_in_reach(tab)
    tab.pointer_down()
    tab.pointer_up()
    expect figures(tab) == ["4,049", "1,145 m", "93%"]
    wait_out_offers(tab)
  }
}

test "however many offers there are, among whatever notices, each can be pressed in any window" {
  set_time_limit(10m)
  (width, height) = each((1280, 800), (844, 390), (390, 800), (320, 568), (667, 320))
  var dice = random.new(u64(width))
  tab = open_with_few_pegs()
  paint_a_stroke(tab)
  tab.click("Fast")
  tab.resize(width, height)
  tab.add_file("notes.png", "image/png", "not a picture")
  for round in 0..3 {
    count = [1 + dice.below(3), 4 + dice.below(8), 14 + dice.below(6)][round]
    for k in 0..=count {
      // An error stays among the offers, and may be older or newer than all of them.
      for _ in 0..dice.below(if k == 0 or k == count { 5 } else { 2 }) {
        tab.type("Use a photo…", "notes.png")
      }

      wait(200ms)
      if k < count { tab.press_in("Unwind", "enter") }
    }

    if round == 1 { tab.press_in("Shelf", "enter") }
    wait(300ms)
    expect tab.count("Undo") == count
    expect_all_in_reach(tab)
    if round == 1 { tab.press_in("Close", "enter") }
    wait_out_offers(tab)
  }
}

test "a finger reaches each of the offers between the oldest and the newest" {
  set_time_limit(5m)
  tab = open_with_few_pegs()
  paint_a_stroke(tab)
  tab.click("Fast")
  tab.resize(844, 390)
  for _ in 0..10 {
    wait(200ms)
    tab.press_in("Unwind", "enter")
  }

  wait(300ms)
  var reached = Set<Int>()
  for _ in 0..12 {
    boxes = tab.bounding_boxes(css(".toast"))
    for k, box in boxes {
      if is_in_view(tab, k + 1) and boxes.count(other => other.overlaps(box)) == 1 {
        reached.add(k)
      }
    }

    tab.finger_down(css(offer(10)), 100.0, 20.0)
    tab.finger_move(css(offer(10)), 100.0, -20.0)
    wait(200ms)
    tab.finger_up()
  }

  expect reached.size == 10
}
