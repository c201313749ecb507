import shading { vec2 }
import test_tabs { BrowserTab, becomes_true, css, role, wait }
import ./frame { Shape, center_of, middle }
import ./helpers/controls { chord_count, dismiss_any_offer, figures, notices, wind_a_little }
import ./helpers/guiding { fetch_pattern, peek_at_guide }
import ./helpers/opening { few_pegs, open_with_few_pegs }
import ./helpers/pointing { drag_peg_slider, drag_slowly_through, drag_through, on_canvas }
import ./helpers/reading { Reading }
import ./helpers/samples { banded_photo }
import ./helpers/working { Work, make, paint_a_stroke, set_a_peg, trace_triangle }
import ./pictures/picture { Picture }
import ./rules/board { Peg }

with test_tabs

fn open_tied_to(peg: Peg) -> BrowserTab {
  tab = open_with_few_pegs()
  tab.click("Tie on")
  drag_through(tab, [center_of(peg)])
  wait(2s)
  expect chord_count(tab) > 0
  tab.click("Pause")
  tab
}

test "the thread stays tied where the artist tied it, whatever unwinds it" {
  set_time_limit(2m)
  tab = open_tied_to(few_pegs[7])
  match each("Unwind", "Thickness", "Spool", "Cat") {
    "Thickness" => tab.type("Thickness", "Bold")
    "Spool" => tab.type("Spool", "100 m")
    button => tab.click(button)
  }

  expect fetch_pattern(tab).visits() == [few_pegs[7]]
}

test "the thread stays on its peg while others are set and pulled, until that one is pulled" {
  set_time_limit(2m)
  tab = open_tied_to(few_pegs[7])
  tab.click("Pegs")
  drag_through(tab, [vec2(200, 300)])
  expect tab.is_visible("25 pegs") and tab.is_visible("Paused at peg 8.")

  // This one comes earlier in the list, so the thread's peg gets a new number.
  drag_through(tab, [center_of(few_pegs[2])])
  expect tab.is_visible("24 pegs") and tab.is_visible("Paused at peg 7.")
  expect fetch_pattern(tab).visits() == [few_pegs[7]]

  tab.click("Pegs")
  drag_through(tab, [center_of(few_pegs[7])])
  expect fetch_pattern(tab).visits() == [few_pegs[0]]
}

test "with new pegs all around, the thread is tied to the first" {
  set_time_limit(2m)
  tab = open_tied_to(few_pegs[20])
  tab.type("Number of pegs", "12")
  expect tab.is_visible("Paused at peg 1.")
}

// These are proved of the functions. The test is that each control calls the right one.
test "pausing, the pace, a dye, the guide and a brush all leave the wound thread on" {
  set_time_limit(2m)
  tab = open_tied_to(few_pegs[7])
  at_first = chord_count(tab)
  wound = fetch_pattern(tab)
  expect wound.sequence.size == at_first + 1
  for dye in Dye.all { tab.click(dye.label) }
  for tool in ["Paint", "Erase", "Stress", "Relax", "Look"] {
    tab.click(tool)
    drag_through(tab, [center_of(few_pegs[3]), vec2(256, 256)])
  }

  tab.scroll_by(css("canvas"), 0.0, -200.0)
  wait(1s)
  expect fetch_pattern(tab) == wound

  for control in ["Wind", "Slow", "Steady", "Fast"] {
    count = chord_count(tab)
    tab.click(control)
    expect chord_count(tab) >= count
    wait(300ms)
  }

  visits = fetch_pattern(tab).visits()
  expect visits.size > wound.sequence.size
  expect visits[..wound.sequence.size] == wound.visits()
}

test "undoing 'Show me another' brings back the traced frame and its pegs with the drawing" {
  set_time_limit(2m)
  tab = open_with_few_pegs()
  trace_triangle(tab)
  set_a_peg(tab)
  paint_a_stroke(tab)
  pegs = fetch_pattern(tab).pegs
  tab.click("Show me another")
  tab.click("Undo")
  expect fetch_pattern(tab).pegs == pegs
}

test "a peg that was set by hand can be brought back after a click on the frame's own shape" {
  set_time_limit(2m)
  tab = open_with_few_pegs()
  set_a_peg(tab)
  tab.click("Circle")
  expect tab.is_visible("24 pegs") and tab.is_visible("Undo")
  tab.click("Undo")
  expect tab.is_visible("25 pegs")
}

// These take the thread off, and replace nothing else.
const unwinders: List<Text> = ["Unwind", "Thickness", "Spool", "a tie", "a new peg", "a pulled peg"]

// Every control that takes this work away.
fn replacers_of(work: Work) -> List<Text> {
  shapes = Shape.all.map(shape => "{shape.label}")
  match work {
    :drawing => Picture.all.map(picture => "{picture.label}") + ["a photo", "Show me another"]
    :frame => shapes + ["a new loop", "Show me another"]
    :pegs => shapes + ["a new loop", "the slider", "Show me another"]
    :place => thread_takers()
  }
}

fn thread_takers() -> List<Text> {
  unwinders + ["Heart", "a new loop", "the slider", "Cat", "a photo", "Show me another"]
}

fn use_control(tab: BrowserTab, control: Str) {
  match control {
    "a photo" => {
      tab.add_file("band.bmp", "image/bmp", banded_photo())
      tab.drop_files(css("canvas"), ["band.bmp"])
      expect becomes_true(5s, () => chord_count(tab) == 0)
    }
    "a new loop" => {
      tab.click(role(:button, "Frame"))
      drag_through(tab, [vec2(300, 300), vec2(450, 300), vec2(450, 450), vec2(300, 450)])
    }
    "the slider" => for count in ["36", "48"] { tab.type("Number of pegs", count) }
    "Thickness" => tab.type(control, "Bold")
    "Spool" => tab.type(control, "500 m")
    "a tie" | "a pulled peg" => {
      peg = fetch_pattern(tab).pegs[2]
      tab.click(if control == "a tie" { "Tie on" } else { "Pegs" })
      drag_through(tab, [center_of(peg)])
    }
    "a new peg" => {
      tab.click("Pegs")
      drag_through(tab, [vec2(200, 120)])
    }
    button => tab.click(button)
  }
}

// The likeness stands for the drawing, the weights and the frame, since it depends on them all.
fn piece_shown(tab: BrowserTab) -> (Reading, List<Text>, List<Text>) {
  chosen = tab.texts(css(".chips:not(.tools) [aria-pressed=true]"))
  settings = ["Number of pegs", "Thickness", "Spool"].map(field => tab.value(field))
  (fetch_pattern(tab), figures(tab), chosen + settings + peek_at_guide(tab))
}

test "whatever replaces the artist's own work, Undo puts the whole piece back" {
  set_time_limit(5m)
  work = each(Work.all)
  tab = open_with_few_pegs()
  tab.click("Pause")
  make(tab, work)
  wind_a_little(tab)
  before = piece_shown(tab)
  for control in replacers_of(work) {
    use_control(tab, control)
    expect tab.is_visible("Undo")
    if tab.is_visible("Pause") { tab.click("Pause") }
    tab.click("Undo")
    expect piece_shown(tab) == before
    if tab.is_visible("Undo") { tab.click("Dismiss") }
  }
}

test "work that's done while Undo is on offer isn't lost to that Undo" {
  set_time_limit(5m)
  tab = open_with_few_pegs()
  tab.click("Pause")
  paint_a_stroke(tab)
  tab.click("Cat")
  make(tab, each(Work.all))
  wind_a_little(tab)
  newer = piece_shown(tab)
  tab.click("Undo")
  expect piece_shown(tab) != newer and tab.is_visible("Undo")
  tab.click("Undo")
  expect piece_shown(tab) == newer
}

test "Undo isn't offered when all of the artist's own work is still there" {
  set_time_limit(5m)
  tab = open_with_few_pegs()
  for control in ["Cat", "Heart", "Show me another", "a new loop", "the slider", "Owl"] {
    use_control(tab, control)
    expect not tab.is_visible("Undo")
  }

  tab.click("Circle")
  tab.click("Dismiss")
  paint_a_stroke(tab)
  tab.click("Square")
  expect not tab.is_visible("Undo")
}

test "whatever takes thread off the artist's own piece makes one offer, which puts it all back" {
  set_time_limit(10m)
  tab = open_with_few_pegs()
  tab.click("Pause")
  make(tab, each(Work.drawing, Work.frame, Work.pegs))
  wind_a_little(tab)
  before = piece_shown(tab)
  for control in thread_takers() {
    use_control(tab, control)
    expect chord_count(tab) == 0 and tab.count("Undo") == 1
    if tab.is_visible("Pause") { tab.click("Pause") }
    tab.click("Undo")
    expect piece_shown(tab) == before
    dismiss_any_offer(tab)
  }
}

test "taking thread off a ready-made piece makes no offer, even after a look at the guide" {
  set_time_limit(10m)
  tab = open_with_few_pegs()
  tab.click("Pause")
  wind_a_little(tab)
  _ = peek_at_guide(tab)
  use_control(tab, each(thread_takers()))
  expect chord_count(tab) == 0 and tab.count("Undo") == 0
}

test "with no chord wound, there's an offer only for a drawing, frame or pegs that are replaced" {
  set_time_limit(10m)
  work = each(Work.drawing, Work.frame, Work.pegs)
  tab = open_with_few_pegs()
  tab.click("Pause")
  make(tab, work)
  for control in replacers_of(work) {
    use_control(tab, control)
    if tab.is_visible("Pause") { tab.click("Pause") }
    tab.click("Undo")
    dismiss_any_offer(tab)
  }

  for control in unwinders {
    use_control(tab, control)
    expect tab.count("Undo") == 0
  }
}

// Each takes longer than an offer lasts, and the thread is wound again between its steps.
fn drag_slowly(tab: BrowserTab) {
  tab.click("Pegs")
  tab.click("Wind")
  match each(
    "pulling",
    "setting",
    "the slider",
    "the slider and back",
    "a finger on the slider",
    "an interrupted finger",
  ) {
    "pulling" => drag_slowly_through(tab, few_pegs[1..4].map(center_of), 4s)
    "setting" => drag_slowly_through(tab, [vec2(200, 120), vec2(220, 120), vec2(240, 120)], 4s)
    "the slider" => drag_peg_slider(tab, [36, 24, 12], 4s)
    "the slider and back" => drag_peg_slider(tab, [36, 12, 24], 4s)
    "a finger on the slider" => {
      tab.finger_down("Number of pegs", 16.0, 8.0)
      for x in [60.0, 40.0, 16.0] {
        tab.finger_move("Number of pegs", x, 8.0)
        expect chord_count(tab) == 0
        wait(4s)
      }

      tab.finger_up()
    }
    else => {
      (x, y) = on_canvas(tab, vec2(200, 120))
      tab.finger_down(css("canvas"), x, y)
      for across in [30.0, 60.0, 90.0] {
        tab.finger_move(css("canvas"), x + across, y)
        wait(4s)
      }

      tab.cancel_touch()
    }
  }

  tab.click("Pause")
}

test "a drag makes one offer of the piece from before it, if that was the artist's own" {
  set_time_limit(10m)
  tab = open_with_few_pegs()
  tab.click("Pause")
  make(tab, each(Work.drawing, Work.place))
  wind_a_little(tab)
  before = piece_shown(tab)
  drag_slowly(tab)
  expect tab.count("Undo") == 1
  tab.click("Undo")
  expect piece_shown(tab) == before
}

test "a drag that began on a ready-made piece makes no offer" {
  set_time_limit(10m)
  tab = open_with_few_pegs()
  tab.click("Pause")
  wind_a_little(tab)
  drag_slowly(tab)
  expect tab.count("Undo") == 0
}

test "two strokes of the peg tool make an offer each" {
  set_time_limit(2m)
  tab = open_with_few_pegs()
  set_a_peg(tab)
  for offers in 1..=2 {
    wait(2s)
    drag_through(tab, [center_of(few_pegs[offers])])
    expect tab.count("Undo") == offers
  }
}

test "each offer gives the number of chords that it would bring back" {
  set_time_limit(2m)
  tab = open_with_few_pegs()
  tab.click("Pause")
  paint_a_stroke(tab)
  wind_a_little(tab)
  wound = chord_count(tab)
  tab.click("Unwind")
  tab.click("Cat")
  expect wound > 1

  // The newest comes first.
  expect notices(tab)
    == ["Your piece of 0 chords was replaced.", "Your piece of {wound} chords was replaced."]
}

test "a click ties the thread on only within 20 mm of a peg, on either side of the frame" {
  set_time_limit(2m)
  tab = open_tied_to(few_pegs[7])
  wound = fetch_pattern(tab).sequence
  (peg, outward) = (center_of(few_pegs[3]), F32(each(-20.7, -19.3, 19.3, 20.7)))
  drag_through(tab, [peg + (peg - middle).normalize_or_zero() * outward])
  expect fetch_pattern(tab).sequence == if outward.abs() < 20 { [4] } else { wound }
}
