import random
import shading { Vec2, vec2 }
import test_tabs { BrowserTab, css, wait }
import ../frame { center_of }
import ../helpers/controls { chord_count, finish }
import ../helpers/guiding { step_shown }
import ../helpers/looking { color_at, has_thread_near, is_ember, is_inside, look }
import ../helpers/opening { open_studio, open_with_all_pegs }
import ../helpers/pointing { drag_through, on_canvas }
import ../helpers/reading { read_pattern }
import ../rules/board { Peg }

with test_tabs

// Winds some fifteen chords among twelve pegs, which are few enough to tell apart.
fn open_guide() -> BrowserTab {
  tab = open_studio()
  tab.type("Number of pegs", "12")
  tab.type("Thickness", "Bold")
  wait(4s)
  tab.click("Pause")
  tab.click("Make it by hand")
  wait(100ms)
  tab
}

fn distance_from_chord(spot: Vec2, a: Peg, b: Peg) -> F32 {
  (spot - center_of(a)).cross((center_of(b) - center_of(a)).normalize_or_zero()).abs()
}

// A spot on the chord between two pegs that's well clear of the frame and of the other chords.
fn clear_spot(a: Peg, b: Peg, visits: [Peg]) -> Vec2? {
  List.filled_by(50, k => center_of(a).mix(center_of(b), F32(k) / 50)).first_where(spot => {
    (spot - vec2(256, 256)).length() < 225 and visits.size.all_below(k => {
      k == 0 or joins(visits, k, a, b) or distance_from_chord(spot, visits[k - 1], visits[k]) > 7
    })
  })
}

fn joins(visits: [Peg], k: Int, a: Peg, b: Peg) -> Bool {
  k > 0 and ((visits[k - 1], visits[k]) == (a, b) or (visits[k - 1], visits[k]) == (b, a))
}

// Looks between every two pegs, apart from neighbors, whose chords run along the frame's shadow.
fn expect_just_these_chords(tab: BrowserTab, pegs: [Peg], visits: [Peg]) {
  var seen = 0
  for k, a in pegs {
    for b in pegs[..k] {
      spot = clear_spot(a, b, visits) else continue
      across = (center_of(b) - center_of(a)).normalize_or_zero().perpendicular()
      expect has_thread_near(tab, spot, step: across * 0.8, green: 215)
        == visits.size.any_below(step => joins(visits, step, a, b))
      seen += 1
    }
  }

  expect seen == 12 * 9 / 2
}

test "the chords on the screen are just those of the listed pegs" {
  set_time_limit(5m)
  tab = open_guide()
  tab.click("Sequence")
  reading = read_pattern(tab.downloads()[0].text())
  expect reading.sequence.size > 12
  expect tab.texts(css("#sequence button")) == reading.sequence.map(number => "{number}")
  look(tab)
  expect_just_these_chords(tab, reading.pegs.values(), reading.visits())

  tab.type("Chord", "4")
  look(tab)
  expect_just_these_chords(tab, reading.pegs.values(), reading.visits()[..5])
}

test "the guide steps through the sequence, and lights and numbers each chord" {
  set_time_limit(5m)
  tab = open_guide()
  tab.click("Sequence")
  reading = read_pattern(tab.downloads()[0].text())
  (sequence, visits) = (reading.sequence, reading.visits())
  expect tab.is_disabled("Next chord")
  tab.type("Chord", "0")
  expect tab.texts(css(".step strong")) == ["Tie on at 1"]
  tab.click("Next chord")
  tab.click("Next chord")
  expect tab.texts(css(".step strong")) == ["{sequence[1]} → {sequence[2]}"]
  expect tab.texts(css(".step small")) == ["Chord 2 of {sequence.size - 1}"]
  look(tab)
  lit = center_of(visits[1]).mix(center_of(visits[2]), 0.15)
  expect 9.any_below(k => is_ember(color_at(tab, lit + vec2(F32(k % 3 - 1), F32(k / 3 - 1)))))

  label = tab.bounding_box(css(".peg-number.current", text: "{sequence[2]}"))
  (x, y) = on_canvas(tab, center_of(visits[2]))
  expect (label.x + label.width / 2.0 - x).hypot(label.y + label.height / 2.0 - y) < 20.0

  tab.click("Template")
  wait(2s)
  expect tab.downloads()[1].text().contains(">12</text>")

  // Back in the studio, which is still paused, the ticker has the end of the same sequence.
  tab.click("Studio")
  expect tab.texts(css(".ticker span")) == sequence[sequence.size - 9..].map(number => "{number}")
}

fn mark() -> Text { css("#sequence [aria-pressed=true]") }

test "the list shows the marked number all through the cat in the heart" {
  set_time_limit(10m)
  tab = open_with_all_pegs()
  tab.click("Cat")
  tab.click("Heart")
  finish(tab)
  tab.click("Make it by hand")
  for (width, height) in [(1280, 800), (390, 844)] {
    tab.resize(width, height)
    for chord in [40, 41, 2000, 0, 3347] {
      if chord == 41 { tab.click("Next chord") } else { tab.type("Chord", "{chord}") }
      wait(200ms)
      expect step_shown(tab)[1] == "Chord {chord.with_commas()} of 3,347"
      if chord == 40 {
        expect step_shown(tab)[0] == "73 → 204" and tab.texts(mark()) == ["204"]
      }

      expect is_inside(tab.bounding_box(mark()), tab.bounding_box(css("#sequence")))
    }
  }
}

// The peg to go to is the one that's marked, and nothing clips or covers it.
fn expect_mark_in_view(tab: BrowserTab) {
  wait(200ms)
  expect tab.texts(mark()) == [step_shown(tab)[0].cut_last(' ').1 else panic("it ends with a peg")]
  box = tab.bounding_box(mark())
  for around in ["#sequence", "[role=tabpanel]", "html"] {
    expect is_inside(box, tab.bounding_box(css(around)))
  }

  if tab.is_visible("Undo") { expect not box.overlaps(tab.bounding_box(css(".toasts"))) }
}

// Clicks just inside the list's top edge, where a row may be partly hidden.
fn click_top_row(tab: BrowserTab) {
  tab.point_at(css("#sequence"), 10.0, 4.0)
  tab.pointer_down()
  tab.pointer_up()
}

test "the marked number is in view whenever the guide opens or steps, in any window" {
  set_time_limit(10m)
  (width, height) = each((1280, 800), (390, 844), (375, 667), (320, 568), (667, 320))
  tab = open_with_all_pegs()
  tab.resize(width, height)
  tab.type("Number of pegs", "48")

  // This leaves an offer of Undo on the screen.
  drag_through(tab, [vec2(256, 100)])
  tab.click("Cat")
  finish(tab)
  count = chord_count(tab)
  expect count > 400 and tab.is_visible("Undo")
  tab.click("Make it by hand")
  expect_mark_in_view(tab)

  var dice = random.new(u64(width))
  for round in 0..8 {
    tab.type("Chord", "{if round == 0 { 0 } else { dice.below(count) }}")
    expect_mark_in_view(tab)
    for control in ["Next chord", "Previous chord", "the list", "Studio"] {
      // A person may have scrolled the list to anywhere since the last step.
      tab.scroll_by(css("#sequence"), 0.0, F64(dice.below(4000) - 2000))
      wait(200ms)
      if control == "the list" { click_top_row(tab) } else { tab.click(control) }
      if control == "Studio" { tab.click("Make it by hand") }
      expect_mark_in_view(tab)
    }
  }
}
