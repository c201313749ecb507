// While Undo is on offer, it can be pressed.
import random
import shading { vec2 }
import test_tabs { BrowserTab, css, wait }
import ./helpers/controls { figures, finish, notices }
import ./helpers/looking { is_inside }
import ./helpers/opening { finished_cat, open_with_few_pegs }
import ./helpers/pointing { drag_through }
import ./helpers/working { paint_a_stroke }

with test_tabs

// The newest is the first.
fn offer(number: Int) -> Text { ".toast:nth-child({number} of :has(button ~ button))" }

fn is_in_view(tab: BrowserTab, number: Int) -> Bool {
  box = tab.bounding_box(css(offer(number)))
  is_inside(box, tab.bounding_box(css("html"))) and is_inside(box, tab.bounding_box(css(".toasts")))
}

// This fails if anything is in the way.
fn point_at_undo(tab: BrowserTab, number: Int) {
  tab.point_at(css("{offer(number)} button", text: "Undo"), 20.0, 12.0)
}

fn expect_ends_in_view(tab: BrowserTab) {
  for number in [1, tab.count("Undo")] {
    expect is_in_view(tab, number)
    for y in [2.0, tab.bounding_box(css(offer(number))).height - 2.0] {
      tab.point_at(css(offer(number)), 100.0, y)
    }

    point_at_undo(tab, number)
  }
}

// Turns the wheel until each offer in turn is just under the newest, or as near as it will go.
fn expect_all_in_reach(tab: BrowserTab) {
  expect_ends_in_view(tab)
  for number in 2..tab.count("Undo") {
    (newest, box) = (tab.bounding_box(css(offer(1))), tab.bounding_box(css(offer(number))))
    tab.scroll_by(css(offer(1)), 0.0, box.y - newest.y - newest.height - 4.0)
    wait(100ms)
    expect is_in_view(tab, number)
    point_at_undo(tab, number)
  }

  expect_ends_in_view(tab)
}

// An offer stays while the pointer is on it.
fn wait_out_offers(tab: BrowserTab) {
  tab.point_at(css("canvas"), 2.0, 2.0)
  wait(11s)
}

test "the offer for a finished piece can be pressed after a run of quick changes" {
  set_time_limit(10m)
  tab = finished_cat()
  drag_through(tab, [vec2(200, 200), vec2(300, 220)])
  finish(tab)
  for (width, height) in [(844, 390), (1280, 800), (390, 800)] {
    tab.resize(width, height)
    if width == 844 {
      tab.click("Steady")
      for shape in ["Square", "Arch", "Hexagon", "Heart", "Flower", "Circle"] {
        tab.click(shape)
        wait(1s)
      }
    } else {
      tab.click("Fast")
      for _ in 0..12 {
        tab.press_in("Number of pegs", "left")
        wait(200ms)
      }
    }

    tab.click("Pause")
    count = tab.count("Undo")
    expect count == if width == 844 { 6 } else { 12 }
    expect notices(tab)[count - 1] == "Your piece of 4,049 chords was replaced."
    expect_all_in_reach(tab)
    tab.pointer_down()
    tab.pointer_up()
    expect figures(tab) == ["4,049", "1,145 m", "93%"]
    wait_out_offers(tab)
  }
}

test "however many offers there are, among whatever notices, each can be pressed in any window" {
  set_time_limit(10m)
  (width, height) = each((1280, 800), (844, 390), (390, 800), (320, 568), (667, 320))
  var dice = random.new(u64(width))
  tab = open_with_few_pegs()
  paint_a_stroke(tab)
  tab.click("Fast")
  tab.resize(width, height)
  tab.add_file("notes.png", "image/png", "not a picture")
  for round in 0..3 {
    count = [1 + dice.below(3), 4 + dice.below(8), 14 + dice.below(6)][round]
    for k in 0..=count {
      // An error stays among the offers, and may be older or newer than all of them.
      for _ in 0..dice.below(if k == 0 or k == count { 5 } else { 2 }) {
        tab.type("Use a photo…", "notes.png")
      }

      wait(200ms)
      if k < count { tab.press_in("Unwind", "enter") }
    }

    if round == 1 { tab.press_in("Shelf", "enter") }
    wait(300ms)
    expect tab.count("Undo") == count
    expect_all_in_reach(tab)
    if round == 1 { tab.press_in("Close", "enter") }
    wait_out_offers(tab)
  }
}

test "a finger reaches each of the offers between the oldest and the newest" {
  set_time_limit(5m)
  tab = open_with_few_pegs()
  paint_a_stroke(tab)
  tab.click("Fast")
  tab.resize(844, 390)
  for _ in 0..10 {
    wait(200ms)
    tab.press_in("Unwind", "enter")
  }

  wait(300ms)
  var reached = Set<Int>()
  for _ in 0..12 {
    boxes = tab.bounding_boxes(css(".toast"))
    for k, box in boxes {
      if is_in_view(tab, k + 1) and boxes.count(other => other.overlaps(box)) == 1 {
        reached.add(k)
      }
    }

    tab.finger_down(css(offer(10)), 100.0, 20.0)
    tab.finger_move(css(offer(10)), 100.0, -20.0)
    wait(200ms)
    tab.finger_up()
  }

  expect reached.size == 10
}
