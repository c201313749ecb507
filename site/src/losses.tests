// While Undo is on offer, it can be pressed.
import shading { vec2 }
import test_tabs { BoundingBox, BrowserTab, css, wait }
import ./looking { drag_through, figures, finish, is_inside, notices }
import ./piece { finished_cat }

with test_tabs

// The newest is the first.
fn offer(number: Int) -> Text { ".toast:nth-child({number} of :has(button ~ button))" }

fn is_in_view(tab: BrowserTab, number: Int) -> Bool {
  box = tab.bounding_box(css(offer(number)))
  is_inside(box, tab.bounding_box(css("html"))) and is_inside(box, tab.bounding_box(css(".toasts")))
}

// This fails if anything is in the way.
fn point_at_undo(tab: BrowserTab, number: Int) {
  tab.point_at(css("{offer(number)} button", text: "Undo"), 20.0, 12.0)
}

fn expect_ends_in_view(tab: BrowserTab) {
  for number in [1, tab.count("Undo")] {
    expect is_in_view(tab, number)
    for y in [2.0, tab.bounding_box(css(offer(number))).height - 2.0] {
      tab.point_at(css(offer(number)), 100.0, y)
    }

    point_at_undo(tab, number)
  }
}

// Turns the wheel until each offer in turn is just under the newest, or as near as it will go.
fn expect_all_in_reach(tab: BrowserTab) {
  expect_ends_in_view(tab)
  for number in 2..tab.count("Undo") {
    (newest, box) = (tab.bounding_box(css(offer(1))), tab.bounding_box(css(offer(number))))
    tab.scroll_by(css(offer(1)), 0.0, box.y - newest.y - newest.height - 4.0)
    wait(100ms)
    expect is_in_view(tab, number)
    point_at_undo(tab, number)
  }

  expect_ends_in_view(tab)
}

test "the offer for a finished piece can be pressed after a run of quick changes" {
  set_time_limit(10m)
  tab = finished_cat()
  drag_through(tab, [vec2(200, 200), vec2(300, 220)])
  finish(tab)
  for (width, height) in [(844, 390), (1280, 800), (390, 800)] {
    tab.resize(width, height)
    if width == 844 {
      tab.click("Steady")
      for shape in ["Square", "Arch", "Hexagon", "Heart", "Flower", "Circle"] {
        tab.click(shape)
        wait(1s)
      }
    } else {
      tab.click("Fast")
      for _ in 0..12 {
        tab.press_in("Number of pegs", "left")
        wait(200ms)
      }
    }

    tab.click("Pause")
    count = tab.count("Undo")
    expect count == if width == 844 { 6 } else { 12 }
    expect notices(tab)[count - 1] == "Your piece of 4,049 chords was replaced."
    expect_all_in_reach(tab)
    tab.pointer_down()
    tab.pointer_up()
    expect figures(tab) == ["4,049", "1,145 m", "93%"]
    tab.hover("Shelf")
    wait(11s)
  }
}
