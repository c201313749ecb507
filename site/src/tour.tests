import shading { vec2 }
import test_tabs { BrowserTab, becomes_true, css, wait }
import ./helpers/controls { chosen_chips, status }
import ./helpers/looking { color_at, look }
import ./helpers/opening { open_at_second_exhibit, open_studio }
import ./helpers/pointing { drag_through }

with test_tabs

test "a finished picture is left up for a while, and then the next one is wound" {
  set_time_limit(2m)
  tab = open_at_second_exhibit()
  expect status(tab).ends_with("Another picture follows, unless you paint.")
  wait(9s)
  expect chosen_chips(tab) == ["Paint", "Sailboat", "Arch"]
  expect becomes_true(3s, () => chosen_chips(tab) == ["Paint", "Portrait", "Circle"])
}

test "the tour waits while it's paused, and ends once the piece is the artist's own" {
  set_time_limit(2m)
  tab = open_at_second_exhibit()
  tab.click("Pause")
  wait(20s)
  tab.click("Wind")
  tab.click(css("canvas"))
  wait(20s)
  expect chosen_chips(tab) == ["Paint", "Arch"]
  expect status(tab).ends_with("Paint, and it may go on.")
}

test "the tour goes on after a touch of a brush that changes no cell" {
  set_time_limit(2m)
  tab = open_at_second_exhibit()
  brush = each("Paint", "Erase", "Stress", "Relax")
  tab.click(brush)
  drag_through(tab, [vec2(10, 10), vec2(40, 10)])
  expect status(tab).ends_with("Another picture follows, unless you paint.")
  expect becomes_true(12s, () => chosen_chips(tab) == [brush, "Portrait", "Circle"])
}

test "a finished picture is unwound before the next is hung" {
  set_time_limit(5m)
  tab = open_studio()
  tab.type("Number of pegs", "12")
  tab.type("Thickness", "Bold")
  tab.click("Show me another")
  tab.click("Fast")
  wait(8s)
  look(tab)
  wound = threads_across_the_sail(tab)
  wait(2700ms)
  look(tab)
  expect chosen_chips(tab) == ["Paint", "Sailboat", "Arch"]
  expect threads_across_the_sail(tab) < wound / 3
}

fn threads_across_the_sail(tab: BrowserTab) -> Int {
  List
    .filled_by(60, k => color_at(tab, vec2(275 + F32(k) * 1.3, 310)))
    .count(color => color.g < 200)
}
