import shading { vec2 }
import test_tabs { becomes_true, wait }
import ../helpers/controls { chord_count, figures, status }
import ../helpers/opening { open_with_few_pegs }
import ../helpers/pointing { drag_through }

with test_tabs

test "pausing holds the thread, and unwinding gives it all back to the spool" {
  set_time_limit(120s)
  tab = open_with_few_pegs()
  expect tab.is_visible("24 pegs")
  wait(3s)
  tab.click("Pause")
  wound = chord_count(tab)
  expect wound > 5
  wait(3s)
  expect chord_count(tab) == wound
  tab.click("Unwind")
  expect figures(tab) == ["0", "2,500 m", "0%"]
  expect status(tab) == "Paused at peg 1."
}

test "the thread stops when the spool can't pay, and goes on when it's topped up" {
  set_time_limit(120s)
  tab = open_with_few_pegs()
  tab.type("Number of pegs", "48")
  tab.type("Spool", "100 m")
  tab.click("Fast")
  expect becomes_true(5s, () => status(tab) == "The spool can't pay for the next chord.")
  expect figures(tab)[1] == "0 m"
  wound = chord_count(tab)
  tab.click("Add 250 m")
  wait(300ms)
  expect chord_count(tab) > wound
}

test "on a blank picture no move helps, until something is painted" {
  set_time_limit(120s)
  tab = open_with_few_pegs()
  tab.click("Blank")
  wait(1s)
  expect status(tab) == "No move from peg 1 helps. Paint, and it may go on."
  expect figures(tab) == ["0", "2,500 m", "0%"]
  drag_through(tab, [vec2(256, 100), vec2(256, 400)])
  wait(1s)
  expect chord_count(tab) > 0
}
