import shading { vec2 }
import test_tabs { css, wait }
import ./frame { center_of }
import ./helpers/controls { chord_count }
import ./helpers/guiding { fetch_pattern }
import ./helpers/opening { few_pegs, open_tied_to }
import ./helpers/pointing { drag_through }

with test_tabs

// These are proved of the functions. The test is that each control calls the right one.
test "pausing, the pace, a dye, the guide and a brush all leave the wound thread on" {
  set_time_limit(2m)
  tab = open_tied_to(few_pegs[7])
  at_first = chord_count(tab)
  wound = fetch_pattern(tab)
  expect wound.sequence.size == at_first + 1
  for dye in Dye.all { tab.click(dye.label) }
  for tool in ["Paint", "Erase", "Stress", "Relax", "Look"] {
    tab.click(tool)
    drag_through(tab, [center_of(few_pegs[3]), vec2(256, 256)])
  }

  tab.scroll_by(css("canvas"), 0.0, -200.0)
  wait(1s)
  expect fetch_pattern(tab) == wound

  for control in ["Wind", "Slow", "Steady", "Fast"] {
    count = chord_count(tab)
    tab.click(control)
    expect chord_count(tab) >= count
    wait(300ms)
  }

  visits = fetch_pattern(tab).visits()
  expect visits.size > wound.sequence.size
  expect visits[..wound.sequence.size] == wound.visits()
}
