import shading { vec2 }
import test_tabs { role }
import ./frame { center_of }
import ./helpers/guiding { fetch_pattern }
import ./helpers/opening { few_pegs, open_tied_to, open_with_all_pegs }
import ./helpers/pointing { drag_through, middle_of }

with test_tabs

test "the thread stays tied where the artist tied it, whatever unwinds it" {
  set_time_limit(2m)
  tab = open_tied_to(few_pegs[7])
  match each("Unwind", "Thickness", "Spool", "Cat") {
    "Thickness" => tab.type("Thickness", "Bold")
    "Spool" => tab.type("Spool", "100 m")
    button => tab.click(button)
  }

  expect fetch_pattern(tab).visits() == [few_pegs[7]]
}

test "the thread stays on its peg while others are set and pulled, until that one is pulled" {
  set_time_limit(2m)
  tab = open_tied_to(few_pegs[7])
  tab.click("Pegs")
  drag_through(tab, [vec2(200, 300)])
  expect tab.is_visible("25 pegs") and tab.is_visible("Paused at peg 8.")

  // This one comes earlier in the list, so the thread's peg gets a new number.
  drag_through(tab, [center_of(few_pegs[2])])
  expect tab.is_visible("24 pegs") and tab.is_visible("Paused at peg 7.")
  expect fetch_pattern(tab).visits() == [few_pegs[7]]

  tab.click("Pegs")
  drag_through(tab, [center_of(few_pegs[7])])
  expect fetch_pattern(tab).visits() == [few_pegs[0]]
}

test "with new pegs all around, the thread is tied to the first" {
  set_time_limit(2m)
  tab = open_tied_to(few_pegs[20])
  tab.type("Number of pegs", "12")
  expect tab.is_visible("Paused at peg 1.")
}

test "on a small traced frame, asking for more pegs can give fewer" {
  set_time_limit(2m)
  tab = open_with_all_pegs()
  tab.click("Pause")
  tab.click(role(:button, "Frame"))
  drag_through(tab, [
    middle_of(156, 156), middle_of(356, 156), middle_of(356, 356), middle_of(156, 356),
    middle_of(156, 156),
  ])
  for (asked, given) in [(180, 180), (288, 144)] {
    tab.type("Number of pegs", "{asked}")
    expect tab.is_visible("{given} pegs")
  }
}
