// Taking the thread off pieces of full size, and bringing it back.
import shading { vec2 }
import test_tabs { BrowserTab, wait }
import ./frame { center_of, middle }
import ./helpers/controls { chord_count, dismiss_any_offer, figures, finish }
import ./helpers/guiding { fetch_pattern, peek_at_guide, take_place }
import ./helpers/opening { all_pegs, finished_cat, open_with_all_pegs }
import ./helpers/pointing { drag_peg_slider, drag_slowly_through, drag_through }

with test_tabs

// The stroke comes partway through, so winding again wouldn't give the same web.
fn painted_cat() -> BrowserTab {
  tab = open_with_all_pegs()
  tab.click("Cat")
  tab.click("Fast")
  wait(2s)
  drag_through(tab, [vec2(120, 150), vec2(380, 400)])
  finish(tab)
  tab
}

test "a web that was painted while it wound comes back, whatever took it off" {
  set_time_limit(10m)
  tab = painted_cat()
  before = (figures(tab), fetch_pattern(tab))
  for control in ["Unwind", "Thickness", "Spool", "Tie on", "Pegs", "Square"] {
    match control {
      "Thickness" => tab.type(control, "Bold")
      "Spool" => tab.type(control, "500 m")
      else => tab.click(control)
    }

    if control is "Tie on" | "Pegs" { drag_through(tab, [center_of(all_pegs[72])]) }
    expect chord_count(tab) == 0 and tab.count("Undo") == 1
    wait(200ms)
    tab.click("Undo")
    wait(200ms)
    expect (figures(tab), fetch_pattern(tab)) == before
    dismiss_any_offer(tab)
  }
}

test "a ready-made piece gets an offer once it has a place, and Undo brings the place back" {
  set_time_limit(20m)
  tab = finished_cat()
  tab.click("Unwind")
  expect tab.count("Undo") == 0
  finish(tab)
  take_place(tab, 40)
  tab.click("Unwind")
  tab.click("Undo")
  expect peek_at_guide(tab) == ["210 → 66", "Chord 40 of 4,037"]
  tab.click("Unwind")
  finish(tab)
  expect peek_at_guide(tab) == ["120 → 142", "Chord 4,037 of 4,037"]
}

test "a slow stroke of the peg tool, or drag of the slider, makes one offer of the whole web" {
  set_time_limit(10m)
  tab = painted_cat()
  before = (figures(tab), fetch_pattern(tab))
  tab.click("Pegs")
  for left in [278, 96] {
    if left == 278 {
      drag_slowly_through(tab, all_pegs[30..40].map(center_of), 200ms)
    } else {
      drag_peg_slider(tab, List.filled_by(17, k => 288 - k * 12), 200ms)
    }

    expect tab.is_visible("{left} pegs") and tab.count("Undo") == 1
    tab.click("Undo")
    expect tab.is_visible("288 pegs") and (figures(tab), fetch_pattern(tab)) == before
    dismiss_any_offer(tab)
  }
}

test "with Tie on, a click on the wall or the picture does nothing, and one near a peg ties on" {
  set_time_limit(10m)
  tab = finished_cat()
  before = (figures(tab), fetch_pattern(tab))
  tab.click("Tie on")
  for place in [vec2(10, 10), middle] {
    drag_through(tab, [place])
    expect (figures(tab), fetch_pattern(tab)) == before and tab.count("Undo") == 0
  }

  peg = center_of(all_pegs[72])
  drag_through(tab, [peg + (peg - middle).normalize_or_zero() * 12])
  expect peek_at_guide(tab) == ["Tie on at 73", "Chord 0 of 0"]
}
