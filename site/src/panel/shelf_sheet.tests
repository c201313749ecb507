import test_tabs { css, role, wait }
import ../helpers/controls { chord_count }
import ../helpers/keeping { shelf_rows }
import ../helpers/opening { open_with_few_pegs, reload_later }

with test_tabs

test "the shelf holds over twenty pieces, newest first, and fits a phone with the longest names" {
  set_time_limit(10m)
  tab = open_with_few_pegs()
  tab.click("Pause")
  tab.resize(320, 568)
  names = List.filled_by(21, k => "{k}".pad_end(if k < 2 { 40 } else { 1 }, 'W'))
  tab.click("Shelf")
  for name in names {
    tab.type("Name", name)
    tab.press("enter")
    wait(100ms)
    expect tab.value("Name") == ""
  }

  reload_later(tab)
  tab.click("Shelf")
  expect shelf_rows(tab) == names.reversed().map(name => "{name}: 0 chords")
  expect tab.count(css(".kept img[src]")) == 21
  for part in ["html", "dialog", "dialog ul"] { expect not tab.overflows_horizontally(css(part)) }
  box = tab.bounding_box(role(:dialog))
  expect box.x >= 0.0 and box.x + box.width <= 320.0 and box.y + box.height <= 568.0

  // A full browser still lets a piece be removed, which is how to make room.
  tab.set_storage_full(true)
  tab.click("Remove {names[1]}")
  expect shelf_rows(tab).size == 20
  offer = tab.bounding_box(css(".toast"))
  expect offer.x + offer.width <= 320.0 and not offer.overlaps(tab.bounding_box("Close"))
  tab.click("Dismiss")
  tab.click("Open {names[0]}")
  wait(100ms)
  expect tab.count(role(:dialog)) == 0 and chord_count(tab) == 0
}
