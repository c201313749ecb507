import shading { vec2 }
import test_tabs { BrowserTab, becomes_true, css, role, wait }
import ./looking {
  chord_count, download_piece, drag_through, fetch_pattern, figures, finish, keep_as, notices,
  open_from_shelf, open_with_all_pegs, open_with_few_pegs, peek_at_shelf, reload_later, shelf_rows,
  status, step_shown, take_place, try_to_keep, drop_file, peek_at_guide,
}
import ./reading { Reading }
import ./studio { paint_a_stroke, set_a_peg, trace_triangle, wind_a_little }

with test_tabs

fn finish_and_square(tab: BrowserTab) -> (Reading, Reading) {
  finish(tab)
  first = fetch_pattern(tab)
  tab.click("Square")
  finish(tab)
  (first, fetch_pattern(tab))
}

test "a piece that was kept half wound winds on as it did, in its own frame and in another" {
  set_time_limit(20m)
  tab = open_with_all_pegs()
  tab.click("Cat")
  match each("the circle", "a traced frame", "pegs set by hand") {
    "a traced frame" => trace_triangle(tab)
    "pegs set by hand" => set_a_peg(tab)
    else => {}
  }

  tab.click("Fast")
  wait(1s)
  paint_a_stroke(tab)
  tab.click("Stress")
  drag_through(tab, [vec2(120, 150), vec2(200, 200)])
  wait(500ms)
  tab.click("Pause")
  half = (figures(tab), status(tab))
  expect half.1.starts_with("Paused") and chord_count(tab) > 100
  keep_as(tab, "Half")
  finished = finish_and_square(tab)
  reload_later(tab)
  open_from_shelf(tab, "Half")
  wait(1s)
  expect (figures(tab), status(tab)) == half
  expect finish_and_square(tab) == finished
}

test "the shelf follows the place of the piece that was kept or opened, until it's unwound" {
  set_time_limit(20m)
  tab = open_with_all_pegs()
  tab.click("Cat")
  finish(tab)
  keep_as(tab, "Cat")
  take_place(tab, 40)
  expect peek_at_shelf(tab) == ["Cat: Chord 40 of 4,037"]

  tab.click("Eye")
  finish(tab)
  expect try_to_keep(tab, " cat ") == "There's a piece called “Cat” already."
  expect try_to_keep(tab, "   ") == "Give the piece a name."
  expect try_to_keep(tab, "a".repeat(41)) == "A name can have 40 characters at most."
  keep_as(tab, "Eye")
  expect peek_at_shelf(tab) == ["Eye: 2,546 chords", "Cat: Chord 40 of 4,037"]

  open_from_shelf(tab, "Cat")
  reload_later(tab)
  tab.click("Make it by hand")
  tab.click("Next chord")
  expect step_shown(tab)[0] == "66 → 209"
  expect peek_at_shelf(tab) == ["Eye: 2,546 chords", "Cat: Chord 41 of 4,037"]
  tab.click("Studio")
  tab.click("Unwind")
  finish(tab)
  take_place(tab, 100)
  expect peek_at_shelf(tab) == ["Eye: 2,546 chords", "Cat: Chord 41 of 4,037"]
}

test "only the shelf piece that's linked follows a step, and nothing else changes one" {
  set_time_limit(5m)
  tab = open_with_few_pegs()
  tab.click("Pause")
  wind_a_little(tab)
  wind_a_little(tab)
  (count, file) = (chord_count(tab), download_piece(tab))
  keep_as(tab, "A")
  take_place(tab, 1)
  keep_as(tab, "B")
  expect peek_at_shelf(tab) == ["B: Chord 1 of {count}", "A: Chord 1 of {count}"]

  // The link outlasts a brush, more winding and an Undo, and reaches the shelf piece's last chord.
  paint_a_stroke(tab)
  tab.click("Indigo")
  wind_a_little(tab)
  tab.click("Unwind")
  tab.click("Undo")
  for chord in [count, count + 1] { take_place(tab, chord) }
  listed: List<Text> = ["B: Chord {count} of {count}", "A: Chord 1 of {count}"]
  expect peek_at_shelf(tab) == listed

  // A file has no link, even if its piece had.
  drop_file(tab, download_piece(tab))
  take_place(tab, 2)
  expect peek_at_shelf(tab) == listed

  tab.click("Make it by hand")
  open_from_shelf(tab, "B")
  expect chord_count(tab) == count and peek_at_guide(tab)[1] == "Chord {count} of {count}"
  expect download_piece(tab).lines()[1].replace("\"place\":{count},", "") == file.lines()[1]
}

test "a step that there was no room for reaches the shelf once there is" {
  set_time_limit(2m)
  tab = open_with_few_pegs()
  tab.click("Pause")
  wind_a_little(tab)
  count = chord_count(tab)
  keep_as(tab, "A")
  tab.set_storage_full(true)
  for chord in [2, 1] { take_place(tab, chord) }
  tab.click("Shelf")
  expect shelf_rows(tab) == ["A: {count} chords"] and tab.count(css(".trouble")) == 1
  tab.set_storage_full(false)
  wait(2s)
  expect shelf_rows(tab) == ["A: Chord 1 of {count}"] and tab.count(css(".trouble")) == 0
}

test "the tour waits while the shelf is showing, and ends when its piece is kept" {
  set_time_limit(2m)
  tab = open_with_few_pegs()
  tab.click("Show me another")
  finish(tab)
  wound = chord_count(tab)
  tab.click("Shelf")
  wait(20s)
  expect tab.has_text(role(:dialog), "Nothing's on the shelf yet.")
  tab.click("Close")
  expect chord_count(tab) == wound and status(tab).contains("Another picture follows")
  keep_as(tab, "Boat")
  wait(20s)
  expect chord_count(tab) == wound and status(tab).ends_with("Paint, and it may go on.")

  // Keeping it made it the artist's own.
  reload_later(tab)
  tab.click("Unwind")
  expect notices(tab) == ["Your piece of {wound} chords was replaced."]
}

test "with no room, the page says so and keeps nothing, and it goes on once there's room" {
  set_time_limit(10m)
  tab = open_with_all_pegs()
  tab.click("Cat")
  finish(tab)
  keep_as(tab, "Cat")
  cat = download_piece(tab)
  wait(2s)
  tab.set_storage_full(true)
  paint_a_stroke(tab)
  finish(tab)
  expect try_to_keep(tab, "More") == "“More” wasn't kept."
  expect tab.has_text(css(".trouble"), "This browser can't keep your work")
  expect peek_at_shelf(tab) == ["Cat: 4,037 chords"] and download_piece(tab) != cat

  tab.set_storage_full(false)
  tab.click("Indigo")
  expect becomes_true(2s, () => tab.count(css(".trouble")) == 0)
  painted = download_piece(tab)
  reload_later(tab)
  expect download_piece(tab) == painted and peek_at_shelf(tab) == ["Cat: 4,037 chords"]
  open_from_shelf(tab, "Cat")
  expect download_piece(tab) == cat
}

test "a ready-made piece that there was no room for leaves the notice up until one is kept" {
  set_time_limit(2m)
  tab = open_with_few_pegs()
  tab.set_storage_full(true)
  expect try_to_keep(tab, "Eye") is not none
  wait(5s)
  expect tab.count(css(".trouble")) == 1
  tab.set_storage_full(false)
  keep_as(tab, "Eye")
  expect tab.count(css(".trouble")) == 0
}

test "tabs that have the shelf open together see each other's pieces and names" {
  set_time_limit(2m)
  tabs = List.filled_by(3, _ => open_with_few_pegs())
  for k, tab in tabs {
    tab.click("Pause")
    tab.click("Unwind")
    tab.click("Shelf")
    tab.type("Name", ["One", "Two", "ONE"][k])
  }

  for tab in tabs { tab.click("Keep") }
  for tab in tabs { expect shelf_rows(tab) == ["Two: 0 chords", "One: 0 chords"] }
  expect tabs[2].is_visible("There's a piece called “One” already.")
}
