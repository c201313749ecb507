import random
import shading { vec2 }
import test_tabs { BrowserTab, becomes_true, css, role, wait }
import ./helpers/controls {
  chord_count, dismiss_any_offer, figures, finish, is_chosen, notices, status, wind_a_little,
}
import ./helpers/guiding { fetch_pattern, peek_at_guide, step_shown, take_place }
import ./helpers/keeping {
  download_piece, drop_file, keep_as, open_from_shelf, peek_at_shelf, shelf_rows, try_to_keep,
}
import ./helpers/opening {
  cat_on_a_short_spool, finished_cat, open_with_all_pegs, open_with_few_pegs, reload_later,
}
import ./helpers/pointing { drag_through }
import ./helpers/reading { Reading }
import ./helpers/working { paint_a_stroke, set_a_peg, trace_triangle }

with test_tabs

fn finish_and_square(tab: BrowserTab) -> (Reading, Reading) {
  finish(tab)
  first = fetch_pattern(tab)
  tab.click("Square")
  finish(tab)
  (first, fetch_pattern(tab))
}

test "a piece that was kept half wound winds on as it did, in its own frame and in another" {
  set_time_limit(20m)
  tab = open_with_all_pegs()
  tab.click("Cat")
  match each("the circle", "a traced frame", "pegs set by hand") {
    "a traced frame" => trace_triangle(tab)
    "pegs set by hand" => set_a_peg(tab)
    else => {}
  }

  tab.click("Fast")
  wait(1s)
  paint_a_stroke(tab)
  tab.click("Stress")
  drag_through(tab, [vec2(120, 150), vec2(200, 200)])
  wait(500ms)
  tab.click("Pause")
  half = (figures(tab), status(tab))
  expect half.1.starts_with("Paused") and chord_count(tab) > 100
  keep_as(tab, "Half")
  finished = finish_and_square(tab)
  reload_later(tab)
  open_from_shelf(tab, "Half")
  wait(1s)
  expect (figures(tab), status(tab)) == half
  expect finish_and_square(tab) == finished
}

test "the shelf follows the place of the piece that was kept or opened, until it's unwound" {
  set_time_limit(20m)
  tab = finished_cat()
  keep_as(tab, "Cat")
  take_place(tab, 40)
  expect peek_at_shelf(tab) == ["Cat: Chord 40 of 4,037"]

  tab.click("Eye")
  finish(tab)
  expect try_to_keep(tab, " cat ") == "There's a piece called “Cat” already."
  expect try_to_keep(tab, "   ") == "Give the piece a name."
  expect try_to_keep(tab, "a".repeat(41)) == "A name can have 40 characters at most."
  keep_as(tab, "Eye")
  expect peek_at_shelf(tab) == ["Eye: 2,546 chords", "Cat: Chord 40 of 4,037"]

  open_from_shelf(tab, "Cat")
  reload_later(tab)
  tab.click("Make it by hand")
  tab.click("Next chord")
  expect step_shown(tab)[0] == "66 → 209"
  expect peek_at_shelf(tab) == ["Eye: 2,546 chords", "Cat: Chord 41 of 4,037"]
  tab.click("Studio")
  tab.click("Unwind")
  finish(tab)
  take_place(tab, 100)
  expect peek_at_shelf(tab) == ["Eye: 2,546 chords", "Cat: Chord 41 of 4,037"]
}

test "only the shelf piece that's linked follows a step, and nothing else changes one" {
  set_time_limit(5m)
  tab = open_with_few_pegs()
  tab.click("Pause")
  wind_a_little(tab)
  wind_a_little(tab)
  (count, file) = (chord_count(tab), download_piece(tab))
  keep_as(tab, "A")
  take_place(tab, 1)
  keep_as(tab, "B")
  expect peek_at_shelf(tab) == ["B: Chord 1 of {count}", "A: Chord 1 of {count}"]

  // The link outlasts a brush, more winding and an Undo, and reaches the shelf piece's last chord.
  paint_a_stroke(tab)
  tab.click("Indigo")
  wind_a_little(tab)
  tab.click("Unwind")
  tab.click("Undo")
  for chord in [count, count + 1] { take_place(tab, chord) }
  listed: List<Text> = ["B: Chord {count} of {count}", "A: Chord 1 of {count}"]
  expect peek_at_shelf(tab) == listed

  // A file has no link, even if its piece had.
  drop_file(tab, download_piece(tab))
  take_place(tab, 2)
  expect peek_at_shelf(tab) == listed

  tab.click("Make it by hand")
  open_from_shelf(tab, "B")
  expect chord_count(tab) == count and peek_at_guide(tab)[1] == "Chord {count} of {count}"
  expect download_piece(tab).lines()[1].replace("\"place\":{count},", "") == file.lines()[1]
}

test "a step that there was no room for reaches the shelf once there is" {
  set_time_limit(2m)
  tab = open_with_few_pegs()
  tab.click("Pause")
  wind_a_little(tab)
  count = chord_count(tab)
  keep_as(tab, "A")
  tab.set_storage_full(true)
  for chord in [2, 1] { take_place(tab, chord) }
  tab.click("Shelf")
  expect shelf_rows(tab) == ["A: {count} chords"] and tab.count(css(".trouble")) == 1
  tab.set_storage_full(false)
  wait(2s)
  expect shelf_rows(tab) == ["A: Chord 1 of {count}"] and tab.count(css(".trouble")) == 0
}

fn remove_from_shelf(tab: BrowserTab, name: Str) {
  tab.click("Shelf")
  wait(100ms)
  tab.click("Remove {name}")
  wait(100ms)
  tab.click("Close")
}

test "a shelf piece follows only the steps that it has, and Undo puts a removed one back" {
  set_time_limit(10m)
  tab = cat_on_a_short_spool()
  keep_as(tab, "Short")
  tab.click("Add 250 m")
  finish(tab)
  for chord in [150, 400] {
    take_place(tab, chord)
    expect peek_at_shelf(tab) == ["Short: Chord 150 of 202"]
  }

  tab.click("Shelf")
  wait(100ms)
  tab.click("Remove Short")
  expect shelf_rows(tab).is_empty() and notices(tab) == ["“Short” was removed."]
  expect chord_count(tab) == 723
  wait(9s)
  tab.click("Undo")
  expect shelf_rows(tab) == ["Short: Chord 150 of 202"]
  tab.click("Open Short")
  wait(100ms)
  expect notices(tab) == ["Your piece of 723 chords was replaced."]
  expect peek_at_guide(tab) == ["157 → 270", "Chord 150 of 202"]
}

test "two tabs share the shelf and not the easel, and a removed piece stays removed" {
  set_time_limit(10m)
  (first, second) = (open_with_all_pegs(), open_with_all_pegs())
  first.click("Cat")
  second.click("Owl")
  wait(3s)
  for tab in [first, second] { tab.click("Pause") }
  keep_as(first, "One")
  keep_as(second, "Two")
  (one, two) = ("One: {chord_count(first)} chords", "Two: {chord_count(second)} chords")
  for tab in [first, second] { expect peek_at_shelf(tab) == [two, one] }
  wait(2s)
  expect is_chosen(first, "Cat")
  expect is_chosen(second, "Owl")

  second.click("Shelf")
  remove_from_shelf(first, "Two")
  expect shelf_rows(second) == [one]
  second.click("Close")
  take_place(second, 3)
  wait(11s)
  for tab in [first, second] {
    expect peek_at_shelf(tab) == [one] and notices(tab).is_empty()
  }
}

test "Undo brings a removed piece back even if its name has been taken, or it has to wait for room" {
  set_time_limit(2m)
  tab = open_with_few_pegs()
  tab.click("Pause")
  keep_as(tab, "A")
  remove_from_shelf(tab, "A")
  wind_a_little(tab)
  keep_as(tab, "A")
  newer = "A: {chord_count(tab)} chords"
  tab.set_storage_full(true)
  tab.click("Undo")
  wait(20s)
  expect peek_at_shelf(tab) == [newer] and tab.count(css(".trouble")) == 1
  tab.set_storage_full(false)
  wait(2s)
  expect peek_at_shelf(tab) == [newer, "A: 0 chords"] and tab.count(css(".trouble")) == 0
}

test "a kept piece that can't be read is reported, and the others still open" {
  set_time_limit(2m)
  tab = open_with_few_pegs()
  tab.click("Pause")
  keep_as(tab, "A")
  wind_a_little(tab)
  file = download_piece(tab)
  card = `{"name":"B","order":1,"chords":1,"thumbnail":""}`
  tab.store_file(pieces + "cut", vault.labeled(card, file[..file.size / 2]))
  tab.store_file(pieces + "junk", [0xff, 0, 3])
  tab.store_file(
    pieces + "odd",
    vault.labeled(card.replace(`"B","order":1`, `"C","order":2`), file),
  )
  tab.store_file(places + "odd", "99")
  expect peek_at_shelf(tab) == [
    "A: 0 chords",
    "C: 1 chord",
    "B: This one can't be read.",
    "A damaged piece: This one can't be read.",
  ]

  open_from_shelf(tab, "C")
  expect notices(tab).has("The place in that piece can't be read.") and download_piece(tab) == file
  open_from_shelf(tab, "A")
  expect chord_count(tab) == 0
  remove_from_shelf(tab, "A damaged piece")
  expect peek_at_shelf(tab).size == 3
}

test "the tour waits while the shelf is showing, and ends when its piece is kept" {
  set_time_limit(2m)
  tab = open_with_few_pegs()
  tab.click("Show me another")
  finish(tab)
  wound = chord_count(tab)
  tab.click("Shelf")
  wait(20s)
  expect tab.has_text(role(:dialog), "Nothing's on the shelf yet.")
  tab.click("Close")
  expect chord_count(tab) == wound and status(tab).contains("Another picture follows")
  keep_as(tab, "Boat")
  wait(20s)
  expect chord_count(tab) == wound and status(tab).ends_with("Paint, and it may go on.")

  // Keeping it made it the artist's own.
  reload_later(tab)
  tab.click("Unwind")
  expect notices(tab) == ["Your piece of {wound} chords was replaced."]
}

test "with no room, the page says so and keeps nothing, and it goes on once there's room" {
  set_time_limit(10m)
  tab = finished_cat()
  keep_as(tab, "Cat")
  cat = download_piece(tab)
  wait(2s)
  tab.set_storage_full(true)
  paint_a_stroke(tab)
  finish(tab)
  expect try_to_keep(tab, "More") == "“More” wasn't kept."
  expect tab.has_text(css(".trouble"), "This browser can't keep your work")
  expect peek_at_shelf(tab) == ["Cat: 4,037 chords"] and download_piece(tab) != cat

  tab.set_storage_full(false)
  tab.click("Indigo")
  expect becomes_true(2s, () => tab.count(css(".trouble")) == 0)
  painted = download_piece(tab)
  reload_later(tab)
  expect download_piece(tab) == painted and peek_at_shelf(tab) == ["Cat: 4,037 chords"]
  open_from_shelf(tab, "Cat")
  expect download_piece(tab) == cat
}

test "a ready-made piece that there was no room for leaves the notice up until one is kept" {
  set_time_limit(2m)
  tab = open_with_few_pegs()
  tab.set_storage_full(true)
  expect try_to_keep(tab, "Eye") is not none
  wait(5s)
  expect tab.count(css(".trouble")) == 1
  tab.set_storage_full(false)
  keep_as(tab, "Eye")
  expect tab.count(css(".trouble")) == 0
}

test "tabs that have the shelf open together see each other's pieces and names" {
  set_time_limit(2m)
  tabs = List.filled_by(3, _ => open_with_few_pegs())
  for k, tab in tabs {
    tab.click("Pause")
    tab.click("Unwind")
    tab.click("Shelf")
    tab.type("Name", ["One", "Two", "ONE"][k])
  }

  for tab in tabs { tab.click("Keep") }
  for tab in tabs { expect shelf_rows(tab) == ["Two: 0 chords", "One: 0 chords"] }
  expect tabs[2].is_visible("There's a piece called “One” already.")
}

// A plain model of the shelf, with none of the page's code. `id` tells apart two that have had one
// name.
data Kept { id: Int, name: Text, chords: Int, place: Int?, sequence: List<Int> }

fn Kept.row(self) -> Text {
  if @place is some(place) { return "{@name}: Chord {place} of {@chords}" }
  "{@name}: {@chords} chords"
}

data Easel { tab: BrowserTab, place: Int? = none, link: Int? = none }

test "whatever two tabs do by turns, a shelf piece changes only its place and goes only if removed" {
  set_time_limit(10m)
  var dice = random.new(each(1, 2)), kept = List<Kept>(), opened = 0
  var easels = List.filled_by(2, _ => Easel { tab: open_with_few_pegs() })
  for easel in easels {
    easel.tab.click("Pause")
    wind_a_little(easel.tab)
  }

  for turn in 0..40 {
    edit easel = easels[dice.below(2)]
    (tab, name) = (easel.tab, ["A", "B", "C"][dice.below(3)])
    (chords, found) = (chord_count(tab), kept.first_where(piece => piece.name == name))
    match dice.below(8) {
      0 | 1 => {
        expect (try_to_keep(tab, name) is none) == (found is none)
        if found is none {
          sequence = fetch_pattern(tab).sequence
          kept.insert(0, Kept { id: turn, name, chords, place: easel.place, sequence })
          easel.link = turn
        }
      }
      2 if found is some(piece) => {
        open_from_shelf(tab, name)
        expect fetch_pattern(tab).sequence == piece.sequence
        expect peek_at_guide(tab)[1] == "Chord {piece.place else piece.chords} of {piece.chords}"
        (easel.place, easel.link) = (piece.place, piece.id)
        opened += 1
      }
      3 if found is not none => {
        remove_from_shelf(tab, name)
        kept.retain(piece => piece.name != name)
      }
      4 => {
        tab.click("Unwind")
        wind_a_little(tab)
        (easel.place, easel.link) = (none, none)
      }
      5 => wind_a_little(tab)
      else => {
        place = ((easel.place else chords) + 1 + dice.below(chords)) % (chords + 1)
        take_place(tab, place)
        easel.place = place
        for edit piece in kept {
          if easel.link == piece.id and place <= piece.chords { piece.place = place }
        }
      }
    }

    dismiss_any_offer(tab)
    expect peek_at_shelf(easels[turn % 2].tab) == kept.map(Kept.row)
  }

  expect opened > 0
}
