import random
import shading { vec2 }
import test_tabs { BrowserTab, becomes_true, css, role, wait }
import ./helpers/controls {
  chord_count, dismiss_any_offer, figures, finish, is_chosen, notices, status, wind_a_little,
  wind_cat,
}
import ./helpers/guiding { download_pattern, fetch_pattern, peek_at_guide, step_shown, take_place }
import ./helpers/keeping { download_piece, drop_file, keep_as, peek_at_shelf }
import ./helpers/looking { color_at, is_wall, light_at, look }
import ./helpers/opening {
  cat_on_a_short_spool, finished_cat, open_studio, open_with_all_pegs, open_with_few_pegs,
  reload_later,
}
import ./helpers/pointing { drag_through }
import ./helpers/working { Work, make, paint_a_stroke }
import ./rules/board { Peg }

with test_tabs

test "the page comes back to a piece that has a place, and never to one that's ready-made" {
  set_time_limit(10m)
  tab = open_with_all_pegs()
  finish(tab)
  reload_later(tab)
  expect is_chosen(tab, "Eye") and chord_count(tab) < 5 and notices(tab).is_empty()
  finish(tab)
  expect status(tab).contains("Another picture follows")

  wind_cat(tab)
  tab.click("Make it by hand")
  tab.type("Chord", "40")
  reload_later(tab)
  expect step_shown(tab) == ["210 → 66", "Chord 40 of 4,037"]
  tab.click("Studio")
  expect figures(tab) == ["4,037", "1,151 m", "93%"]
  expect status(tab) == "No move from peg 142 helps. Paint, and it may go on."
  wait(30s)
  expect figures(tab) == ["4,037", "1,151 m", "93%"]

  tab.click("Owl")
  reload_later(tab)
  expect is_chosen(tab, "Cat") and notices(tab).is_empty()
  expect peek_at_guide(tab) == ["210 → 66", "Chord 40 of 4,037"]
}

test "a piece that comes back is drawn as it was" {
  set_time_limit(5m)
  tab = open_studio()
  tab.click("Heart")
  tab.type("Number of pegs", "96")
  tab.type("Thickness", "Bold")
  finish(tab)
  take_place(tab, 1)
  wait(3s)
  spots = [vec2(250, 280), vec2(292, 246), vec2(395, 260), vec2(256, 400)]
  look(tab)
  before = spots.map(spot => light_at(tab, spot))
  expect before[0] < before[1] - 40
  reload_later(tab)
  look(tab)
  for k, spot in spots { expect (light_at(tab, spot) - before[k]).abs() < 12 }
  expect is_wall(color_at(tab, vec2(60, 450)))
}

test "each kind of own piece comes back whole, and paused if it was winding" {
  set_time_limit(5m)
  tab = open_with_few_pegs()
  tab.click("Pause")
  make(tab, each(Work.all))
  wind_a_little(tab)
  before = (figures(tab), status(tab), download_piece(tab))
  reload_later(tab)
  wait(2s)
  expect (figures(tab), status(tab), download_piece(tab)) == before
}

test "every kind of change is kept within two seconds" {
  set_time_limit(5m)
  tab = open_with_few_pegs()
  tab.type("Number of pegs", "48")
  tab.type("Spool", "100 m")
  paint_a_stroke(tab)
  finish(tab)
  for change in ["a top-up", "a dye", "a brush", "a place", "Unwind", "Thickness", "winding"] {
    wait(2s)
    match change {
      "a top-up" => for control in ["Pause", "Add 250 m"] { tab.click(control) }
      "a dye" => tab.click("Indigo")
      "a brush" => drag_through(tab, [vec2(300, 300)])
      "a place" => take_place(tab, 7)
      "Thickness" => tab.type("Thickness", "Fine")
      "winding" => wind_a_little(tab)
      button => tab.click(button)
    }

    file = download_piece(tab)
    reload_later(tab)
    expect download_piece(tab) == file
  }
}

test "a change just before the piece comes down is kept, and what follows it isn't" {
  set_time_limit(2m)
  tab = open_with_few_pegs()
  wait(3s)
  take_place(tab, 1)
  take_place(tab, 2)
  file = download_piece(tab)
  tab.click("Owl")
  tab.click("Make it by hand")
  reload_later(tab)
  expect chord_count(tab) > 2 and download_piece(tab) == file
}

test "with two tabs, the latest change wins, and opening the page isn't one" {
  set_time_limit(2m)
  first = open_with_few_pegs()
  first.click("Pause")
  paint_a_stroke(first)
  wait(2s)
  second = open_with_all_pegs()
  wait(2s)

  // The first tab has just kept a change, so it writes its next one after the second tab's.
  first.click("Indigo")
  wait(100ms)
  first.click("Madder")
  wait(100ms)
  second.click("Peacock")
  reload_later(first)
  expect is_chosen(first, "Peacock")

  first.click("Bramble")
  reload_later(second)
  expect is_chosen(second, "Bramble")
}

test "a full browser says so until there's room, and what it had kept is unharmed" {
  set_time_limit(2m)
  tab = open_with_few_pegs()
  tab.click("Pause")
  paint_a_stroke(tab)
  wait(2s)
  tab.set_storage_full(true)
  tab.click("Indigo")
  wait(20s)
  expect tab.has_text(role(:alert), "This browser can't keep your work")
  reload_later(tab)
  expect is_chosen(tab, "Soot") and not is_chosen(tab, "Eye") and tab.count(css(".trouble")) == 0

  tab.click("Madder")
  expect becomes_true(2s, () => tab.count(css(".trouble")) == 1)
  tab.set_storage_full(false)
  expect becomes_true(2s, () => tab.count(css(".trouble")) == 0)
  reload_later(tab)
  expect is_chosen(tab, "Madder")
}

test "a kept piece that can't be read is reported, and the page starts afresh" {
  set_time_limit(2m)
  tab = open_with_few_pegs()
  tab.click("Pause")
  paint_a_stroke(tab)
  wait(2s)
  kept = tab.stored_file(key) else panic("the painted piece has been kept")
  tab.store_file(key, kept.body[..each(0, 10, 9000)])
  reload_later(tab)
  expect notices(tab) == ["The piece that was on the easel can't be read."]
  expect is_chosen(tab, "Eye") and tab.is_visible("288 pegs")
}

test "a touch of a brush that changes no cell leaves the painted piece kept, and a real one doesn't" {
  set_time_limit(10m)
  tab = open_with_all_pegs()
  tab.click("Blank")
  drag_through(tab, [vec2(200, 200), vec2(300, 220)])
  finish(tab)
  painted = download_piece(tab)
  wind_cat(tab)
  drag_through(tab, [vec2(10, 10)])
  expect is_chosen(tab, "Cat")
  for control in ["Blank", "Relax"] { tab.click(control) }
  drag_through(tab, [vec2(256, 256)])
  expect is_chosen(tab, "Blank")
  reload_later(tab)
  expect download_piece(tab) == painted

  wind_cat(tab)
  drag_through(tab, [vec2(256, 256)])
  tab.click("Pause")
  wait(2s)
  cat = fetch_pattern(tab)
  reload_later(tab)
  expect fetch_pattern(tab) == cat and cat.sequence.size > 4000 and not is_chosen(tab, "Cat")
}

test "closing and opening the guide in an old tab leaves another tab's move and place" {
  set_time_limit(10m)
  first = finished_cat()
  keep_as(first, "Cat")
  first.click("Make it by hand")
  first.type("Chord", "40")
  wait(2s)
  second = open_with_all_pegs()
  wait(100ms)
  second.type("Chord", "900")
  for control in ["Studio", "Move"] { second.click(control) }
  drag_through(second, [vec2(505.5, 217.5), vec2(450.5, 230.5)])
  wait(2s)

  first.click("Studio")
  if each(false, true) { drag_through(first, [vec2(10, 10)]) }
  first.click("Make it by hand")
  reload_later(first)
  expect step_shown(first)[1] == "Chord 900 of 4,037"
  expect download_pattern(first).pegs[66] == Peg { x: 450, y: 230 }
  expect peek_at_shelf(first) == ["Cat: Chord 900 of 4,037"]
  first.click("Studio")
  expect figures(first)[1] == "1,152 m"
}

test "a thread that goes on when an old tab's guide closes replaces nothing, until it's asked to" {
  set_time_limit(5m)
  first = open_with_all_pegs()
  paint_a_stroke(first)
  wait(2s)
  first.click("Make it by hand")
  wait(2s)
  second = open_with_all_pegs()
  wait(100ms)
  for control in ["Studio", "Peacock"] { second.click(control) }
  wait(2s)
  first.click("Studio")
  reload_later(second)
  expect is_chosen(second, "Peacock") and chord_count(first) > chord_count(second)

  if each(true, false) { first.click("Pause") }
  first.click(if first.is_visible("Wind") { "Wind" } else { "Slow" })
  wait(2s)
  first.click("Pause")
  reload_later(second)
  expect is_chosen(second, "Soot") and chord_count(first) == chord_count(second)
}

test "with one tab, a reload finds the guide open or closed, as it was left" {
  set_time_limit(10m)
  tab = finished_cat()
  tab.click("Make it by hand")
  tab.type("Chord", "40")
  reload_later(tab)
  expect step_shown(tab) == ["210 → 66", "Chord 40 of 4,037"]
  tab.click("Studio")
  reload_later(tab)
  expect step_shown(tab).is_empty() and chord_count(tab) == 4037
  tab.click("Make it by hand")
  reload_later(tab)
  expect step_shown(tab) == ["210 → 66", "Chord 40 of 4,037"]
}

test "a piece that was kept with nothing beside it comes back with the guide as it says" {
  set_time_limit(2m)
  tab = open_with_few_pegs()
  wait(3s)
  file = download_piece(tab)
  is_open = each(true, false)
  tab.store_file(
    key,
    vault.labeled("\{\"is_guide_open\":{is_open},\"keeping\":\"from_file\"}", file),
  )
  reload_later(tab)
  expect tab.is_visible("Template") == is_open and download_piece(tab) == file
}

// Does something that leaves a paused piece just as it was.
fn potter(tab: BrowserTab, roll: Int) {
  match roll {
    0 => _ = peek_at_guide(tab)
    1 => drag_through(tab, [vec2(10, 10)])
    2 => tab.click(css(".dyes [aria-pressed=true]"))
    3 => tab.scroll_by(css("canvas"), 0.0, 200.0)
    else => if chord_count(tab) == 0 { tab.click(["Unwind", "Circle"][roll % 2]) }
  }
}

// Changes the piece or opens one, and leaves it paused.
fn work_on(tab: BrowserTab, roll: Int) {
  match roll {
    0 => tab.click(if is_chosen(tab, "Indigo") { "Madder" } else { "Indigo" })
    1 => drop_file(tab, download_piece(tab))
    2 if chord_count(tab) > 0 => tab.click("Unwind")
    3 if chord_count(tab) > 0 => {
      tab.click("Make it by hand")
      tab.click(if tab.is_disabled("Next chord") { "Previous chord" } else { "Next chord" })
      tab.click("Studio")
    }
    else => wind_a_little(tab)
  }

  dismiss_any_offer(tab)
}

fn kept_piece(tab: BrowserTab) -> Text {
  wait(2s)
  kept = tab.stored_file(key) else panic("a piece has been kept")
  vault.Reading.found(kept.body).label_and_rest().1
}

test "whatever two tabs do by turns, the browser keeps the piece that was last changed or opened" {
  set_time_limit(10m)
  var dice = random.new(each(1, 2))
  first = open_with_few_pegs()
  for control in ["Pause", "Unwind"] { first.click(control) }
  paint_a_stroke(first)
  var expected = download_piece(first)
  expect kept_piece(first) == expected
  tabs = [first, open_with_all_pegs()]
  wait(100ms)
  for _ in 0..8 {
    worker = dice.below(2)
    work_on(tabs[worker], dice.below(5))
    expected = download_piece(tabs[worker])
    expect kept_piece(first) == expected
    for _ in 0..4 { potter(tabs[1 - worker], dice.below(6)) }
    expect kept_piece(first) == expected
  }
}

test "a Keep in an old tab wins" {
  set_time_limit(10m)
  first = finished_cat()
  take_place(first, 40)
  wait(2s)
  second = open_with_all_pegs()
  wait(100ms)
  second.click("Peacock")
  take_place(second, 900)
  wait(2s)
  keep_as(first, "Old")
  reload_later(second)
  expect is_chosen(second, "Soot") and peek_at_guide(second)[1] == "Chord 40 of 4,037"
}

test "a top-up in an old tab wins, with the chords that it pays for" {
  set_time_limit(10m)
  first = cat_on_a_short_spool()
  take_place(first, 40)
  wait(2s)
  second = open_with_all_pegs()
  wait(100ms)
  second.click("Peacock")
  wait(2s)
  first.click("Add 250 m")

  // Pressing a pace, as `finish` does, would win by itself.
  expect becomes_true(60s, () => not status(first).starts_with("Choosing"))
  reload_later(second)
  expect is_chosen(second, "Soot") and chord_count(second) == 723
}

test "choosing the step that an old tab is at moves the shelf's place, and replaces no piece" {
  set_time_limit(10m)
  first = finished_cat()
  keep_as(first, "Cat")
  first.click("Make it by hand")
  first.type("Chord", "40")
  wait(2s)
  second = open_with_all_pegs()
  wait(100ms)
  second.type("Chord", "900")
  wait(2s)
  first.click(css("#sequence [aria-pressed=true]", text: "66"))
  reload_later(first)
  expect step_shown(first)[1] == "Chord 900 of 4,037"
  expect peek_at_shelf(first) == ["Cat: Chord 40 of 4,037"]
}

// The next two tests store what an earlier version left in a browser, less the shelf's thumbnail.
// Its pieces are too large to write out, so each is made again, and has to have the same checksum.
fn file_with_checksum(tab: BrowserTab, checksum: Int) -> Text {
  file = download_piece(tab)
  expect file.lines()[0] == "One Thread, Many Pegs piece 1 {checksum}"
  file
}

fn open_browser_holding(files: [(Str, Text)]) -> BrowserTab {
  tab = open_with_all_pegs(browser: "earlier")
  for (name, contents) in files { tab.store_file(name, contents) }
  reload_later(tab)
  tab
}

test "a piece that an earlier version kept after an undone move is still the artist's own" {
  set_time_limit(10m)
  maker = finished_cat()
  file = file_with_checksum(maker, 3493548564)
  maker.close()
  tab = open_browser_holding([
    ("easel", `{"is_guide_open":false,"keeping":"adjusted"}` + "\n{file}"),
    ("guide", "closed"),
  ])
  expect is_chosen(tab, "Cat") and chord_count(tab) == 4037
  expect fetch_pattern(tab).pegs[66] == Peg { x: 505, y: 217 }
  tab.click("Unwind")
  expect notices(tab) == ["Your piece of 4,037 chords was replaced."]
  tab.click("Dismiss")
  finish(tab)
  tab.click("Unwind")
  expect notices(tab).is_empty()
}

test "a piece that an earlier version kept in the guide is still linked to the shelf" {
  set_time_limit(10m)
  maker = finished_cat()
  as_kept = file_with_checksum(maker, 3493548564)
  take_place(maker, 40)
  file = file_with_checksum(maker, 1146745416)
  maker.close()
  setting = `{"is_guide_open":true,"keeping":{"on_shelf":{"id":"610f3b81","chords":4037}}}`
  card = `{"name":"Cat","order":1803891613500,"chords":4037,"thumbnail":""}`
  tab = open_browser_holding([
    ("easel", "{setting}\n{file}"),
    ("guide", "open"),
    ("shelf/piece/610f3b81", "{card}\n{as_kept}"),
    ("shelf/place/610f3b81", "40"),
  ])
  expect step_shown(tab)[0] == "210 → 66"
  tab.click("Next chord")
  expect step_shown(tab)[0] == "66 → 209" and peek_at_shelf(tab) == ["Cat: Chord 41 of 4,037"]
}
