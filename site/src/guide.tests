import random
import shading { vec2 }
import test_tabs { BrowserTab, becomes_true, css, role, wait }
import ./helpers/controls { chord_count, finish, is_chosen, status }
import ./helpers/guiding { download_pattern, peek_at_guide, step_shown, take_place }
import ./helpers/opening { cat_on_a_short_spool, open_with_all_pegs, open_with_few_pegs }
import ./helpers/pointing { drag_through }
import ./helpers/samples { banded_photo }

with test_tabs

// The thread is far from finished, and hasn't been paused.
fn open_while_winding() -> BrowserTab {
  tab = open_with_few_pegs()
  wait(3s)
  expect status(tab) == "Choosing the best crossing from each peg."
  tab
}

fn is_in_guide(tab: BrowserTab) -> Bool { tab.count(css("#sequence")) == 1 }

test "the thread waits while the guide is open, and goes on afterward" {
  set_time_limit(2m)
  tab = open_while_winding()
  wound = chord_count(tab)
  tab.click("Make it by hand")
  wait(5s)
  expect tab.texts(css(".step small")) == ["Chord {wound} of {wound}"]
  tab.click("Studio")
  wait(2s)
  expect chord_count(tab) > wound
}

test "wherever the length of thread is given, it says that the turns around the pegs take more" {
  set_time_limit(2m)
  tab = open_while_winding()
  tab.click("Make it by hand")
  _ = download_pattern(tab)
  for text in [tab.downloads()[0].text(), tab.screen()] {
    expect text.contains(" m of thread")
      and text.contains("Allow more for the turns around the pegs.")
  }
}

test "in the guide, the pointer changes nothing, whichever tool was in the hand" {
  set_time_limit(2m)
  tab = open_while_winding()
  tab.click("Pause")
  tab.click(each("Paint", "Pegs", "Tie on"))
  tab.click("Make it by hand")
  before = download_pattern(tab)
  drag_through(tab, [vec2(200, 300), vec2(300, 300)])
  expect download_pattern(tab) == before

  // A brush would have made the picture the artist's own.
  tab.click("Studio")
  expect is_chosen(tab, "Eye")
}

test "the tour doesn't take down a finished piece that's being copied" {
  set_time_limit(2m)
  tab = open_with_few_pegs()
  tab.click("Show me another")
  tab.click("Fast")
  expect becomes_true(5s, () => status(tab).ends_with("Another picture follows, unless you paint."))
  tab.click("Make it by hand")
  before = download_pattern(tab)
  wait(20s)
  expect download_pattern(tab) == before
}

test "a photo that's dropped on the guide closes it, and is wound" {
  set_time_limit(2m)
  tab = open_while_winding()
  tab.click("Make it by hand")
  expect is_in_guide(tab)
  tab.add_file("band.bmp", "image/bmp", banded_photo())
  tab.drop_files(css("canvas"), ["band.bmp"])
  expect becomes_true(5s, () => not is_in_guide(tab))
  expect not is_chosen(tab, "Eye")
  expect status(tab) != "Paused at peg 1."
}

test "a file that isn't a picture leaves the guide as it was" {
  set_time_limit(2m)
  tab = open_while_winding()
  tab.click("Make it by hand")
  before = download_pattern(tab)
  tab.add_file("notes.png", "image/png", "not a picture")
  tab.drop_files(css("canvas"), ["notes.png"])
  expect becomes_true(5s, () => tab.is_visible("That file couldn't be read as a picture."))
  expect download_pattern(tab) == before
}

test "bringing back a replaced drawing closes the guide too" {
  set_time_limit(2m)
  tab = open_while_winding()
  tab.click(css("canvas"))
  tab.click("Cat")
  wait(2s)
  tab.click("Make it by hand")
  tab.click("Undo")
  expect not is_in_guide(tab)
  expect not is_chosen(tab, "Cat")
  wait(2s)
  expect chord_count(tab) > 0
}

test "a long look at the studio loses neither the first picture nor the place in it" {
  set_time_limit(10m)
  tab = open_with_all_pegs()
  finish(tab)
  expect chord_count(tab) == 2546 and status(tab).contains("Another picture follows")
  take_place(tab, 40)
  wait(30s)
  expect chord_count(tab) == 2546 and not status(tab).contains("Another picture follows")
  expect peek_at_guide(tab) == ["130 → 260", "Chord 40 of 2,546"]
}

fn top_up(tab: BrowserTab) -> Text {
  before = chord_count(tab)
  tab.click("Add 250 m")
  finish(tab)
  expect chord_count(tab) > before
  chord_count(tab).with_commas()
}

test "the guide gives the tool back, and follows the last chord until a step is chosen" {
  set_time_limit(10m)
  tab = cat_on_a_short_spool()
  tab.click("Erase")
  _ = peek_at_guide(tab)
  expect is_chosen(tab, "Erase")
  longer = top_up(tab)
  expect peek_at_guide(tab)[1] == "Chord {longer} of {longer}"
  take_place(tab, 40)
  longest = top_up(tab)
  expect peek_at_guide(tab)[1] == "Chord 40 of {longest}"
}

// None of this takes the thread off.
fn potter_about(tab: BrowserTab, roll: Int) {
  tab.click(["Paint", "Erase", "Stress", "Relax", "Look"][roll % 5])
  drag_through(tab, [vec2(150 + F32(roll), 100), vec2(350 - F32(roll), 400)])
  tab.click(["Slow", "Steady", "Fast", "Madder"][roll % 4])
  if tab.is_visible("Add 250 m") { tab.click("Add 250 m") }
  wait(1s)
}

// Returns the chord that was chosen.
fn choose_a_step(tab: BrowserTab, from: Int, count: Int, roll: Int) -> Int {
  match roll % 4 {
    0 if from < count => {
      tab.click("Next chord")
      from + 1
    }
    1 if from > 0 => {
      tab.click("Previous chord")
      from - 1
    }
    2 => {
      tab.click(css(".numbers:has([aria-pressed=true]) button:first-of-type"))
      from / 8 * 8
    }
    else => {
      chord = (from + 1 + roll % count) % (count + 1)
      tab.type("Chord", "{chord}")
      chord
    }
  }
}

test "the place moves only when a step is chosen, and goes only with the thread" {
  set_time_limit(10m)
  var dice = random.new(each(1, 2)), place: Int? = none
  tab = open_with_few_pegs()
  tab.type("Spool", "100 m")
  for _ in 0..20 {
    if dice.below(4) == 0 {
      tab.click(["Unwind", "Cat", "Heart", "Show me another"][dice.below(4)])
      place = none
    }

    potter_about(tab, dice.below(200))
    (tool, count) = (Tool.all[dice.below(Tool.all.size)].label, chord_count(tab))
    tab.click(role(:button, tool))
    tab.click("Make it by hand")
    expect step_shown(tab)[1] == "Chord {place else count} of {count}"
    if dice.below(2) == 0 {
      place = choose_a_step(tab, place else count, count, dice.below(200))
    }

    tab.click("Studio")
    expect tab.texts(css(".tools [aria-pressed=true]")) == [tool]
  }
}

test "opening the guide ends the tour, and 'Show me another' starts it again" {
  set_time_limit(2m)
  tab = open_with_few_pegs()
  for _ in 0..2 {
    tab.click("Show me another")
    finish(tab)
    expect status(tab).ends_with("Another picture follows, unless you paint.")
    _ = peek_at_guide(tab)
    expect status(tab).ends_with("Paint, and it may go on.")
  }
}
