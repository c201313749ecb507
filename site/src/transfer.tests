import json
import shading { vec2 }
import test_tabs { wait }
import ./helpers/controls { chord_count, figures, finish, is_chosen, notices, status }
import ./helpers/guiding { fetch_pattern, peek_at_guide, step_shown }
import ./helpers/keeping { altered, choose_file, download_piece, drop_file, keep_as, peek_at_shelf }
import ./helpers/opening { cat_on_a_short_spool, open_with_all_pegs, open_with_few_pegs }
import ./helpers/pointing { drag_through }

with test_tabs

test "a downloaded piece opens in another browser, with its dye, top-up and place" {
  set_time_limit(10m)
  tab = cat_on_a_short_spool()
  tab.click("Add 250 m")
  finish(tab)
  expect chord_count(tab) == 723
  tab.click("Peacock")
  tab.click("Make it by hand")
  tab.type("Chord", "400")
  expect step_shown(tab)[0] == "9 → 187"
  file = download_piece(tab)
  tab.close()

  phone = open_with_all_pegs(browser: "phone")
  drop_file(phone, file)
  expect is_chosen(phone, "Peacock") and chord_count(phone) == 723
  expect status(phone) == "The spool can't pay for the next chord."
  expect peek_at_guide(phone) == ["9 → 187", "Chord 400 of 723"]
  expect download_piece(phone) == file
  phone.click("Add 250 m")
  expect status(phone) == "Choosing the best crossing from each peg."
  finish(phone)
  expect chord_count(phone) == 1362 and fetch_pattern(phone).sequence[1361..] == [111, 25]
  phone.click("Unwind")
  finish(phone)
  expect chord_count(phone) == 202
}

test "an opened piece closes the guide, is paused, and is the artist's own until it's unwound" {
  set_time_limit(2m)
  tab = open_with_few_pegs()
  wait(3s)
  (wound, file) = (chord_count(tab), download_piece(tab))
  tab.click("Show me another")
  tab.click("Make it by hand")
  choose_file(tab, file)
  wait(2s)
  expect chord_count(tab) == wound and status(tab).starts_with("Paused at peg")
  expect notices(tab).is_empty()
  tab.click("Unwind")
  expect notices(tab) == ["Your piece of {wound} chords was replaced."]
  tab.click("Dismiss")
  finish(tab)
  expect status(tab).ends_with("Paint, and it may go on.")
  tab.click("Unwind")
  expect notices(tab).is_empty()
}

test "a file that's damaged or breaks a rule is refused with a message, and nothing changes" {
  set_time_limit(10m)
  tab = open_with_all_pegs()
  tab.click("Cat")
  drag_through(tab, [vec2(120, 150), vec2(380, 400)])
  wait(3s)
  tab.click("Pause")
  keep_as(tab, "Painted")
  listed = peek_at_shelf(tab)
  _ = fetch_pattern(tab)
  (sequence, file, before) = (tab.downloads()[0].text(), download_piece(tab), figures(tab))
  pegs = ("pegs", "[[100, 100], [400, 100], [400, 110]]")
  one_chord = [pegs, ("sequence", "[1, 2]")]
  too_many = json.encode(List.filled_by(401, k => (k, k)))
  refused: List<(Text, Str)> = [
    ("", "isn't a piece"),
    (sequence, "isn't a piece"),
    (file[..file.size / 2], "is damaged"),
    (
      altered(file, [("pegs", "[[9, 9], [9, 512]]"), ("sequence", "[1]")]),
      "has a peg off the board",
    ),
    (altered(file, [("pegs", too_many), ("sequence", "[1]")]), "has under 2 or over 400 pegs"),
    (altered(file, [("sequence", "[1, 289]")]), "visits a peg that isn't there"),
    (altered(file, [("sequence", "[1, 100, 1]")]), "has a chord that's wound twice"),
    (altered(file, [pegs, ("sequence", "[2, 3]")]), "has a chord under 20 mm long"),
    (altered(file, one_chord + [("supplied", "299")]), "has more thread wound than supplied"),
    (altered(file, one_chord + [("place", "2")]), "has a place that isn't one of its chords"),
  ]

  for (contents, reason) in refused {
    choose_file(tab, contents)
    expect notices(tab) == ["That file {reason}."]
    tab.click("Dismiss")
    drop_file(tab, contents)
    dropped = if reason == "isn't a piece" {
      "couldn't be read as a picture or a piece"
    } else {
      reason
    }

    expect notices(tab) == ["That file {dropped}."]
    tab.click("Dismiss")
    expect figures(tab) == before
  }

  expect download_piece(tab) == file and peek_at_shelf(tab) == listed

  // With each of those at its limit, the file opens.
  drop_file(tab, altered(file, one_chord + [("supplied", "300"), ("place", "1")]))
  expect peek_at_guide(tab) == ["1 → 2", "Chord 1 of 1"]
  tab.click("Undo")
  expect download_piece(tab) == file
}
