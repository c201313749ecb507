import json
import random
import test_tabs { BrowserTab, css, wait }
import ./frame { center_of, has_room }
import ./helpers/controls { finish, wind_cat }
import ./helpers/guiding { download_pattern, step_shown }
import ./helpers/keeping { altered, download_piece, drop_file }
import ./helpers/looking { is_inside }
import ./helpers/opening { open_studio }
import ./helpers/pointing { on_canvas }
import ./rules/board { Peg, distance }

with test_tabs

test "the board numbers every peg if there are 48 at most, and otherwise every tenth" {
  set_time_limit(5m)
  tab = open_studio()
  tab.click("Cat")
  cases: List<(Int, Int, List<Int>)> = [
    (48, 20, List.filled_by(48, k => k + 1)),
    (60, 24, [1, 10, 20, 24, 30, 40, 50, 60]),
  ]
  for (count, second_peg, numbered) in cases {
    tab.type("Number of pegs", "{count}")
    finish(tab)
    tab.click("Make it by hand")
    tab.type("Chord", "1")
    expect step_shown(tab)[0] == "1 → {second_peg}"
    expect tab.texts(css(".peg-number")) == numbered.map(number => "{number}")
    expect tab.texts(css(".peg-number.current")) == ["1", "{second_peg}"]
    tab.click("Studio")
  }
}

test "each number on the board is nearest to its own peg" {
  set_time_limit(5m)
  tab = open_studio()
  tab.click("Pause")
  tab.click(each("Square", "Heart"))
  tab.click("Make it by hand")
  wait(200ms)
  dots = download_pattern(tab).pegs.values().map(peg => on_canvas(tab, center_of(peg)))
  for number in 10..=dots.size by 10 {
    label = tab.bounding_box(css(".peg-number", text: "{number}"))
    (x, y) = (label.x + label.width / 2.0, label.y + label.height / 2.0)
    distances = dots.map(dot => (dot.0 - x).hypot(dot.1 - y))
    expect distances.count(distance => distance <= distances[number - 1]) == 1
  }
}

fn expect_numbers_in_view(tab: BrowserTab) {
  wall = tab.bounding_box(css("canvas"))
  expect tab.bounding_boxes(css(".peg-number")).filter(box => not is_inside(box, wall)) == []
}

test "no number on the board is cut off in a narrow window" {
  set_time_limit(10m)
  tab = open_studio()
  wind_cat(tab)
  tab.click("Make it by hand")
  tab.type("Chord", "45")
  for (width, height) in [(360, 800), (412, 915), (768, 1024)] {
    tab.resize(width, height)
    wait(200ms)
    expect step_shown(tab)[0] == "71 → 217"
      and tab.texts(css(".peg-number.current")) == ["71", "217"]
    expect_numbers_in_view(tab)
  }
}

// Pegs all along the board's edges, some with another peg just inside them.
fn pegs_at_the_edges(edit dice: random.Rng) -> List<Peg> {
  var pegs = List<Peg>()
  while pegs.size < 400 {
    (along, inward) = (dice.below(512), [0, 0, 4, 12][dice.below(4)])
    across = if dice.below(2) == 0 { inward } else { 511 - inward }
    peg = if dice.below(3) == 0 { Peg { x: along, y: across } } else { Peg { x: across, y: along } }
    if has_room(pegs, peg) { pegs.push(peg) }
  }

  pegs
}

test "wherever the pegs stand, each number on the board is in the window and nearest to its peg" {
  set_time_limit(10m)
  var dice = random.new(1), route: List<Int> = [0]
  pegs = pegs_at_the_edges(edit dice)
  for k in 100..400 {
    if route.size < 30 and distance(pegs[route[route.size - 1]], pegs[k]) >= 20 { route.push(k) }
  }

  tab = open_studio()
  fields: List<(Str, Str)> = [
    ("pegs", json.encode(pegs.map(peg => (peg.x, peg.y)))),
    ("sequence", json.encode(route.map(k => k + 1))),
  ]
  drop_file(tab, altered(download_piece(tab), fields))
  tab.click("Make it by hand")
  windows = [(360, 800, 1.0), (320, 700, 3.0), (768, 1024, 2.0), (667, 320, 1.0), (1280, 800, 1.0)]
  for (width, height, pixel_ratio) in windows {
    tab.resize(width, height, pixel_ratio: pixel_ratio)
    wait(200ms)
    dots = pegs.map(peg => on_canvas(tab, center_of(peg)))
    for chord in 1..route.size by 2 {
      tab.type("Chord", "{chord}")
      expect_numbers_in_view(tab)
      (numbers, boxes) = (tab.texts(css(".peg-number")), tab.bounding_boxes(css(".peg-number")))
      expect numbers.size >= 40 and tab.count(css(".peg-number.current")) == 2
      for k, box in boxes {
        (x, y) = (box.x + box.width / 2.0, box.y + box.height / 2.0)
        distances = dots.map(dot => (dot.0 - x).hypot(dot.1 - y))
        own = distances[(numbers[k].to_int() else panic("it's a number")) - 1]
        expect distances.count(other => other <= own) == 1
      }
    }
  }
}
