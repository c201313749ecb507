import ./frame { Frame }
import ./helpers/reading { read_pattern }
import ./helpers/samples { full_size_loom }
import ./pegging { most_pegs }
import ./pictures/picture { Picture }
import ./rules/cloth { Cloth }
import ./rules/track { Track }

expect rows([0]) == [[1]]
expect rows([4, 0, 9, 1, 8, 2, 7, 3]) == [[5, 1, 10, 2, 9, 3, 8, 4]]
expect rows([4, 0, 9, 1, 8, 2, 7, 3, 6]) == [[5, 1, 10, 2, 9, 3, 8, 4], [7]]

test "following the written pattern darkens a fresh cloth exactly as the loom did" {
  drawing = Picture.cat.drawing()
  var loom = Loom(Frame(:heart).pegs(50), 7, drawing, 320, each(0, 3000, 40_000))
  while loom.wind() is none {}
  visits = read_pattern(instructions(loom)).visits()
  var cloth = Cloth(drawing)
  for k in 1..visits.size { cloth.lay(Track(visits[k - 1], visits[k], 320)) }
  expect visits == loom.route.map(peg => loom.pegs[peg])
  expect cloth == loom.cloth
}

test "the pattern of a full-size piece has every peg, and every chord" {
  set_time_limit(120s)
  var loom = full_size_loom()
  while loom.wind() is none {}
  expect loom.chord_count() > 6500
  reading = read_pattern(instructions(loom))
  expect reading.pegs.values() == loom.pegs
  expect reading.visits() == loom.route.map(peg => loom.pegs[peg])
}

test "the instructions are laid out in columns" {
  pegs = [Peg { x: 5, y: 100 }, Peg { x: 511, y: 0 }]
  loom = Loom(pegs, 1, Picture.eye.drawing(), 170, 0)
  expect instructions(loom).lines()[5..] == [
    "PEGS (number, mm from the left, mm from the top)",
    "    1    5  100",
    "    2  511    0",
    "",
    "SEQUENCE (tie on at the first peg, and read along each row)",
    "    2",
  ]
}

test "the instructions say what to buy" {
  var loom = Loom(Frame(:circle).pegs(4), 0, Picture.eye.drawing(), 170, 1400)
  while loom.wind() is none {}
  expect instructions(loom)
    .contains("512 mm square, 4 pegs, and 2 m of thread\nthat's 0.17 mm thick")
}

test "the template has each peg at its spot, with its number" {
  svg = template([Peg { x: 255, y: 10 }, Peg { x: 400, y: 255 }])
  expect svg.contains(`width="544mm" height="544mm" viewBox="-16 -16 544 544"`)
  expect svg.contains(`<circle cx="400" cy="255" r="0.6"/><text x="405.0" y="255.8">2</text>`)
}

test "the template leaves out none of the most pegs that there can be" {
  pegs = List.filled_by(most_pegs, k => Peg { x: k, y: 511 - k })
  marks = template(pegs).lines().filter(line => line.starts_with("<circle"))
  expect marks.size == pegs.size
  for k, mark in marks {
    expect mark.starts_with("<circle cx=\"{k}\" cy=\"{511 - k}\"")
    expect mark.ends_with(">{k + 1}</text>")
  }
}
