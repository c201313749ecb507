import ./frame { Frame }
import ./pictures/picture { Picture }
import ./reading { read_pattern }
import ./rules/cloth { Cloth }
import ./rules/track { Track }

expect rows([0]) == [[1]]
expect rows([4, 0, 9, 1, 8, 2, 7, 3]) == [[5, 1, 10, 2, 9, 3, 8, 4]]
expect rows([4, 0, 9, 1, 8, 2, 7, 3, 6]) == [[5, 1, 10, 2, 9, 3, 8, 4], [7]]

test "following the written pattern darkens a fresh cloth exactly as the loom did" {
  drawing = Picture.cat.drawing()
  var loom = Loom(Frame(:heart).pegs(50), 7, drawing, 320, each(0, 3000, 40_000))
  while loom.wind() is none {}
  visits = read_pattern(instructions(loom)).visits()
  var cloth = Cloth(drawing)
  for k in 1..visits.size { cloth.lay(Track(visits[k - 1], visits[k], 320)) }
  expect visits == loom.route.map(peg => loom.pegs[peg])
  expect cloth == loom.cloth
}

test "the instructions say what to buy" {
  var loom = Loom(Frame(:circle).pegs(4), 0, Picture.eye.drawing(), 170, 1400)
  while loom.wind() is none {}
  expect instructions(loom)
    .contains("512 mm square, 4 pegs, and 2 m of thread\nthat's 0.17 mm thick")
}

test "the template has each peg at its place, with its number" {
  svg = template([Peg { x: 255, y: 10 }, Peg { x: 400, y: 255 }])
  expect svg.contains(`width="544mm" height="544mm" viewBox="-16 -16 544 544"`)
  expect svg.contains(`<circle cx="400" cy="255" r="0.6"/><text x="405.0" y="255.8">2</text>`)
}
