import shading { vec2 }

test "a peg can go on the frame or inside it, but not on the wall or on another peg" {
  frame = Frame(:circle)
  var pegs = frame.pegs(4)
  for place in [vec2(10, 10), vec2(257, 5), vec2(200, 300), vec2(76, 76), vec2(201, 301)] {
    set(edit pegs, frame, place)
  }

  expect pegs == frame.pegs(4) + [Peg { x: 200, y: 300 }, Peg { x: 76, y: 76 }]
}

test "only a peg that's touched is pulled, and the last two stay" {
  all = Frame(:circle).pegs(4)
  var pegs = copy all
  pull(edit pegs, vec2(256, 20))
  expect pegs == all
  for peg in all { pull(edit pegs, center_of(peg) + vec2(2, -2)) }
  expect pegs == all[2..]
}

test "there's a limit to the pegs" {
  frame = Frame(:square)
  var pegs = frame.pegs(300)
  for k in 0..200 {
    set(edit pegs, frame, vec2(F32(k % 20), F32(k / 20)) * 10 + 100)
  }

  expect pegs.size == most_pegs
}
