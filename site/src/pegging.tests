import shading { vec2 }
import ./rules/board { cell_count }
import ./rules/cell { Cell }

test "a peg can go on the frame or inside it, but not on the wall or on another peg" {
  frame = Frame(:circle)
  var pegs = frame.pegs(4)
  for spot in [vec2(10, 10), vec2(257, 5), vec2(200, 300), vec2(76, 76), vec2(201, 301)] {
    set(edit pegs, frame, spot)
  }

  expect pegs == frame.pegs(4) + [Peg { x: 200, y: 300 }, Peg { x: 76, y: 76 }]
}

test "only a peg that's touched is pulled, and the last two stay" {
  all = Frame(:circle).pegs(4)
  var pegs = copy all
  pull(edit pegs, vec2(256, 20))
  expect pegs == all
  for peg in all { pull(edit pegs, center_of(peg) + vec2(2, -2)) }
  expect pegs == all[2..]
}

test "there's a limit to the pegs" {
  frame = Frame(:square)
  var pegs = frame.pegs(300)
  for k in 0..200 {
    set(edit pegs, frame, vec2(F32(k % 20), F32(k / 20)) * 10 + 100)
  }

  expect pegs.size == most_pegs
}

// The thread goes from the first peg to the second and the third, which takes 200 and 150 mm.
fn wound_on(more: [Peg], supplied: Size = 1000) -> Loom {
  pegs = [Peg { x: 100, y: 200 }, Peg { x: 300, y: 200 }, Peg { x: 300, y: 350 }] + more
  Loom.rewound(pegs, [0, 1, 2], List.filled(cell_count, Cell {}), 200, supplied)
}

fn landing(loom: Loom, peg: Int, spot: Vec2) -> Peg? {
  moved(loom, Frame(:circle), peg, spot).map(next => next.pegs[peg])
}

test "a peg can be moved to just the spots where one could be set" (x: u8, y: u8, is_near: Bool) {
  loom = wound_on([Peg { x: 250, y: 100 }, Peg { x: 20, y: 256 }, Peg { x: 256, y: 100 }])
  offset = vec2(F32(x), F32(y))
  spot = if is_near { vec2(245, 93) + offset / 16 } else { offset * 2.2 - 20 }
  var others = copy loom.pegs
  _ = others.remove(4)
  set(edit others, Frame(:circle), spot)
  landed = (landing(loom, 4, spot) else loom.pegs[4]) catch _ { none }
  expect landed == others.get(5)
}

test "a moved peg has to be on the frame and clear of the others, but not of its own old spot" {
  loom = wound_on([Peg { x: 100, y: 210 }])
  expect landing(loom, 0, vec2(30, 30)) fails :off_frame
  expect landing(loom, 0, vec2(100.5, 207.5)) fails :crowded
  expect landing(loom, 3, vec2(100.5, 203.5)) fails :crowded
  expect landing(loom, 0, vec2(100.9, 206.9)) == Peg { x: 100, y: 206 }
  expect landing(loom, 0, vec2(101, 200)) == Peg { x: 101, y: 200 }
}

test "letting a peg go at its own spot is neither a move nor a mistake" {
  loom = wound_on([Peg { x: 30, y: 30 }, Peg { x: 100, y: 200 }, Peg { x: 511, y: 256 }])
  for k, peg in loom.pegs { expect landing(loom, k, center_of(peg) + 0.4) is none }

  // A peg that's set on the wood past the board's edge stands at that edge.
  expect landing(loom, 5, vec2(514, 256.5)) is none
  expect landing(loom, 5, vec2(600, 256.5)) fails :off_frame
}

test "a move can't leave a chord too short, whichever end is moved, or overdraw the spool" {
  loom = wound_on([], supplied: 360)
  expect landing(loom, 0, vec2(281, 200)) fails :too_short
  expect landing(loom, 2, vec2(300, 219)) fails :too_short
  expect landing(loom, 0, vec2(280, 200)) == Peg { x: 280, y: 200 }
  expect landing(loom, 0, vec2(89, 200)) fails :overdrawn
  expect moved(loom, Frame(:circle), 0, vec2(90, 200))?.spool == 0
  expect moved(loom, Frame(:circle), 0, vec2(150, 200))?.spool == 60

  // No chord joins these two.
  expect landing(wound_on([]), 0, vec2(290, 350)) == Peg { x: 290, y: 350 }
}

test "a peg can be moved when there's no room for one more" {
  loom = wound_on(List.filled_by(most_pegs - 3, k => Peg { x: k, y: 0 }))
  expect landing(loom, 399, vec2(256, 256)) == Peg { x: 256, y: 256 }
}
