import ./board { columns }
import ./cell { bare }

// The corners of a square, clockwise from the top left.
const corners: List<Peg> = [
  Peg { x: 100, y: 100 },
  Peg { x: 400, y: 100 },
  Peg { x: 400, y: 400 },
  Peg { x: 100, y: 400 },
]

fn drawing_where(is_dark: fn(Int, Int) -> Bool) -> List<Cell> {
  List.filled_by(cell_count, at => Cell {
    wanted: if is_dark(at % columns * 2, at / columns * 2) { 0 } else { bare },
  })
}

fn wind_to_halt(edit loom: Loom) -> Halt {
  loop {
    if loom.wind() is some(halt) { return halt }
  }
}

test "the thread follows what's drawn, and stops where the drawing does" {
  var loom = Loom(corners, 0, drawing_where((x, y) => x == y or y == 400), 200, 10_000)
  expect wind_to_halt(edit loom) == :nothing_helps
  expect loom.route == [0, 2, 3]
  expect loom.spool == 10_000 - 425 - 300
}

test "on a blank cloth, no move helps" {
  var loom = Loom(corners, 1, drawing_where((_, _) => false), 200, 10_000)
  expect wind_to_halt(edit loom) == :nothing_helps
  expect loom.route == [1]
}

test "a tie goes to the first peg" {
  var loom = Loom(corners, 0, drawing_where((x, y) => x == 100 or y == 100), 200, 10_000)
  expect loom.scores()[1] == loom.scores()[3]
  expect wind_to_halt(edit loom) == :nothing_helps
  expect loom.route == [0, 1]
}

test "the spool pays to its last millimeter, and doesn't settle for a cheaper chord" {
  var loom = Loom(corners, 0, drawing_where((_, _) => true), 200, 424)
  expect wind_to_halt(edit loom) == :spool_short
  expect loom.route == [0]
  loom.add_thread(1)
  expect wind_to_halt(edit loom) == :spool_short
  expect (loom.route, loom.spool) == ([0, 2], 0)
}

test "a chord can't be wound twice, or to a peg that's too close" {
  pegs = [Peg { x: 100, y: 100 }, Peg { x: 120, y: 100 }, Peg { x: 120, y: 119 }]
  var loom = Loom(pegs, 1, drawing_where((_, _) => true), 200, 10_000)
  expect wind_to_halt(edit loom) == :nothing_helps
  expect loom.route == [1, 0, 2]
}

test "a lone peg has nowhere to go" {
  var loom = Loom([corners[0]], 0, drawing_where((_, _) => true), 200, 10_000)
  expect wind_to_halt(edit loom) == :nothing_helps
}

test "a spool that's topped up winds what a full one would have" (more: [Peg; 7], first: u8) {
  (pegs, drawing) = (corners + more, drawing_where((x, y) => x + y < 600))
  var full = Loom(pegs, 0, drawing, 300, 5000)
  var topped_up = Loom(pegs, 0, drawing, 300, Int(first) * 10)
  _ = wind_to_halt(edit topped_up)
  topped_up.add_thread(5000 - Int(first) * 10)
  expect wind_to_halt(edit topped_up) == wind_to_halt(edit full)
  expect topped_up.route == full.route
}

test "stressing a detail wins it the next chord" {
  var loom = Loom(corners, 0, drawing_where((x, y) => x == 100 or y == 100), 200, 10_000)
  loom.dab(Dab { brush: :stress, x: 100, y: 250, radius: 10 })
  expect loom.wind() is none
  expect loom.route == [0, 3]
}

test "fresh paint sets a halted thread going again, from where it was" {
  var loom = Loom(corners, 0, drawing_where((x, y) => x == y), 200, 10_000)
  expect wind_to_halt(edit loom) == :nothing_helps
  for y in 200..300 by 5 { loom.dab(Dab { brush: :paint, x: 400, y, radius: 10 }) }
  expect loom.route == [0, 2]
  expect wind_to_halt(edit loom) == :nothing_helps
  expect loom.route == [0, 2, 1]
}

test "a stroke is each of its dabs in turn" {
  dabs = [
    Dab { brush: :paint, x: 100, y: 250, radius: 10 },
    Dab { brush: :erase, x: 105, y: 250, radius: 10 },
    Dab { brush: :stress, x: 300, y: 20, radius: 30 },
  ]

  var stroked = Loom(corners, 0, drawing_where((_, _) => false), 200, 10_000)
  var dabbed = copy stroked
  stroked.stroke(dabs)
  for dab in dabs { dabbed.dab(dab) }
  expect stroked == dabbed
}

test "a route that's wound again gives the same loom, even if it was brushed on the way" (
  more: [Peg; 7],
  first: u8,
) {
  var loom = Loom(corners + more, 2, drawing_where((x, y) => x + y < 600), 300, Int(first) * 20)
  _ = wind_to_halt(edit loom)
  loom.dab(Dab { brush: :erase, x: 200, y: 200, radius: 150 })
  loom.add_thread(700)
  _ = wind_to_halt(edit loom)
  expect Loom.rewound(loom.pegs, loom.route, loom.cloth.cells, 300, loom.supplied) == loom
}

test "a route is wound again only if each chord is legal and paid for" {
  pegs = [Peg { x: 100, y: 100 }, Peg { x: 120, y: 100 }, Peg { x: 120, y: 119 }]
  blank = drawing_where((_, _) => false)
  expect Loom.rewound(pegs, [1, 0, 2], blank, 200, 20 + 28).spool == 0
  expect Loom.rewound(pegs, [1, 0, 2], blank, 200, 20 + 27) fails :overdrawn
  expect Loom.rewound(pegs, [0, 1, 2], blank, 200, 999) fails :too_short
  expect Loom.rewound(pegs, [0, 0], blank, 200, 999) fails :too_short
  expect Loom.rewound(pegs, [0, 1, 0], blank, 200, 999) fails :wound_twice
  expect Loom.rewound(corners, [0, 1, 2, 0, 1], blank, 200, 9999) fails :wound_twice
  for route in [List<Int>(), [3], [0, 3], [0, -1]] {
    expect Loom.rewound(pegs, route, blank, 200, 999) fails :no_such_peg
  }
}

test "a moved peg takes its chords along, and moving it back gives the same loom" {
  var loom = Loom(corners, 0, drawing_where((x, y) => x == y or y == 400), 200, 10_000)
  _ = wind_to_halt(edit loom)
  moved = loom.with_peg_at(2, Peg { x: 340, y: 280 })
  expect moved.route == [0, 2, 3] and moved.spool == 10_000 - 300 - 269
  (on_old_chord, on_new_chord) = (125 * columns + 125, 95 * columns + 110)
  expect loom.cloth.cells[on_old_chord].light < bare == moved.cloth.cells[on_old_chord].light
  expect moved.cloth.cells[on_new_chord].light < bare == loom.cloth.cells[on_new_chord].light
  expect moved.with_peg_at(2, corners[2]) == loom
}
