fn cells_of(track: Track) -> List<(Int, Int)> {
  List.filled_by(track.size, step => (track.cell(step) % columns, track.cell(step) / columns))
}

test "a shallow track has a cell in each column, and a steep one in each row" {
  corner = Peg { x: 10, y: 20 }
  expect cells_of(Track(corner, Peg { x: 16, y: 22 }, 200)) == [(5, 10), (6, 10), (7, 10), (8, 11)]
  expect cells_of(Track(corner, Peg { x: 10, y: 16 }, 200)) == [(5, 8), (5, 9), (5, 10)]
}

test "a track is the same from either end" (a: Peg, b: Peg, gauge: Gauge) {
  expect Track(a, b, gauge) == Track(b, a, gauge)
}

test "every cell of a track is under the straight line between its pegs" (a: Peg, b: Peg) {
  if a == b { return }
  (across, down) = (F64(b.x - a.x), F64(b.y - a.y))
  for (column, row) in cells_of(Track(a, b, 200)) {
    // A peg stands in the middle of its millimeter.
    (x, y) = (F64(column * 2 - a.x) + 0.5, F64(row * 2 - a.y) + 0.5)
    expect (x * down - y * across).abs() / across.hypot(down) < 1.5
  }
}

test "a thread a tenth as wide as a cell hides a tenth of it, or more on a slant" {
  corner = Peg { x: 0, y: 0 }
  expect Track(corner, Peg { x: 511, y: 0 }, 200).cover == 102
  expect Track(corner, Peg { x: 511, y: 511 }, 200).cover == 144
}
