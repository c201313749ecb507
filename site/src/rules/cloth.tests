import ./board { Peg, columns }

// The top half is to be black, and the bottom half is to stay bare.
fn half_dark() -> Cloth {
  Cloth(List.filled_by(cell_count, at => Cell {
    wanted: if at < cell_count / 2 { 0 } else { bare },
  }))
}

fn level_at(y: board.Millimeter) -> Track { Track(Peg { x: 0, y }, Peg { x: 511, y }, 200) }

test "a chord scores through the dark, and is charged for the light" {
  // The thread takes each of 256 cells from 1000 to 901, and each has a weight of 8.
  expect half_dark().score(level_at(100)) == 256 * 8 * (1000 * 1000 - 901 * 901)
  expect half_dark().score(level_at(400)) == -256 * 8 * 99 * 99
}

test "laying a chord darkens its own cells alone, and leaves less to gain there" {
  var cloth = half_dark()
  cloth.lay(level_at(100))
  expect cloth.cells[50 * columns..51 * columns].all(cell => cell.light == 901)
  expect cloth.cells.count(cell => cell.light != bare) == columns
  expect cloth.score(level_at(100)) < half_dark().score(level_at(100))
}

test "likeness is the share of the mismatch that's been made up, and is never negative" {
  var cloth = half_dark()
  expect cloth.likeness() == 0
  for y in 0..256 by 2 { cloth.lay(level_at(y)) }
  expect cloth.likeness() == 18
  for _ in 0..9 {
    for y in 256..512 by 2 { cloth.lay(level_at(y)) }
  }

  expect cloth.likeness() == 0
  expect Cloth(List.filled(cell_count, Cell {})).likeness() == 0
}
