expect Brush.paint.touch(Cell {}, 16) == Cell { wanted: 530, weight: 18 }
expect Brush.paint.touch(Cell { wanted: 10, weight: 60 }, 16) == Cell { wanted: 10, weight: 60 }
expect Brush.erase.touch(Cell { wanted: 200, weight: 28 }, 8) == Cell { wanted: 400, weight: 23 }
expect Brush.stress.touch(Cell {}, 16) == Cell { weight: 36 }
expect Brush.relax.touch(Cell { weight: 36 }, 16) == Cell { weight: 22 }

test "rubbing with a brush takes a cell to that brush's limit, and leaves it there" {
  (brush, limit) = each(
    (Brush.paint, Cell { wanted: 60, weight: 28 }),
    (Brush.erase, Cell { wanted: 1000, weight: 8 }),
    (Brush.stress, Cell { wanted: 500, weight: 64 }),
    (Brush.relax, Cell { wanted: 500, weight: 8 }),
  )

  var cell = Cell { wanted: 500, weight: 20 }
  for _ in 0..200 { cell = brush.touch(cell, 1) }
  expect cell == limit
  expect brush.touch(limit, 16) == limit
}

test "a dab is round, and presses hardest in its middle" {
  dab = Dab { brush: :paint, x: 101, y: 41, radius: 10 }
  expect dab.pressure_on(20 * columns + 50) == 16
  expect dab.pressure_on(20 * columns + 54) == 6
  expect dab.pressure_on(16 * columns + 50) == 6
  expect dab.pressure_on(24 * columns + 54) == 0
}
