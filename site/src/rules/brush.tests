expect Brush.paint.touch(Cell {}, 16) == Cell { wanted: 530, weight: 18 }
expect Brush.paint.touch(Cell { wanted: 10, weight: 60 }, 16) == Cell { wanted: 10, weight: 60 }
expect Brush.erase.touch(Cell { wanted: 200, weight: 28 }, 8) == Cell { wanted: 400, weight: 23 }
expect Brush.stress.touch(Cell {}, 16) == Cell { weight: 36 }
expect Brush.relax.touch(Cell { weight: 36 }, 16) == Cell { weight: 22 }

test "a dab is round, and presses hardest in its middle" {
  dab = Dab { brush: :paint, x: 101, y: 41, radius: 10 }
  expect dab.pressure_on(20 * columns + 50) == 16
  expect dab.pressure_on(20 * columns + 54) == 6
  expect dab.pressure_on(16 * columns + 50) == 6
  expect dab.pressure_on(24 * columns + 54) == 0
}
