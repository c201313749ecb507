// The board is a square, measured in whole millimeters from its top left corner. The rules see the
// picture on it as a grid of small cells, which are numbered in rows from the top.

pub const side = 512
pub const cell_side = 2
pub const columns = side / cell_side
pub const cell_count = columns * columns

pub type Millimeter = Int where 0 <= it < side

pub data Peg { x: Millimeter, y: Millimeter }

// The thread that it takes to get from one peg to another, rounded up to a whole millimeter.
pub fn distance(a: Peg, b: Peg) -> Int {
  spec exact_square = (a.x - b.x) * (a.x - b.x) + (a.y - b.y) * (a.y - b.y)
  claim result >= 0 and result * result >= exact_square
  claim result == 0 or (result - 1) * (result - 1) < exact_square

  (across, down) = (a.x - b.x, a.y - b.y)
  square = across * across + down * down
  root = square.isqrt()
  if root * root == square { root } else { root + 1 }
}

expect distance(Peg { x: 10, y: 50 }, Peg { x: 40, y: 10 }) == 50
expect distance(Peg { x: 0, y: 0 }, Peg { x: 1, y: 1 }) == 2
expect distance(Peg { x: 7, y: 7 }, Peg { x: 7, y: 7 }) == 0
