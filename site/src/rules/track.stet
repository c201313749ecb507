// The cells that a straight thread passes over, and how much of each one it hides.
import ./board { Peg, cell_count, cell_side, columns }

// A thread's width, in thousandths of a millimeter.
pub type Gauge = Int where 1 <= it <= 1000

// The share of a cell that a thread hides, out of `whole_cover`.
pub const whole_cover = 1024
pub type Cover = Int where 0 <= it <= whole_cover

// Sideways positions are kept in 4096ths of a cell.
const fine = 4096
const fine_per_millimeter = fine / cell_side

// A track has one cell in each of `size` columns, starting at column `first`. It begins `offset`
// from the top, and drops by `slope` in each column. A steep one has rows and columns swapped.
pub type Track {
  is_steep: Bool,
  first: Int,
  pub readonly size: Int,
  offset: Int,
  slope: Int,
  pub readonly cover: Cover,
}
  claim @first >= 0 and @size >= 1 and @first + @size <= columns
  claim 0 <= @offset < columns * fine
  claim 0 <= @offset + @slope * (@size - 1) < columns * fine

spec fn cell_under(peg: Peg) -> Int { peg.y / cell_side * columns + peg.x / cell_side }

spec fn is_along(a: Peg, b: Peg, cell: Int) -> Bool {
  is_near(a, b, cell % columns, cell / columns)
}

// Whether the line through two pegs passes within a cell's width of this cell's middle.
spec fn is_near(a: Peg, b: Peg, column: Int, row: Int) -> Bool {
  (across, down) = (b.x - a.x, b.y - a.y)

  // These are in half millimeters, since a peg stands in the middle of its millimeter.
  x = (column * 2 + 1) * cell_side - (a.x * 2 + 1)
  y = (row * 2 + 1) * cell_side - (a.y * 2 + 1)
  (x * down - y * across).abs() <= 2 * cell_side * max(across.abs(), down.abs())
}

pub fn Track.new(a: Peg, b: Peg, gauge: Gauge) -> Track {
  // A track runs from the cell under one peg to the cell under the other, unless they're touching.
  spec ends = (result.cell(0), result.cell(result.size - 1))
  claim if (a.x - b.x).abs() >= cell_side or (a.y - b.y).abs() >= cell_side {
    ends == (cell_under(a), cell_under(b)) or ends == (cell_under(b), cell_under(a))
  }

  // On the way, it keeps to the straight line between them.
  claim every step in 0..result.size { is_along(a, b, result.cell(step)) }

  is_steep = (a.y - b.y).abs() > (a.x - b.x).abs()
  (p, q) = if is_steep { (flipped(a), flipped(b)) } else { (a, b) }
  (left, right) = if p.x <= q.x { (p, q) } else { (q, p) }
  first = left.x / cell_side
  size = right.x / cell_side - first + 1
  track = Track {
    is_steep,
    first,
    size,
    offset: left.y * fine_per_millimeter + fine_per_millimeter / 2,
    slope: (right.y - left.y) * fine_per_millimeter / max(size - 1, 1),
    cover: cover_of(board.distance(a, b), gauge, size),
  }

  prove every step in 0..size { is_along(a, b, track.cell(step)) } by {
    stays_near(left, right, step)
    (along, across) = (first + step, (track.offset + track.slope * step) / fine)
    index_splits(along, across, columns)
    index_splits(across, along, columns)
  }

  track
}

fn flipped(peg: Peg) -> Peg { Peg { x: peg.y, y: peg.x } }

// The thread's area is shared among its cells, so a slanting thread hides more of each.
fn cover_of(length: Int, gauge: Gauge, cells: Int) -> Cover {
  (length * gauge * whole_cover / (cells * cell_side * cell_side * 1000)).clamp(0, whole_cover)
}

// The number of the cell that's `step` cells along the track.
pub fn Track.cell(self, step: Int) -> Int {
  require 0 <= step < @size
  claim 0 <= result < cell_count
  claim @step_at(result) == step

  (along, across) = (@first + step, (@offset + @slope * step) / fine)
  if @is_steep { along * columns + across } else { across * columns + along }
}

// The only step at which the track could be in a cell, which is why it never has a cell twice.
pub spec fn Track.step_at(self, cell: Int) -> Int {
  (if @is_steep { cell / columns } else { cell % columns }) - @first
}

pub spec fn Track.crosses(self, cell: Int) -> Bool {
  0 <= @step_at(cell) < @size and @cell(@step_at(cell)) == cell
}

// A track strays from its line by rounding alone: of its slope, of its ends, and to whole cells.
proof fn stays_near(left: Peg, right: Peg, step: Int) {
  require (right.y - left.y).abs() <= right.x - left.x
  require 0 <= step <= right.x / cell_side - left.x / cell_side

  spec (across, down) = (right.x - left.x, right.y - left.y)
  spec steps = right.x / cell_side - left.x / cell_side
  spec slope = down * fine_per_millimeter / max(steps, 1)
  spec row = (left.y * fine_per_millimeter + fine_per_millimeter / 2 + slope * step) / fine
  spec x = ((left.x / cell_side + step) * 2 + 1) * cell_side - (left.x * 2 + 1)
  spec y = (row * 2 + 1) * cell_side - (left.y * 2 + 1)
  claim is_near(left, right, left.x / cell_side + step, row)

  if steps > 0 {
    lost = down * 2048 - slope * steps
    (to_cell, lead, extra) = (1024 * y - slope * step, x - 4 * step, across - 2 * steps)
    prove lost.abs() < steps
    prove if down >= 0 {
      0 <= slope * step <= 2048 * down
    } else {
      2048 * down <= slope * step <= 0
    }

    prove (to_cell * across).abs() <= 2048 * across
    prove (step * lost).abs() <= 255 * steps
    prove lead.abs() == 1 and (extra == 0 or extra == lead)

    // The whole error is those three roundings, added up.
    prove 1024 * (x * down - y * across)
      == 2 * step * lost + (1024 * lead * down - slope * step * extra) - to_cell * across
  }
}
