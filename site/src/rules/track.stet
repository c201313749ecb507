// The cells that a straight thread passes over, and how much of each one it hides.
import ./board { Peg, cell_count, cell_side, columns }

// A thread's width, in thousandths of a millimeter.
pub type Gauge = Int where 1 <= it <= 1000

// The share of a cell that a thread hides, out of `whole_cover`.
pub const whole_cover = 1024
pub type Cover = Int where 0 <= it <= whole_cover

// Sideways positions are kept in 4096ths of a cell.
const fine = 4096
const fine_per_millimeter = fine / cell_side

// A track has one cell in each of `size` columns, starting at column `first`. It begins `offset`
// from the top, and drops by `slope` in each column. A steep one has rows and columns swapped.
pub type Track {
  is_steep: Bool,
  first: Int,
  pub readonly size: Int,
  offset: Int,
  slope: Int,
  pub readonly cover: Cover,
}
  claim @first >= 0 and @size >= 1 and @first + @size <= columns
  claim 0 <= @offset < columns * fine
  claim 0 <= @offset + @slope * (@size - 1) < columns * fine

pub fn Track.new(a: Peg, b: Peg, gauge: Gauge) -> Track {
  is_steep = (a.y - b.y).abs() > (a.x - b.x).abs()
  (p, q) = if is_steep { (flipped(a), flipped(b)) } else { (a, b) }
  (left, right) = if p.x <= q.x { (p, q) } else { (q, p) }
  first = left.x / cell_side
  size = right.x / cell_side - first + 1
  Track {
    is_steep,
    first,
    size,
    offset: left.y * fine_per_millimeter + fine_per_millimeter / 2,
    slope: (right.y - left.y) * fine_per_millimeter / max(size - 1, 1),
    cover: cover_of(board.distance(a, b), gauge, size),
  }
}

fn flipped(peg: Peg) -> Peg { Peg { x: peg.y, y: peg.x } }

// The thread's area is shared among its cells, so a slanting thread hides more of each.
fn cover_of(length: Int, gauge: Gauge, cells: Int) -> Cover {
  (length * gauge * whole_cover / (cells * cell_side * cell_side * 1000)).clamp(0, whole_cover)
}

// The number of the cell that's `step` cells along the track.
pub fn Track.cell(self, step: Int) -> Int {
  require 0 <= step < @size
  claim 0 <= result < cell_count
  claim @step_at(result) == step

  (along, across) = (@first + step, (@offset + @slope * step) / fine)
  if @is_steep { along * columns + across } else { across * columns + along }
}

// The only step at which the track could be in a cell, which is why it never has a cell twice.
pub spec fn Track.step_at(self, cell: Int) -> Int {
  (if @is_steep { cell / columns } else { cell % columns }) - @first
}

pub spec fn Track.crosses(self, cell: Int) -> Bool {
  0 <= @step_at(cell) < @size and @cell(@step_at(cell)) == cell
}
