// A brush changes what the artist asks of the cells under it. It never touches the thread.
import ./board { Millimeter, cell_count, cell_side, columns }
import ./cell { Cell, Light, Weight, bare, greatest_weight, plain_weight }

pub type Brush = paint | erase | stress | relax

// Thread can't make a true black, and would be wasted in trying.
pub const darkest_paint = 60

// A thin stroke has to outweigh the long stretches of bare cloth that a chord crosses to reach it.
const paint_weight = 28

const full_pressure = 16
type Pressure = Int where 0 <= it <= full_pressure

pub type Radius = Int where 1 <= it <= board.side

// One touch of a brush. A stroke is a row of these.
pub data Dab { brush: Brush, x: Millimeter, y: Millimeter, radius: Radius }

fn Dab.square_distance_to(self, at: Int) -> Int {
  require 0 <= at < cell_count

  across = at % columns * cell_side + cell_side / 2 - @x
  down = at / columns * cell_side + cell_side / 2 - @y
  across * across + down * down
}

// Whether the middle of a cell is inside the dab's circle. This doesn't call the code that it
// checks.
pub spec fn Dab.covers(self, at: Int) -> Bool {
  x = at % columns * cell_side + cell_side / 2
  y = at / columns * cell_side + cell_side / 2
  0 <= at < cell_count and (x - @x) * (x - @x) + (y - @y) * (y - @y) < @radius * @radius
}

// The first cell of the rows that the dab reaches, and the cell after their last.
pub fn Dab.span(self) -> (Int, Int) {
  claim 0 <= result.0 <= result.1 <= cell_count
  claim every at in 0..cell_count {
    if @covers(at) { result.0 <= at < result.1 }
  }

  prove every at in 0..cell_count {
    if @covers(at) {
      (at / columns * cell_side + cell_side / 2 - @y).abs() < @radius
    }
  }

  top = max(@y - @radius, 0) / cell_side
  bottom = min((@y + @radius) / cell_side + 1, columns)
  (top * columns, bottom * columns)
}

// A brush presses hardest in its middle, and fades toward its edge.
pub fn Dab.pressure_on(self, at: Int) -> Pressure {
  require 0 <= at < cell_count
  claim (result > 0) == @covers(at)

  reach = @radius * @radius
  (max(reach - @square_distance_to(at), 0) * full_pressure).ceil_div(reach)
}

// What each brush is for. Paint darkens and stress adds weight, each up to its limit. Erasing
// lightens, and both it and relaxing bring the weight back toward the plain one.
pub spec fn Brush.moves(self, was: Cell, now: Cell) -> Bool {
  match self {
    :paint =>
      falls(was.wanted, now.wanted, darkest_paint) and rises(was.weight, now.weight, paint_weight)
    :erase => rises(was.wanted, now.wanted, bare) and falls(was.weight, now.weight, plain_weight)
    :stress => now.wanted == was.wanted and rises(was.weight, now.weight, greatest_weight)
    :relax => now.wanted == was.wanted and falls(was.weight, now.weight, plain_weight)
  }
}

// A value that's short of its limit gets closer without passing it, and any other stays as it is.
spec fn rises(was: Int, now: Int, limit: Int) -> Bool {
  if was < limit { was < now <= limit } else { now == was }
}

spec fn falls(was: Int, now: Int, limit: Int) -> Bool {
  if was > limit { was > now >= limit } else { now == was }
}

pub fn Brush.touch(self, cell: Cell, pressure: Pressure) -> Cell {
  claim result.light == cell.light and result.is_in_frame == cell.is_in_frame
  claim if pressure == 0 or not cell.is_in_frame { result == cell } else { @moves(cell, result) }

  if not cell.is_in_frame { return cell }
  match self {
    :paint => eased(cell, min(cell.wanted, darkest_paint), max(cell.weight, paint_weight), pressure)
    :erase => eased(cell, bare, plain_weight, pressure)
    :stress => eased(cell, cell.wanted, greatest_weight, pressure)
    :relax => eased(cell, cell.wanted, plain_weight, pressure)
  }
}

fn eased(cell: Cell, wanted: Light, weight: Weight, pressure: Pressure) -> Cell {
  Cell {
    ..cell,
    wanted: toward(cell.wanted, wanted, pressure),
    weight: toward(cell.weight, weight, pressure),
  }
}

// Goes up to half of the way to a goal, and always some of it if there's any pressure.
fn toward(value: Int, goal: Int, pressure: Pressure) -> Int {
  claim min(value, goal) <= result <= max(value, goal)
  claim (result == value) == (pressure == 0 or value == goal)

  change = ((goal - value).abs() * pressure).ceil_div(2 * full_pressure)
  if goal > value { value + change } else { value - change }
}
