// A frame is any closed outline on the board. The pegs stand along it, and the picture is inside.
import math { tau }
import shading { Vec2, cos, direction, sin, vec2 }
import ./rules/board { Peg, cell_side, columns }
import ./rules/cell { Cell, has_drawing }

pub table Shape | label: Str {
  circle        | "Circle"
  square        | "Square"
  arch          | "Arch"
  hexagon       | "Hexagon"
  heart         | "Heart"
  flower        | "Flower"
}

pub const middle: Vec2 = vec2(256, 256)

const corner_count = 180

// A loop that holds less than this many square millimeters was a slip of the hand.
const least_area = 6000

// The outline is a polygon with many short sides, and its last corner is joined to its first.
pub type Frame { pub readonly outline: List<Vec2> }

pub fn Frame.new(shape: Shape) -> Frame {
  points = List.filled_by(720, k => middle + edge_of(shape, F32(k) / 720 * tau) * 252)
  Frame { outline: spaced_along(points, corner_count) }
}

// A shape's edge, from -1 to 1 each way, as the angle goes clockwise from the top.
fn edge_of(shape: Shape, angle: F32) -> Vec2 {
  outward = direction(angle - tau / 4)
  match shape {
    :circle => outward
    :square => squared(outward) * 0.96
    :arch => (if outward.y < 0 { outward } else { squared(outward) }) * vec2(0.9, 1)
    :hexagon => outward * (0.866 / cos(shading.modulo(angle, tau / 6) - tau / 12))
    :flower => outward * (0.86 + 0.14 * cos(angle * 4).abs())
    :heart => heart_edge(angle)
  }
}

fn squared(outward: Vec2) -> Vec2 {
  outward / (outward.x.powi(20) + outward.y.powi(20)).pow(0.05)
}

// This is the well-known heart curve, with its cleft and point softened.
fn heart_edge(angle: F32) -> Vec2 {
  rise = 13 * cos(angle) - 4.2 * cos(2 * angle) - 1.6 * cos(3 * angle) - 0.7 * cos(4 * angle)
  vec2(sin(angle).powi(3) * 0.7 + sin(angle) * 0.3, -(rise + 2.3) / 14.2)
}

// The frame that a hand-drawn line makes once it's closed and smoothed, or none if it's too small.
pub fn Frame.traced(line: [Vec2]) -> Frame? {
  if line.size < 3 { return none }
  var outline = spaced_along(line.map(point => center_of(peg_at(point))), corner_count)
  for _ in 0..6 { outline = smoothed(outline) }

  // Pegs are numbered clockwise, whichever way the line was drawn.
  traced = Frame { outline: if is_clockwise(outline) { outline } else { outline.reversed() } }
  if traced.area() < least_area { none } else { traced }
}

// The frame that once had this outline, or none if no frame could have.
pub fn Frame.with_outline(outline: List<Vec2>) -> Frame? {
  claim if result is some(frame) { identical(frame.outline, outline) }

  side = F32(board.side)
  if outline.size != corner_count { return none }
  if not outline.all(corner => 0 <= corner.x <= side and 0 <= corner.y <= side) { return none }
  frame = Frame { outline }
  if frame.area() < least_area { none } else { frame }
}

fn after(points: [Vec2], k: Int) -> Vec2 { points[(k + 1) % points.size] }

fn smoothed(points: [Vec2]) -> List<Vec2> {
  List.filled_by(points.size, k => points[k].mix(after(points, k), 0.5))
}

fn is_clockwise(points: [Vec2]) -> Bool {
  var swept: F32 = 0
  for k, point in points { swept += point.cross(after(points, k)) }
  swept > 0
}

// The square millimeters that the picture has.
fn Frame.area(self) -> Int {
  @fit(List.filled(board.cell_count, Cell {})).count(cell => cell.is_in_frame) * cell_side
    * cell_side
}

// Points at even distances around a closed line, starting at its first point.
fn spaced_along(points: [Vec2], count: Int) -> List<Vec2> {
  var reached: List<F32> = [0]
  for k, point in points {
    reached.push(reached[k] + (after(points, k) - point).length())
  }

  List.filled_by(count, n => {
    goal = reached[points.size] * F32(n) / F32(count)
    k = min(reached.partition_point(length => length <= goal), points.size) - 1
    points[k].mix(after(points, k), (goal - reached[k]) / max(reached[k + 1] - reached[k], 0.001))
  })
}

// A peg at the nearest spot on the board.
pub fn peg_at(point: Vec2) -> Peg {
  Peg { x: point.x.to_int_clamped(0, board.side - 1), y: point.y.to_int_clamped(0, board.side - 1) }
}

pub fn center_of(peg: Peg) -> Vec2 { vec2(F32(peg.x) + 0.5, F32(peg.y) + 0.5) }

pub fn is_on_board(spot: Vec2) -> Bool { (center_of(peg_at(spot)) - spot).length() < 1 }

// Pegs at even distances around the frame. A small frame gets fewer, so that none touch.
pub fn Frame.pegs(self, count: Int) -> List<Peg> {
  var pegs = List<Peg>()
  for point in spaced_along(@outline, count) {
    if has_room(pegs, peg_at(point)) { pegs.push(peg_at(point)) }
  }

  pegs
}

pub const peg_gap = 4

pub fn has_room(pegs: [Peg], peg: Peg) -> Bool {
  pegs.all(other => board.distance(peg, other) >= peg_gap)
}

// A spot where the outline crosses a level line. `way` is 1 if it's going down, and -1 if up.
data Crossing { x: F32, way: Int }

fn Frame.crossings(self, y: F32) -> List<Crossing> {
  var found = List<Crossing>()
  for k, from in @outline {
    to = after(@outline, k)
    if (from.y < y) == (to.y < y) { continue }
    x = from.mix(to, (y - from.y) / (to.y - from.y)).x
    found.push(Crossing { x, way: if from.y < y { 1 } else { -1 } })
  }

  found
}

// A peg may stand this many millimeters from a corner of the outline. The wood is drawn farther
// out, to `rim_outside` in scene/easel.stet, so about its outer 4 mm can't take a peg.
const peg_reach: F32 = 9

// Whether a peg could stand here, which is inside the outline or a little way outside it.
pub fn Frame.holds(self, spot: Vec2) -> Bool {
  is_inside(@crossings(spot.y), spot.x)
    or @outline.any(corner => (corner - spot).length() < peg_reach)
}

// A spot is inside if the outline goes around it, however many times and whichever way.
fn is_inside(crossings: [Crossing], x: F32) -> Bool {
  crossings.sum(crossing => if crossing.x < x { crossing.way } else { 0 }) != 0
}

// The drawing with the cells outside the frame marked, so that the thread doesn't care about them.
pub fn Frame.fit(self, drawing: [Cell]) -> List<Cell> {
  claim result.size == board.cell_count
  claim has_drawing(result, drawing)

  var fitted = List<Cell>()
  for row in 0..columns {
    crossings = @crossings(F32(row * cell_side + 1))
    for column, cell in drawing[row * columns..(row + 1) * columns] {
      fitted.push(Cell { ..cell, is_in_frame: is_inside(crossings, F32(column * cell_side + 1)) })
    }
  }

  fitted
}
