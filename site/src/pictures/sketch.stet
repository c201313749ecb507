// A small painting kit for the ready-made pictures. A sketch is 100 units on a side, and its tones
// run from 0, which is black, to 1, which is bare cloth.
import math { tau }
import shading { Vec2, direction, mix, saturate, sin, smoothstep, vec2 }
import ../rules/board { cell_count, columns }
import ../rules/brush { darkest_paint }
import ../rules/cell { Cell, bare, plain_weight }

const cell_units: F32 = 100.0 / F32(columns)

pub type Point = (F32, F32)

// A figure is a line whose half width at each point is given, and which may be closed and filled.
pub type Figure { points: List<Vec2>, half_widths: List<F32>, is_filled: Bool }

fn filled(take points: List<Vec2>) -> Figure {
  points.push(copy points[0])
  Figure { half_widths: List.filled(points.size, 0), points, is_filled: true }
}

fn vectors_of(points: [Point]) -> List<Vec2> { points.map(((x, y)) => vec2(x, y)) }

pub fn polygon(corners: [Point]) -> Figure { filled(vectors_of(corners)) }

// A polygon with its corners rounded off. A corner that's given twice stays sharp.
pub fn blob(corners: [Point]) -> Figure {
  var points = vectors_of(corners)
  for _ in 0..2 { points = cut_corners(points + [points[0]]) }
  filled(points)
}

pub fn oval(x: F32, y: F32, across: F32, down: F32) -> Figure {
  filled(List.filled_by(24, k => vec2(x, y) + direction(F32(k) / 24 * tau) * vec2(across, down)))
}

pub fn disc(x: F32, y: F32, radius: F32) -> Figure {
  Figure { points: [vec2(x, y), vec2(x, y)], half_widths: [radius, radius], is_filled: false }
}

// A curved brush stroke, which swells to this width in its middle.
pub fn stroke(along: [Point], width: F32) -> Figure {
  var points = vectors_of(along)
  for _ in 0..2 {
    points = [points[0]] + cut_corners(points) + [points[points.size - 1]]
  }

  swell = List.filled_by(points.size, k => sin((F32(k) + 0.5) / F32(points.size) * tau / 2))
  Figure { points, half_widths: swell.map(it => it * width / 2), is_filled: false }
}

fn cut_corners(points: [Vec2]) -> List<Vec2> {
  var cut = List<Vec2>()
  for k in 1..points.size {
    cut.push(points[k - 1].mix(points[k], 0.25))
    cut.push(points[k - 1].mix(points[k], 0.75))
  }

  cut
}

// How far a point is from the figure's edge, which is negative inside it.
fn Figure.distance(self, at: Vec2) -> F32 {
  var nearest: F32 = 1000, is_inside = false
  for k in 1..@points.size {
    (from, to) = (@points[k - 1], @points[k])
    (side, offset) = (to - from, at - from)
    along = saturate(offset.dot(side) / max(side.length_squared(), 0.0001))
    half_width = mix(@half_widths[k - 1], @half_widths[k], along)
    nearest = min(nearest, (offset - side * along).length() - half_width)
    if (from.y < at.y) != (to.y < at.y) and side.cross(offset) * side.y > 0 {
      is_inside = not is_inside
    }
  }

  if @is_filled and is_inside { -nearest } else { nearest }
}

// The corners of the box of cells that are within a margin of the figure.
fn Figure.bounds(self, margin: F32) -> (Vec2, Vec2) {
  var low = vec2(100, 100), high = vec2(0, 0)
  for k, point in @points {
    low = low.min(point - @half_widths[k] - margin)
    high = high.max(point + @half_widths[k] + margin)
  }

  (low / cell_units, high / cell_units + 1)
}

pub type Sketch { tones: List<F32>, weights: List<cell.Weight> }

pub fn Sketch.new(tone: F32) -> Sketch {
  Sketch { tones: List.filled(cell_count, tone), weights: List.filled(cell_count, plain_weight) }
}

// Calls `visit` with each cell near the figure, its spot, and how much of it the figure covers.
fn Figure.each_cell(self, blur: F32, visit: fn(Int, Vec2, F32)) {
  (low, high) = @bounds(blur)
  for row in low.y.to_int_clamped(0, columns)..high.y.to_int_clamped(0, columns) {
    for column in low.x.to_int_clamped(0, columns)..high.x.to_int_clamped(0, columns) {
      spot = (vec2(F32(column), F32(row)) + 0.5) * cell_units
      cover = smoothstep(blur, -blur, @distance(spot))
      if cover > 0 { visit(row * columns + column, spot, cover) }
    }
  }
}

pub fn Sketch.paint(
  edit self,
  figure: Figure,
  tone: F32,
  blur: F32 = 0.4,
  within: read Figure? = none,
) {
  figure.each_cell(blur, (at, spot, cover) => {
    unmasked = if within is some(mask) { smoothstep(0.4, -0.4, mask.distance(spot)) } else { 1 }
    @tones[at] = mix(@tones[at], tone, cover * unmasked)
  })
}

// Marks a detail that the picture can't do without, so that it counts this many times over.
pub fn Sketch.stress(edit self, figure: Figure, times: F32 = 4) {
  figure.each_cell(3, (at, _, cover) => {
    weight =
      (F32(plain_weight) * mix(1, times, cover)).to_int_clamped(plain_weight, cell.greatest_weight)
    @weights[at] = max(@weights[at], weight)
  })
}

// Makes the right half a reflection of the left.
pub fn Sketch.mirror(edit self) {
  for row in 0..columns {
    for column in 0..columns / 2 {
      (left, right) = (row * columns + column, (row + 1) * columns - 1 - column)
      @tones[right] = @tones[left]
      @weights[right] = @weights[left]
    }
  }
}

pub fn light_of(tone: F32) -> cell.Light {
  mix(F32(darkest_paint), F32(bare), tone).to_int_clamped(0, bare)
}

pub fn Sketch.drawing(self) -> List<Cell> {
  List.filled_by(cell_count, at => Cell { wanted: light_of(@tones[at]), weight: @weights[at] })
}
