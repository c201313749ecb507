import ./pictures/picture { Picture }

const blank: List<Cell> = List.filled(board.cell_count, Cell {})

test "every shape has room for all of its pegs, clockwise from the top" {
  frame = Frame(each(Shape.all))
  pegs = frame.pegs(300)
  expect pegs.size == 300
  expect (pegs[0].x - 256).abs() <= 1 and pegs[0].y < 256
  expect pegs[75].x > 400 and pegs[225].x < 112
  expect frame.outline.all(point => 0 <= min(point.x, point.y) and max(point.x, point.y) < 512)
}

test "a circle's pegs are evenly spaced" {
  pegs = Frame(:circle).pegs(60)
  for k, peg in pegs { expect 25 <= board.distance(peg, pegs[(k + 1) % 60]) <= 28 }
}

test "only the cells inside a frame count, and a stressed one keeps its weight" {
  var drawing = blank
  (corner, center) = (20 * columns + 20, 128 * columns + 128)
  drawing[center] = Cell { wanted: 5, weight: 40 }
  round = Frame(:circle).fit(drawing)
  expect not round[corner].is_in_frame
  expect round[center] == drawing[center]

  // A circle that's 126 cells in radius holds 49,876 of them.
  expect (round.count(cell => cell.is_in_frame) - 49_876).abs() < 100
  expect Frame(:square).fit(round)[corner] == Cell {}
}

test "a traced loop becomes a clockwise frame, and a scribble doesn't" {
  backward = [vec2(100, 100), vec2(100, 400), vec2(900, 400)]
  frame = Frame.traced(backward) else panic("the loop is large enough")
  expect frame.area() > 55_000 and is_clockwise(frame.outline)
  expect frame.outline.all(point => point.x < 512)
  expect Frame.traced([vec2(100, 100), vec2(130, 100), vec2(130, 130)]) is none
  expect Frame.traced([vec2(9, 9), vec2(9, 9), vec2(9, 9)]) is none
  expect Frame.traced([]) is none
}

test "no two pegs touch, whatever is traced" (line: List<Peg>) {
  frame = Frame.traced(line.map(center_of)) else return
  pegs = frame.pegs(200)
  expect pegs.size >= 3
  for k, peg in pegs { expect has_room(pegs[..k], peg) }
}

test "trying the heart and going back to the circle leaves the sailboat as it was" {
  in_circle = Frame(:circle).fit(Picture.sailboat.drawing())
  again = Frame(:circle).fit(Frame(:heart).fit(in_circle))
  expect List.filled_by(board.cell_count, at => at).count(at => again[at] != in_circle[at]) == 0
}

// A hand that goes around a circle this many times. A negative count goes counterclockwise.
fn laps_around(center: Vec2, radius: F32, laps: Int) -> List<Vec2> {
  List.filled_by(60 * laps.abs(), k => {
    center + direction(F32(if laps > 0 { k } else { -k }) / 60 * tau) * radius
  })
}

// Two circles that touch in the middle of the board, drawn in one stroke.
fn figure_of_eight(radius: F32, laps: Int) -> List<Vec2> {
  left = laps_around(middle - vec2(radius, 0), radius, laps)
  left + left.map(point => vec2(512 - point.x, point.y))
}

test "a loop that's gone over twice has its picture inside it" {
  frame = Frame.traced(laps_around(middle, 200, 2)) else panic("the loop is large enough")
  expect frame.fit(blank)[128 * columns + 128].is_in_frame
}

test "a figure of eight that fills the board isn't too small for a frame" {
  expect Frame.traced(figure_of_eight(120, 1)) is not none
}

type Laps = Int where -3 <= it <= 3 and it != 0
type LoopRadius = Int where 4 <= it <= 120

test "a frame is all that's been gone around, however often and whichever way" (
  radius: LoopRadius,
  laps: Laps,
  is_eight: Bool,
) {
  size = F32(radius)
  centers: List<Vec2> = if is_eight {
    [middle - vec2(size, 0), middle + vec2(size, 0)]
  } else {
    [middle]
  }

  line = if is_eight { figure_of_eight(size, laps) } else { laps_around(middle, size, laps) }

  // Smoothing takes a little off the edge.
  area = F32(centers.size) * size * size * tau / 2
  frame = Frame.traced(line) else {
    expect area < 6000 * 1.15
    return
  }

  expect area > 6000 * 0.97
  cells = frame.fit(blank)
  for at in 0..board.cell_count by 7 {
    spot = vec2(F32(at % columns), F32(at / columns)) * 2 + 1
    if centers.any(center => (spot - center).length() < size * 0.9) {
      expect cells[at].is_in_frame and frame.holds(spot)
    } else if centers.all(center => (spot - center).length() > size * 1.1) {
      expect not cells[at].is_in_frame
    }
  }
}
