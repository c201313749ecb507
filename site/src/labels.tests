// These read the template's text, and measure it with none of the code that laid it out.
import random
import ./frame { Frame, Shape, has_room, peg_at }
import ./pattern { template }
import ./pegging { most_pegs }

fn attribute(mark: Str, name: Str) -> F32 {
  rest = mark.cut_text(" {name}=\"").1 else panic("a mark has this attribute")
  F32(rest.cut('"').0.to_float() else panic("it's a number"))
}

// The numbers on a template that are no nearer to their own dot than to another.
fn misplaced_numbers(svg: Str) -> List<Int> {
  marks = svg.lines().filter(line => line.starts_with("<circle"))
  dots = marks.map(mark => vec2(attribute(mark, "cx"), attribute(mark, "cy")))
  List.filled_by(marks.size, k => k + 1).filter(number => {
    // A digit's middle is 0.8 mm above its baseline.
    at = vec2(attribute(marks[number - 1], "x"), attribute(marks[number - 1], "y") - 0.8)
    dots.count(dot => (dot - at).length() <= (dots[number - 1] - at).length()) > 1
  })
}

test "on the heart's template, each number is beside its own peg" {
  expect misplaced_numbers(template(Frame(:heart).pegs(288))) == []
}

test "each number on a template is nearest to its own peg, on every ready-made frame" {
  expect misplaced_numbers(template(Frame(each(Shape.all)).pegs(each(12, 144, 300)))) == []
}

test "each number on a template is nearest to its own peg, whatever is traced" (line: List<Peg>) {
  traced = Frame.traced(line.map(center_of)) else return
  expect misplaced_numbers(template(traced.pegs(200))) == []
}

test "each number on a template is nearest to its own peg, however they're crowded" (seed: u8) {
  var rng = random.new(Int(seed)), pegs = List<Peg>()
  (left, top) = (rng.below(480), rng.below(480))
  for _ in 0..seed {
    peg = Peg { x: left + rng.below(30), y: top + rng.below(30) }
    if has_room(pegs, peg) { pegs.push(peg) }
  }

  expect misplaced_numbers(template(pegs)) == []
}

// The pairs of numbers on a template that have less than half a millimeter between them. Each is
// taken to fill its whole line, in a face that's as wide as DejaVu Sans or Verdana.
fn crowded_numbers(svg: Str) -> List<(Int, Int)> {
  size = attribute(svg, "font-size")
  marks = svg.lines().filter(line => line.starts_with("<circle"))
  middles = marks.map(mark => vec2(attribute(mark, "x"), attribute(mark, "y")))
  halves = List.filled_by(marks.size, k => vec2(0.637 * F32("{k + 1}".size), 1.17) * size / 2)
  var pairs = List<(Int, Int)>()
  for k, at in middles {
    for other in 0..k {
      between = (at - middles[other]).abs() - halves[k] - halves[other]
      if max(between.x, between.y) < 0.5 { pairs.push((other + 1, k + 1)) }
    }
  }

  pairs
}

fn expect_readable(pegs: [Peg]) {
  svg = template(pegs)
  expect svg.lines().count(line => line.ends_with("</text>")) == pegs.size
  expect attribute(svg, "font-size") >= 2.4
  expect crowded_numbers(svg) == [] and misplaced_numbers(svg) == []
}

fn frame_of(line: [Vec2]) -> Frame { Frame.traced(line) else panic("the loop is wide enough") }

test "the numbers stand apart on the template of a traced square or circle" {
  square = [vec2(106, 106), vec2(406, 106), vec2(406, 406), vec2(106, 406)]
  circle = List.filled_by(500, k => middle + direction(F32(k) / 500 * tau) * 160)
  expect frame_of(square).pegs(288).size == 288
  expect_readable(frame_of(square).pegs(288))
  expect_readable(frame_of(circle).pegs(288))
}

test "the numbers stand apart on the template of every ready-made frame" {
  expect_readable(Frame(each(Shape.all)).pegs(each(288, 300)))
}

fn pegs_of_any_frame(seed: Int) -> List<Peg> {
  var rng = random.new(seed)
  (corners, slant) = ([3, 4, 5, 6, 60][rng.below(5)], direction(F32(rng.below(24)) / 24 * tau))
  reach = vec2(F32(70 + rng.below(186)), F32(70 + rng.below(186)))
  line = List.filled_by(corners, k => {
    corner = direction(F32(k) / F32(corners) * tau) * reach
    middle + slant * corner.x + slant.perpendicular() * corner.y
  })

  frame_of(line).pegs(300 - rng.below(12) * 12)
}

test "the numbers stand apart around a frame of any size, shape and slant" (seed: u16) {
  expect_readable(pegs_of_any_frame(Int(seed)))
}

test "a number gives way in a sharp corner, where its neighbor has only one spot" {
  expect_readable(pegs_of_any_frame(each(115, 16_844, 26_112)))
}

fn pegs_of_a_tight_row(seed: Int) -> List<Peg> {
  var rng = random.new(seed), pegs = List<Peg>()

  // The row winds outward, and its turns are 30 mm or more apart.
  (start, pitch) = (F32(rng.below(628)) / 100, F32(30 + rng.below(40)))
  for step in 0..6000 {
    turns = (1 + F32(step) / 600).sqrt()
    peg = peg_at(middle + direction(start + turns * tau) * (turns * pitch))
    if pegs.size < most_pegs and has_room(pegs, peg) { pegs.push(peg) }
  }

  if seed % 2 == 0 { rng.shuffle(edit pegs) }
  pegs
}

test "the numbers stand apart along a tight row of pegs that were set in any order" (seed: u16) {
  expect_readable(pegs_of_a_tight_row(Int(seed)))
}

test "a template of the most pegs, all in one block, has each number nearest to its own" {
  block = List.filled_by(most_pegs, k => Peg { x: 200 + k % 20 * 4, y: 200 + k / 20 * 4 })
  expect misplaced_numbers(template(block)) == []
}
