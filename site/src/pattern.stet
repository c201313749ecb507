// What a person needs to make the piece by hand. They count pegs from 1.
import math { tau }
import shading { Vec2, direction, vec2 }
import ./frame { center_of, middle }
import ./rules/board
import ./rules/board { Peg }
import ./rules/loom { Loom }
import ./rules/route { length_of }

pub const row_length = 8

// The loom measures straight from peg to peg, since it can't know how thick the nails will be.
pub const allow_for_turns = "Allow more for the turns around the pegs."

const column_width = 5
const pegs_heading = "\nPEGS (number, mm from the left, mm from the top)\n"
const sequence_heading = "\nSEQUENCE (tie on at the first peg, and read along each row)\n"

// The pegs to visit, in rows that are short enough to keep one's place in.
pub fn rows(route: [Int]) -> List<List<Int>> {
  // Read along each row, they're the whole route and nothing else.
  claim result.flat_map(row => row) == route.map(peg => peg + 1)

  // The guide finds a step by its row and column.
  claim every step, peg in route { result[step / row_length][step % row_length] == peg + 1 }

  var all = List<List<Int>>()
  for row in 0..route.size.ceil_div(row_length) {
    invariant all.size == row
    invariant every step in 0..min(row * row_length, route.size) {
      all[step / row_length].get(step % row_length) == some(route[step] + 1)
    }

    all.push(route[row * row_length..min((row + 1) * row_length, route.size)].map(peg => peg + 1))
  }

  all
}

// A row for each peg, with its number and its place.
fn places(pegs: [Peg]) -> List<List<Int>> {
  claim result.size == pegs.size
  claim every k, peg in pegs { result[k] == [k + 1, peg.x, peg.y] }

  List.filled_by(pegs.size, k => [k + 1, pegs[k].x, pegs[k].y])
}

pub fn meters_used(loom: Loom) -> Int {
  // It's enough to follow the route, with less than a meter over.
  claim 0 <= result * 1000 - length_of(loom.route, loom.pegs) < 1000

  (loom.supplied - loom.spool).ceil_div(1000)
}

pub fn instructions(loom: Loom) -> Text {
  // They end with the place of every peg, and then the whole sequence.
  claim result.bytes.ends_with(
    pegs_heading.bytes
      + written(places(loom.pegs))
      + sequence_heading.bytes
      + written(rows(loom.route))
  )

  introduction(loom)
    + pegs_heading
    + in_columns(places(loom.pegs))
    + sequence_heading
    + in_columns(rows(loom.route))
}

fn introduction(loom: Loom) -> Text {
  "One Thread, Many Pegs\n\n"
    + "This takes a board {board.side} mm square, {loom.pegs.size.with_noun("peg")}, and {meters_used(loom)} m of thread\n"
    + "that's {(F64(loom.gauge) / 1000.0).to_fixed(2)} mm thick. {allow_for_turns}\n"
}

// Each row is a line, and each number has at least one space before it.
spec fn written(table_rows: [List<Int>]) -> [u8] {
  table_rows.flat_map(
    row => row.flat_map(n => " ".bytes + signed_decimal(n).pad_start(column_width - 1, ' '))
      + "\n".bytes
  )
}

fn in_columns(table_rows: [List<Int>]) -> Text {
  claim result == written(table_rows)

  var text = ""
  for row in table_rows {
    for number in row { text.add(" " + "{number}".pad_start(column_width - 1)) }
    text.add("\n")
  }

  text
}

// Where the number of peg `k` goes, so that it's nearer to that peg than to any other. It's `gap`
// away, or closer in if it's crowded there or doesn't fit. At worst it's on the peg.
pub fn label_place(pegs: [Peg], k: Int, gap: F32, fits: fn(Vec2) -> Bool) -> Vec2 {
  if place_around(pegs, k, gap, fits) is some(place) { return place }
  if gap < 1 { center_of(pegs[k]) } else { label_place(pegs, k, gap * 0.8, fits) }
}

// The roomiest place that fits and is `gap` from peg `k`, or none if another peg is as near to it.
fn place_around(pegs: [Peg], k: Int, gap: F32, fits: fn(Vec2) -> Bool) -> Vec2? {
  center = center_of(pegs[k])
  others = pegs.map(center_of).filter(other => 0 < (other - center).length() < gap * 3)
  outward = (center - middle).normalize_or_zero()

  // Where two sides have about as much room, the one that faces the board's edge wins.
  var best: Vec2? = none, best_score: F32 = 0
  for turn in 0..48 {
    heading = direction(F32(turn) / 48 * tau)
    place = center + heading * gap
    score = room_at(place, others, gap * 2) + heading.dot(outward) * gap * 0.1
    if score > best_score and fits(place) { (best, best_score) = (place, score) }
  }

  if room_at(try best, others, gap * 2) > gap + 0.2 { best } else { none }
}

// How far it is to the nearest of the others, up to a distance that's plenty.
fn room_at(place: Vec2, others: [Vec2], plenty: F32) -> F32 {
  var room = plenty
  for other in others { room = min(room, (other - place).length()) }
  room
}

// The template's measures, in millimeters. The clear paper has a tenth to spare, for rounding.
const font_size: F32 = 2.4
const clear_paper: F32 = 0.6
const label_gaps: List<F32> = [5, 4, 6.5, 8, 10, 12, 3.2]

// The most paper that a number takes, in any common face.
data Label { at: Vec2, size: Vec2 }

fn Label.is_clear_of(self, others: [Label]) -> Bool {
  others.all(other => {
    between = (@at - other.at).abs() - (@size + other.size) / 2
    max(between.x, between.y) >= clear_paper
  })
}

// A number that would crowd the others goes around its peg, and then nearer or farther. If nowhere
// is clear, it goes `forced_gap` away.
fn label_among(others: [Label], pegs: [Peg], k: Int, forced_gap: F32) -> Label {
  size = vec2(F32("{k + 1}".size) * 0.64, 1.17) * font_size
  for gap in label_gaps {
    clear = place_around(pegs, k, gap, at => Label { at, size }.is_clear_of(others))
    if clear is some(at) { return Label { at, size } }
  }

  Label { at: label_place(pegs, k, forced_gap, _ => true), size }
}

fn template_labels(pegs: [Peg]) -> List<Label> {
  var labels = List<Label>()
  for k in 0..pegs.size { labels.push(label_among(labels, pegs, k, 5)) }

  // In a sharp corner, a number may have no place until it has pushed another out of its way.
  for forced_gap in [F32(8), 5, 5] {
    for k in 0..pegs.size {
      others = labels[..k] + labels[k + 1..]
      if not labels[k].is_clear_of(others) { labels[k] = label_among(others, pegs, k, forced_gap) }
    }
  }

  labels
}

// A drawing of the numbered pegs at their true size, to print and hammer through.
pub fn template(pegs: [Peg]) -> Text {
  size = board.side + 32
  var svg = `<svg xmlns="http://www.w3.org/2000/svg"`
    + " width=\"{size}mm\" height=\"{size}mm\" viewBox=\"-16 -16 {size} {size}\""
    + " font-size=\"{font_size}\" font-family=\"sans-serif\" text-anchor=\"middle\">\n"
  labels = template_labels(pegs)
  for k, peg in pegs {
    label = labels[k].at - 0.5

    // A tick points from the peg to its number.
    tick = (center_of(peg) - 0.5).mix(label, 0.5)
    svg.add("<path d=\"M{peg.x} {peg.y}L{tick.x.to_fixed(1)} {tick.y.to_fixed(1)}\"")
    svg.add(` stroke="black" stroke-width="0.15"/>` + "\n")
    svg.add("<circle cx=\"{peg.x}\" cy=\"{peg.y}\" r=\"0.6\"/>")
    svg.add(
      "<text x=\"{label.x.to_fixed(1)}\" y=\"{(label.y + 0.8).to_fixed(1)}\">{k + 1}</text>\n"
    )
  }

  svg + "</svg>\n"
}
