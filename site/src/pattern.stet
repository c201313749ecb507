// The downloads for making the piece by hand: the sequence and the template. Pegs count from 1.
import ./frame { center_of }
import ./labels { template_font_size }
import ./rules/board
import ./rules/board { Peg }
import ./rules/loom { Loom }
import ./rules/route { length_of }

pub const row_length = 8

// The loom measures straight from peg to peg, since it can't know how thick the nails will be.
pub const allow_for_turns = "Allow more for the turns around the pegs."

const column_width = 5
const pegs_heading = "\nPEGS (number, mm from the left, mm from the top)\n"
const sequence_heading = "\nSEQUENCE (tie on at the first peg, and read along each row)\n"

// The pegs to visit, in rows that are short enough to keep one's place in.
pub fn rows(route: [Int]) -> List<List<Int>> {
  // Read along each row, they're the whole route and nothing else.
  claim result.flat_map(row => row) == route.map(peg => peg + 1)

  // The guide finds a step by its row and column.
  claim every step, peg in route { result[step / row_length][step % row_length] == peg + 1 }

  var all = List<List<Int>>()
  for row in 0..route.size.ceil_div(row_length) {
    invariant all.size == row
    invariant every step in 0..min(row * row_length, route.size) {
      all[step / row_length].get(step % row_length) == some(route[step] + 1)
    }

    all.push(route[row * row_length..min((row + 1) * row_length, route.size)].map(peg => peg + 1))
  }

  all
}

// A row for each peg, with its number and its spot.
fn peg_rows(pegs: [Peg]) -> List<List<Int>> {
  claim result.size == pegs.size
  claim every k, peg in pegs { result[k] == [k + 1, peg.x, peg.y] }

  List.filled_by(pegs.size, k => [k + 1, pegs[k].x, pegs[k].y])
}

pub fn meters_used(loom: Loom) -> Int {
  // It's enough to follow the route, with less than a meter over.
  claim 0 <= result * 1000 - length_of(loom.route, loom.pegs) < 1000

  (loom.supplied - loom.spool).ceil_div(1000)
}

pub fn instructions(loom: Loom) -> Text {
  // They end with the spot of every peg, and then the whole sequence.
  claim result.bytes.ends_with(
    pegs_heading.bytes
      + written(peg_rows(loom.pegs))
      + sequence_heading.bytes
      + written(rows(loom.route))
  )

  introduction(loom)
    + pegs_heading
    + in_columns(peg_rows(loom.pegs))
    + sequence_heading
    + in_columns(rows(loom.route))
}

fn introduction(loom: Loom) -> Text {
  "One Thread, Many Pegs\n\n"
    + "This takes a board {board.side} mm square, {loom.pegs.size.with_noun("peg")}, and {meters_used(loom)} m of thread\n"
    + "that's {(F64(loom.gauge) / 1000.0).to_fixed(2)} mm thick. {allow_for_turns}\n"
}

// Each row is a line, and each number has at least one space before it.
spec fn written(table_rows: [List<Int>]) -> [u8] {
  table_rows.flat_map(
    row => row.flat_map(n => " ".bytes + signed_decimal(n).pad_start(column_width - 1, ' '))
      + "\n".bytes
  )
}

fn in_columns(table_rows: [List<Int>]) -> Text {
  claim result == written(table_rows)

  var text = ""
  for row in table_rows {
    for number in row { text.add(" " + "{number}".pad_start(column_width - 1)) }
    text.add("\n")
  }

  text
}

// A drawing of the numbered pegs at their true size, to print and hammer through.
pub fn template(pegs: [Peg]) -> Text {
  size = board.side + 32
  var svg = `<svg xmlns="http://www.w3.org/2000/svg"`
    + " width=\"{size}mm\" height=\"{size}mm\" viewBox=\"-16 -16 {size} {size}\""
    + " font-size=\"{template_font_size}\" font-family=\"sans-serif\" text-anchor=\"middle\">\n"
  numbers_at = labels.on_template(pegs)
  for k, peg in pegs {
    label = numbers_at[k] - 0.5

    // A tick points from the peg to its number.
    tick = (center_of(peg) - 0.5).mix(label, 0.5)
    svg.add("<path d=\"M{peg.x} {peg.y}L{tick.x.to_fixed(1)} {tick.y.to_fixed(1)}\"")
    svg.add(` stroke="black" stroke-width="0.15"/>` + "\n")
    svg.add("<circle cx=\"{peg.x}\" cy=\"{peg.y}\" r=\"0.6\"/>")
    svg.add(
      "<text x=\"{label.x.to_fixed(1)}\" y=\"{(label.y + 0.8).to_fixed(1)}\">{k + 1}</text>\n"
    )
  }

  svg + "</svg>\n"
}
