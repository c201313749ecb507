// What a person needs to make the piece by hand. They count pegs from 1.
import shading { Vec2 }
import ./frame { center_of, middle }
import ./rules/board
import ./rules/board { Peg }
import ./rules/loom { Loom }

pub const row_length = 8

// The pegs to visit, in rows that are short enough to keep one's place in.
pub fn rows(route: [Int]) -> List<List<Int>> {
  List.filled_by(route.size.ceil_div(row_length), row => {
    route[row * row_length..min((row + 1) * row_length, route.size)].map(peg => peg + 1)
  })
}

pub fn meters_used(loom: Loom) -> Int { (loom.supplied - loom.spool).ceil_div(1000) }

pub fn instructions(loom: Loom) -> Text {
  lines = [
    "One Thread, Many Pegs",
    "",
    "This takes a board {board.side} mm square, {loom.pegs.size.with_noun("peg")}, and {meters_used(loom)} m of thread",
    "that's {(F64(loom.gauge) / 1000.0).to_fixed(2)} mm thick, with some to spare for the turns around the pegs.",
    "",
    "PEGS (number, mm from the left, mm from the top)",
  ]
    + List.filled_by(loom.pegs.size, k => in_columns([k + 1, loom.pegs[k].x, loom.pegs[k].y]))
    + ["", "SEQUENCE (tie on at the first peg, and read along each row)"]
    + rows(loom.route).map(row => in_columns(row))
  lines.join("\n") + "\n"
}

fn in_columns(numbers: [Int]) -> Text { numbers.map(number => "{number}".pad_start(5)).join("") }

// Where a peg's number goes, which is this far from it, away from the middle of the board.
pub fn label_place(peg: Peg, gap: F32) -> Vec2 {
  center_of(peg) + (center_of(peg) - middle).normalize_or_zero() * gap
}

// A drawing of the numbered pegs at their true size, to print and hammer through.
pub fn template(pegs: [Peg]) -> Text {
  size = board.side + 32
  var svg = `<svg xmlns="http://www.w3.org/2000/svg"`
    + " width=\"{size}mm\" height=\"{size}mm\" viewBox=\"-16 -16 {size} {size}\""
    + " font-size=\"2.4\" font-family=\"sans-serif\" text-anchor=\"middle\">\n"
  for k, peg in pegs {
    label = label_place(peg, 5) - 0.5
    svg.add("<circle cx=\"{peg.x}\" cy=\"{peg.y}\" r=\"0.6\"/>")
    svg.add(
      "<text x=\"{label.x.to_fixed(1)}\" y=\"{(label.y + 0.8).to_fixed(1)}\">{k + 1}</text>\n"
    )
  }

  svg + "</svg>\n"
}
