// A whole piece as text, which is how it's downloaded and how the browser keeps it. README.md gives
// the form.
import crc
import json { Json }
import shading { vec2 }
import ./dye { Dye }
import ./frame { Frame, Shape }
import ./pegging { fewest_pegs, most_pegs }
import ./pictures/picture { Picture }
import ./piece { PegCount, Piece }
import ./rules/board { Millimeter, Peg, cell_count }
import ./rules/cell { Cell, Light, Weight }
import ./rules/loom { Loom, Misstep, is_legal_route }
import ./rules/route { length_of }
import ./silk { Reel, Thickness }
import ./winder { Winder }

// Every piece's file begins with this.
pub const signature = "One Thread, Many Pegs piece "

const version = 1

// This is the largest Size, which is what a loom takes.
const most_supplied = 1 << 56

// Each reason follows the words "That file".
pub table Refusal | reason: Str {
  not_a_piece     | "isn't a piece"
  other_version   | "is from another version of this page"
  damaged         | "is damaged"
  bad_frame       | "has a frame that's too small, or off the board"
  peg_off_board   | "has a peg off the board"
  peg_count       | "has under 2 or over 400 pegs"
  no_such_peg     | "visits a peg that isn't there"
  too_short       | "has a chord under 20 mm long"
  wound_twice     | "has a chord that's wound twice"
  overdrawn       | "has more thread wound than supplied"
  no_such_chord   | "has a place that isn't one of its chords"
}

table refusal_for(misstep: Misstep) -> Refusal {
  :no_such_peg => :no_such_peg
  :too_short   => :too_short
  :wound_twice => :wound_twice
  :overdrawn   => :overdrawn
}

// The light in each cell, what's inside the frame and what's left on the spool all follow from
// these, so a file can't be wrong about them. A ready-made frame or drawing is written out too,
// since another browser might round it differently.
data Written {
  picture: Picture?,
  shape: Shape?,
  peg_count: PegCount,
  thickness: Thickness,
  dye: Dye,
  reel: Reel,
  supplied: Int,
  has_halted: Bool,
  place: Int?,
  outline: List<(F32, F32)>,
  pegs: List<(Int, Int)>,
  sequence: List<Int>,
  drawing: List<Light>,
  weights: List<Weight>,
}

Written is Json { is_saved = true }

pub fn write(piece: Piece) -> Text { sealed(json.encode(written(piece))) }

pub fn read(text: Str) -> Piece fails Refusal {
  claim if succeeds { keeps_the_rules(result) and result.keeping == :from_file }

  piece_from(json.try_decode<Written>(unsealed(text)) else fail :damaged)
}

// This is much quicker than reading it, and notices damage but not a broken rule.
pub fn is_intact(text: Str) -> Bool {
  _ = unsealed(text) catch _ { return false }
  true
}

// ## The first line

fn first_line(body: Str) -> Text { "{signature}{version} {crc.crc32(0, body)}" }

fn sealed(body: Str) -> Text {
  claim if unsealed(result) returns inside { inside == body }
  claim unsealed(result) never fails _

  "{first_line(body)}\n{body}"
}

fn unsealed(text: Str) -> Str fails Refusal {
  (line, rest) = text.cut('\n')
  if not line.starts_with(signature) { fail :not_a_piece }
  body = rest else fail :damaged
  if not line.starts_with("{signature}{version} ") { fail :other_version }
  if line != first_line(body) { fail :damaged }
  body
}

// ## The rest

fn written(piece: Piece) -> Written {
  claim describes(result, piece)
  claim if keeps_the_rules(piece) and piece.loom.supplied <= most_supplied { is_sound(result) }

  Written {
    picture: piece.picture,
    shape: piece.shape,
    peg_count: piece.peg_count,
    thickness: piece.thickness,
    dye: piece.dye,
    reel: piece.reel,
    supplied: piece.loom.supplied,
    has_halted: piece.winder.halt is not none,
    place: piece.place,
    outline: piece.frame.outline.map(corner => (corner.x, corner.y)),
    pegs: piece.loom.pegs.map(peg => (peg.x, peg.y)),
    sequence: piece.loom.route.map(peg => peg + 1),
    drawing: piece.loom.cloth.cells.map(cell => cell.wanted),
    weights: piece.loom.cloth.cells.map(cell => cell.weight),
  }
}

fn piece_from(file: Written) -> Piece fails Refusal {
  claim if succeeds { describes(file, result) and keeps_the_rules(result) }
  claim if is_sound(file) {
    if fails refusal { refusal == :bad_frame }
  }

  frame = Frame.with_outline(file.outline.map(((x, y)) => vec2(x, y))) else fail :bad_frame
  loom = loom_from(file, frame)
  if file.place is some(place) and not (0 <= place <= loom.chord_count()) { fail :no_such_chord }
  Piece {
    picture: file.picture,
    shape: file.shape,
    peg_count: file.peg_count,
    thickness: file.thickness,
    dye: file.dye,
    reel: file.reel,
    frame,
    winder: Winder.at_rest(loom, file.has_halted),
    loom,
    place: file.place,
    keeping: :from_file,
    has_moved_peg: false,
  }
}

fn loom_from(file: Written, frame: Frame) -> Loom fails Refusal {
  claim if has_sound_loom(file) { succeeds }

  if file.drawing.size != cell_count or file.weights.size != cell_count { fail :damaged }
  if not (fewest_pegs <= file.pegs.size <= most_pegs) { fail :peg_count }
  if file.pegs.any(((x, y)) => Millimeter.of(x) is none or Millimeter.of(y) is none) {
    fail :peg_off_board
  }

  if file.sequence.any(number => number < 1) { fail :no_such_peg }
  if file.supplied < 0 { fail :overdrawn }
  if file.supplied > most_supplied { fail :damaged }
  pegs = file.pegs.map(((x, y)) => Peg { x, y })
  route = file.sequence.map(number => number - 1)
  cells =
    List.filled_by(cell_count, at => Cell { wanted: file.drawing[at], weight: file.weights[at] })
  Loom.rewound(pegs, route, frame.fit(cells), file.thickness.gauge, file.supplied) catch misstep {
    fail refusal_for(misstep)
  }
}

// ## What the claims say

spec fn keeps_the_rules(piece: Piece) -> Bool {
  (pegs, route) = (piece.loom.pegs, piece.loom.route)
  2 <= pegs.size <= 400
    and pegs.all(peg => 0 <= peg.x < 512 and 0 <= peg.y < 512)
    and is_legal_route(route, pegs)
    and length_of(route, pegs) <= piece.loom.supplied
    and piece.loom.gauge == piece.thickness.gauge
    and 0 <= (piece.place else 0) < route.size
    and piece.winder.wound_at.size == route.size - 1
    and if piece.winder.halt is some(halt) { piece.loom.is_halted_by(halt) }
}

// This leaves out the winder, and which cells are in the frame, which follows from its outline.
spec fn is_same_piece(a: Piece, b: Piece) -> Bool {
  (a.picture, a.shape, a.peg_count, a.place) == (b.picture, b.shape, b.peg_count, b.place)
    and (a.thickness, a.dye, a.reel) == (b.thickness, b.dye, b.reel)
    and identical(a.frame.outline, b.frame.outline)
    and a.loom.has_same_thread(b.loom)
    and (a.loom.supplied, a.loom.spool) == (b.loom.supplied, b.loom.spool)
    and every at, cell in a.loom.cloth.cells {
      cell == Cell { ..b.loom.cloth.cells[at], is_in_frame: cell.is_in_frame }
    }
}

pub proof fn comes_back(piece: Piece) {
  require keeps_the_rules(piece) and piece.loom.supplied <= most_supplied
  claim if read(write(piece)) returns opened { is_same_piece(opened, piece) }

  // Whether its frame is let through depends on floats, and is only tested.
  claim if read(write(piece)) fails refusal { refusal == :bad_frame }

  if read(write(piece)) returns opened { one_description(written(piece), opened, piece) }
}

proof fn one_description(file: Written, a: Piece, b: Piece) {
  require describes(file, a) and describes(file, b) and a.loom.gauge == b.loom.gauge
  claim is_same_piece(a, b)
}

// Whether the file says just what this piece is.
spec fn describes(file: Written, piece: Piece) -> Bool {
  loom = piece.loom
  (file.picture, file.shape, file.peg_count) == (piece.picture, piece.shape, piece.peg_count)
    and (file.thickness, file.dye, file.reel) == (piece.thickness, piece.dye, piece.reel)
    and (file.supplied, file.place) == (loom.supplied, piece.place)
    and identical(piece.frame.outline, file.outline.map(((x, y)) => vec2(x, y)))
    and file.pegs.size == loom.pegs.size
    and (every k, peg in loom.pegs { file.pegs[k] == (peg.x, peg.y) })
    and file.sequence.size == loom.route.size
    and (every k, peg in loom.route { file.sequence[k] == peg + 1 })
    and every at, cell in loom.cloth.cells {
      file.drawing.get(at) == cell.wanted and file.weights.get(at) == cell.weight
    }
}

// Whether the file breaks no rule, leaving its frame aside.
spec fn is_sound(file: Written) -> Bool {
  has_sound_loom(file) and 0 <= (file.place else 0) < file.sequence.size
}

spec fn has_sound_loom(file: Written) -> Bool {
  if file.pegs.any(((x, y)) => not (0 <= x < 512 and 0 <= y < 512)) { return false }
  if file.sequence.any(number => number < 1) { return false }
  (pegs, route) = (file.pegs.map(((x, y)) => Peg { x, y }), file.sequence.map(number => number - 1))
  file.drawing.size == cell_count
    and file.weights.size == cell_count
    and 2 <= pegs.size <= 400
    and is_legal_route(route, pegs)
    and 0 <= length_of(route, pegs) <= file.supplied <= most_supplied
}
