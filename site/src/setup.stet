// Setting up a piece's picture, frame, pegs and thread. Each of these takes the wound thread off.
import ./dye { Dye }
import ./frame { Frame, Shape }
import ./guide
import ./hand
import ./pictures/picture { Picture }
import ./piece { PegCount, Piece, is_unwound }
import ./rules/board { Peg }
import ./rules/cell { Cell, has_drawing }
import ./silk { Reel, Thickness }
import ./studio

// ## Starting the same piece again

pub fn unwind() {
  spec was = old studio.piece.loom
  claim is_unwound(was, studio.piece.loom)
    and has_drawing(studio.piece.loom.cloth.cells, was.cloth.cells)

  studio.replace_at_once(studio.piece.unwound())
}

// The thread stays tied to the same peg, unless that one has been pulled. This is one step of a
// stroke, which has to end with `undo.finish_change`.
pub fn set_pegs(pegs: List<Peg>) {
  spec was = old studio.piece.loom
  claim studio.piece.loom.pegs == pegs
    and has_drawing(studio.piece.loom.cloth.cells, was.cloth.cells)
  claim if pegs.has(was.knot()) {
    studio.piece.loom.knot() == was.knot()
  } else {
    studio.piece.loom.route == [0]
  }

  claim if pegs == was.pegs { identical(studio.piece.loom, was) }

  if pegs == studio.piece.loom.pegs { return }
  start = pegs.find(studio.piece.loom.pegs[studio.piece.loom.route[0]]) else 0
  studio.replace_during_drag(studio.piece.with_pegs(pegs, start))
}

pub fn tie_to(peg: Int) {
  spec was = old studio.piece.loom
  claim studio.piece.loom.pegs == was.pegs and studio.piece.loom.route == [peg]
  claim hand.tool == old hand.tool
  claim has_drawing(studio.piece.loom.cloth.cells, was.cloth.cells)

  studio.replace_at_once(studio.piece.with_pegs(studio.piece.loom.pegs, peg))
}

pub fn choose_thickness(chosen: Thickness) {
  spec was = old studio.piece.loom
  claim is_unwound(was, studio.piece.loom) and studio.piece.loom.gauge == chosen.gauge

  studio.replace_at_once(Piece { ..studio.piece, thickness: chosen }.unwound())
}

pub fn choose_reel(chosen: Reel) {
  spec was = old studio.piece.loom
  claim is_unwound(was, studio.piece.loom) and studio.piece.loom.spool == chosen.meters * 1000

  studio.replace_at_once(Piece { ..studio.piece, reel: chosen }.unwound())
}

// ## Replacing the drawing, the frame or all of the pegs

pub fn choose_picture(chosen: Picture) {
  spec was = old studio.piece.loom
  claim is_unwound(was, studio.piece.loom) and guide.step() is none

  studio.close_guide_and_replace(studio.piece.with_drawing(chosen, chosen.drawing()))
}

pub fn choose_drawing(drawing: [Cell]) {
  spec was = old studio.piece.loom
  claim is_unwound(was, studio.piece.loom) and has_drawing(studio.piece.loom.cloth.cells, drawing)
  claim guide.step() is none

  studio.close_guide_and_replace(studio.piece.with_drawing(none, drawing))
}

pub fn choose_shape(chosen: Shape) {
  spec was = old studio.piece.loom
  claim has_drawing(studio.piece.loom.cloth.cells, was.cloth.cells)

  studio.close_guide_and_replace(studio.piece.with_frame(chosen, Frame(chosen)))
}

pub fn choose_frame(traced: Frame) {
  spec was = old studio.piece.loom
  claim has_drawing(studio.piece.loom.cloth.cells, was.cloth.cells)

  studio.close_guide_and_replace(studio.piece.with_frame(none, traced))
}

// This is one step of a drag, which has to end with `undo.finish_change`.
pub fn set_peg_count(count: PegCount) {
  spec was = old studio.piece.loom
  claim has_drawing(studio.piece.loom.cloth.cells, was.cloth.cells)

  piece = studio.piece
  next = Piece { ..piece, peg_count: count }.with_frame(piece.shape, piece.frame)
  studio.replace_during_drag(next, is_work_lost: piece.has_work_missing_from(next))
}

// This is one change, so that one Undo takes all of it back.
pub fn choose_exhibit(picture: Picture, shape: Shape, dye: Dye) {
  drawn = Piece { ..studio.piece, dye }.with_drawing(picture, picture.drawing())
  studio.close_guide_and_replace(drawn.with_frame(shape, Frame(shape)))
}
