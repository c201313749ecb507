// Setting up a piece's picture, frame, pegs and thread. Each of these takes the wound thread off.
import ./dye { Dye }
import ./frame { Frame, Shape }
import ./guide
import ./hand
import ./pictures/picture { Picture }
import ./piece { PegCount, Piece, is_unwound }
import ./rules/board { Peg }
import ./rules/cell { Cell, has_drawing }
import ./silk { Reel, Thickness }
import ./studio

live loom = studio.piece.loom

// ## Starting the same piece again

pub fn unwind() {
  claim is_unwound(old @loom, @loom) and has_drawing(@loom.cloth.cells, old @loom.cloth.cells)

  studio.replace_at_once(studio.piece.unwound())
}

// The thread stays tied to the same peg, unless that one has been pulled. This is one step of a
// stroke, which has to end with `undo.finish_change`.
pub fn set_pegs(pegs: List<Peg>) {
  claim @loom.pegs == pegs and has_drawing(@loom.cloth.cells, old @loom.cloth.cells)
  claim if pegs.has(old @loom.knot()) {
    @loom.knot() == old @loom.knot()
  } else {
    @loom.route == [0]
  }

  claim if pegs == old @loom.pegs { identical(@loom, old @loom) }

  if pegs == @loom.pegs { return }
  start = pegs.find(@loom.pegs[@loom.route[0]]) else 0
  studio.replace_during_drag(studio.piece.with_pegs(pegs, start))
}

pub fn tie_to(peg: Int) {
  claim @loom.pegs == old @loom.pegs and @loom.route == [peg]
  claim hand.tool == old hand.tool
  claim has_drawing(@loom.cloth.cells, old @loom.cloth.cells)

  studio.replace_at_once(studio.piece.with_pegs(@loom.pegs, peg))
}

pub fn choose_thickness(chosen: Thickness) {
  claim is_unwound(old @loom, @loom) and @loom.gauge == chosen.gauge

  studio.replace_at_once(Piece { ..studio.piece, thickness: chosen }.unwound())
}

pub fn choose_reel(chosen: Reel) {
  claim is_unwound(old @loom, @loom) and @loom.spool == chosen.meters * 1000

  studio.replace_at_once(Piece { ..studio.piece, reel: chosen }.unwound())
}

// ## Replacing the drawing, the frame or all of the pegs

pub fn choose_picture(chosen: Picture) {
  claim is_unwound(old @loom, @loom) and guide.step() is none

  studio.close_guide_and_replace(studio.piece.with_drawing(chosen, chosen.drawing()))
}

pub fn choose_drawing(drawing: [Cell]) {
  claim is_unwound(old @loom, @loom) and has_drawing(@loom.cloth.cells, drawing)
  claim guide.step() is none

  studio.close_guide_and_replace(studio.piece.with_drawing(none, drawing))
}

pub fn choose_shape(chosen: Shape) {
  claim has_drawing(@loom.cloth.cells, old @loom.cloth.cells)

  studio.close_guide_and_replace(studio.piece.with_frame(chosen, Frame(chosen)))
}

pub fn choose_frame(traced: Frame) {
  claim has_drawing(@loom.cloth.cells, old @loom.cloth.cells)

  studio.close_guide_and_replace(studio.piece.with_frame(none, traced))
}

// This is one step of a drag, which has to end with `undo.finish_change`.
pub fn set_peg_count(count: PegCount) {
  claim has_drawing(@loom.cloth.cells, old @loom.cloth.cells)

  piece = studio.piece
  next = Piece { ..piece, peg_count: count }.with_frame(piece.shape, piece.frame)
  studio.replace_during_drag(next, is_work_lost: piece.has_work_missing_from(next))
}

// This is one change, so that one Undo takes all of it back.
pub fn choose_exhibit(picture: Picture, shape: Shape, dye: Dye) {
  drawn = Piece { ..studio.piece, dye }.with_drawing(picture, picture.drawing())
  studio.close_guide_and_replace(drawn.with_frame(shape, Frame(shape)))
}
