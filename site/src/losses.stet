// Which of the pieces that are taken down or adjusted get an offer of Undo.
import ./piece { Piece }

// A stroke of the peg tool, or a drag of the slider, is one change that takes down many pieces.
pub data Change { before: Piece, needs_undo: Bool = false }

// The piece that Undo would put back. It was replaced, unless one of its pegs was moved.
pub data Offer { piece: Piece, moved_peg: Int? = none }

pub type Losses { pub readonly change: Change? = none, pub readonly to_offer: List<Offer> = [] }

pub fn Losses.new() -> Losses { Losses {} }

// Begins a change, or adds to the one that's under way.
pub fn Losses.take_down(edit self, piece: Piece, is_work_lost: Bool) {
  spec begun = (old @change) else Change { before: piece }
  claim identical(@to_offer, old @to_offer)

  // However long a change goes on, it keeps the piece from before it, and any Undo that it needs.
  claim @change is some(change) and identical(change.before, begun.before)
  claim if begun.needs_undo
      or is_work_lost
      or (begun.before.is_own() and piece.loom.route.size > 1) {
    @change?.needs_undo == true
  } else {
    @change?.needs_undo == false
  }

  var so_far = @change.take() else Change { before: piece }
  if is_work_lost or (piece.loom.chord_count() > 0 and so_far.before.is_own()) {
    so_far.needs_undo = true
  }

  @change = so_far
}

// Undo is offered only now, since an offer could run out before a slow drag had ended.
pub fn Losses.finish_change(edit self) {
  claim @change is none
  claim if old @change is some(ended) and ended.needs_undo {
    identical(@to_offer, old @to_offer + [Offer { piece: ended.before }])
  } else {
    identical(@to_offer, old @to_offer)
  }

  if @change.take() is some(change) and change.needs_undo {
    @to_offer.push(Offer { piece: change.before })
  }
}

// A move always gets an offer, whoever's piece it is.
pub fn Losses.note_move(edit self, piece: Piece, peg: Int) {
  claim identical(@to_offer, old @to_offer + [Offer { piece, moved_peg: peg }])

  @to_offer.push(Offer { piece, moved_peg: peg })
}

pub fn Losses.take_offers(edit self) -> List<Offer> { replace(edit @to_offer, []) }
