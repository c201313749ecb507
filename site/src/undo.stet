// Undo: which of the pieces that are taken down, or have a peg moved, get an offer, and the offers.
import widgets/toasts
import ./piece { Piece }
import ./studio

// A stroke of the peg tool, or a drag of the slider, is one change that takes down many pieces.
pub data OpenChange { before: Piece, needs_undo: Bool = false }

// The piece that Undo would put back. It was replaced, unless one of its pegs was moved.
pub data Offer { piece: Piece, moved_peg: Int? = none }

pub var change: OpenChange? = none
pub var to_offer = List<Offer>()

// Begins a change, or adds to the one that's under way.
pub fn take_down(piece: Piece, is_work_lost: Bool) {
  spec begun = (old @change) else OpenChange { before: piece }
  claim identical(@to_offer, old @to_offer)

  // However long a change goes on, it keeps the piece from before it, and any Undo that it needs.
  claim @change is some(change) and identical(change.before, begun.before)
  claim if begun.needs_undo
      or is_work_lost
      or (begun.before.is_own() and piece.loom.route.size > 1) {
    @change?.needs_undo == true
  } else {
    @change?.needs_undo == false
  }

  var so_far = @change.take() else OpenChange { before: piece }
  if is_work_lost or (piece.loom.chord_count() > 0 and so_far.before.is_own()) {
    so_far.needs_undo = true
  }

  @change = so_far
}

// Undo is offered only now, since an offer could run out before a slow drag had ended.
pub fn finish_change() {
  claim @change is none
  claim if old @change is some(ended) and ended.needs_undo {
    identical(@to_offer, old @to_offer + [Offer { piece: ended.before }])
  } else {
    identical(@to_offer, old @to_offer)
  }

  if @change.take() is some(change) and change.needs_undo {
    @to_offer.push(Offer { piece: change.before })
  }
}

// A move always gets an offer, whoever's piece it is.
pub fn note_move(piece: Piece, peg: Int) {
  claim identical(@to_offer, old @to_offer + [Offer { piece, moved_peg: peg }])

  @to_offer.push(Offer { piece, moved_peg: peg })
}

task make_offers {
  loop {
    await until not @to_offer.is_empty()
    for offer in replace(edit @to_offer, []) { offer_to_restore(offer) }
  }
}

// Undo is a replacement too, so it offers to bring back whatever has been made since.
action offer_to_restore(offer: Offer) {
  overlap if running

  what_happened = if offer.moved_peg is some(peg) {
    "had peg {peg + 1} moved"
  } else {
    "was replaced"
  }

  notice = "Your piece of {offer.piece.loom.chord_count().with_noun("chord")} {what_happened}."
  if await toasts.show_with_button(notice, "Undo") { studio.close_guide_and_replace(offer.piece) }
}
