// The piece that's on the easel, and how it's being wound. Only this file can change the piece, and
// setup.stet works out the ones that replace it.
import shading { Vec2 }
import ./changes { Change, Tally }
import ./dye { Dye }
import ./frame { peg_at }
import ./guide
import ./hand
import ./pegging { Obstacle }
import ./piece { Link, Piece, first_piece }
import ./rules/brush { Dab }
import ./tour
import ./undo
import ./winder { Pace }

pub const top_up_meters = 250

// The page follows each field by itself, so winding redraws no view that only reads, say, the dye.
pub var piece = first_piece()
pub var pace = Pace.steady
pub var is_paused = false
pub var tally = Tally()

// The seconds for which the page has been showing. An F32 would stop counting after a few days.
var clock = 0.0
pub live now = F32(@clock)
pub var brushed_at: F32? = none

// Call this for every change to the piece. changes.stet says which kind to give.
fn note(change: Change) {
  // Callers' proofs need to be told what this leaves alone, as well as what it does.
  claim identical(@piece, old @piece) and @is_paused == old @is_paused
  claim identical(undo.change, old undo.change) and identical(undo.to_offer, old undo.to_offer)
  claim hand.tool == old hand.tool and guide.is_open == old guide.is_open
  claim @tally.editions == old @tally.editions + if change.is_edition { 1 } else { 0 }
  claim @tally.revisions == old @tally.revisions + if change.is_revision { 1 } else { 0 }
  claim tour.is_running == (old tour.is_running and not change.ends_tour)

  @tally.count(change)
  if change.ends_tour { tour.end() }
}

// ## Changes that leave the wound thread on

pub fn advance(seconds: F32) {
  claim if @is_paused {
    identical(@piece.loom, old @piece.loom)
  } else {
    @piece.loom.continues(old @piece.loom)
  }

  claim @piece.place == old @piece.place

  @clock += F64(seconds)
  if @is_paused {
    @piece.winder.coast(seconds)
  } else if @piece.winder.halt is none {
    @piece.wind(@pace, @now, seconds)
  }
}

pub fn set_pace(chosen: Pace) {
  claim identical(@piece.loom, old @piece.loom) and @pace == chosen and not @is_paused

  @pace = chosen
  ask_to_wind()
}

// The artist wants the thread to go on, so the browser keeps its chords over another tab's work.
pub fn ask_to_wind() {
  claim identical(@piece.loom, old @piece.loom) and @pace == old @pace and not @is_paused

  @is_paused = false
  note(:asked_to_wind)
}

// A thread that's let go by this, as when the guide closes, goes on unasked, and its chords don't
// replace another tab's work.
pub fn set_paused(is_wanted: Bool) {
  claim identical(@piece.loom, old @piece.loom) and @is_paused == is_wanted

  @is_paused = is_wanted
}

pub fn choose_dye(chosen: Dye) {
  claim identical(@piece.loom, old @piece.loom) and @piece.dye == chosen
  claim (@tally.revisions != old @tally.revisions) == (chosen != old @piece.dye)

  if chosen == @piece.dye { return }
  @piece.dye = chosen
  note(:tweaked)
}

pub fn set_place(chord: Int) {
  claim identical(@piece.loom, old @piece.loom) and @piece.place == chord
  claim @is_paused == old @is_paused
  claim (@tally.revisions != old @tally.revisions) == (old @piece.place != chord)

  if @piece.place == chord { return }
  @piece.place = chord
  note(:tweaked)
}

// The browser takes a moment to keep a piece, and its thread may have come off by then.
pub fn link_to(link: Link, kept: Piece) {
  claim identical(@piece.loom, old @piece.loom) and @piece.place == old @piece.place
  claim @piece.keeping
    == if @piece.loom.continues(kept.loom) { :on_shelf(link) } else { old @piece.keeping }

  loom = @piece.loom
  if loom.pegs != kept.loom.pegs or loom.gauge != kept.loom.gauge { return }
  if loom.route[..min(kept.loom.route.size, loom.route.size)] != kept.loom.route { return }
  @piece.keeping = :on_shelf(link)
  note(:kept_or_opened)
}

pub fn top_up() {
  claim @piece.loom.has_same_thread(old @piece.loom) and @piece.winder.halt is none
  claim @piece.loom.spool == old @piece.loom.spool + top_up_meters * 1000
    and @piece.place == old @piece.place
  claim @tally.revisions > old @tally.revisions

  @piece.loom.add_thread(top_up_meters * 1000)
  @piece.winder.wake()
  note(:tweaked)
}

pub fn brush(dabs: [Dab]) {
  proved require every dab in dabs { dab.brush == dabs[0].brush }
  claim @piece.loom.has_same_thread(old @piece.loom)
    and @piece.loom.spool == old @piece.loom.spool
    and @piece.place == old @piece.place
  claim (@piece.loom.cloth.cells != old @piece.loom.cloth.cells)
    == any dab in dabs { (old @piece.loom).cloth.is_changed_by(dab) }

  // A stroke counts as a change just when it changes a cell.
  claim (@tally.revisions != old @tally.revisions)
    == (@piece.loom.cloth.cells != old @piece.loom.cloth.cells)
  claim if @piece.loom.cloth.cells == old @piece.loom.cloth.cells {
    @tally == old @tally
      and @piece.picture == old @piece.picture
      and identical(@piece.winder, old @piece.winder)
      and tour.is_running == old tour.is_running
  } else {
    // A halted thread looks again, since the brush may have given it somewhere to go.
    @tally.editions > old @tally.editions
      and @piece.picture is none
      and @piece.winder.halt is none
      and not tour.is_running
  }

  if not @piece.brush(dabs) { return }
  @brushed_at = @now
  note(:reworked)
}

pub fn move_peg(peg: Int, to: Vec2) fails Obstacle {
  spec is_made = pegging.can_move(old @piece.loom, old @piece.frame, peg, to)
  claim if is_made {
    succeeds
      and @piece.loom.is_move_of(old @piece.loom, peg)
      and @piece.loom.pegs[peg] == peg_at(to)
  } else {
    identical(@piece, old @piece)
  }

  claim if is_made {
    @piece.winder.halt is none
      and @tally.editions > old @tally.editions
      and @piece.has_moved_peg
      and not tour.is_running
  } else {
    @tally == old @tally and tour.is_running == old tour.is_running
  }

  // Whatever comes of it, a maker can go on from where they were, in the same sequence.
  claim @piece.loom.route == old @piece.loom.route
    and @piece.place == old @piece.place
    and @is_paused == old @is_paused
  claim @piece.keeping == old @piece.keeping

  claim undo.to_offer.size == old undo.to_offer.size + if is_made { 1 } else { 0 }
  claim if is_made and undo.to_offer.last() is some(offer) {
    identical(offer.piece.loom, old @piece.loom) and offer.piece.place == old @piece.place
  }

  next = pegging.moved(@piece.loom, @piece.frame, peg, to) else return

  // Even with the peg back where it was, by hand or by Undo, the browser has to keep the piece.
  @piece.has_moved_peg = true
  undo.note_move(@piece, peg)
  @piece.loom = next
  @piece.winder.wake()
  note(:reworked)
}

// ## Replacing the piece, which is how thread comes off

// Puts up a piece that was kept. A halted one isn't paused, so that it answers a brush or a top-up.
pub fn open(kept: Piece) {
  claim identical(@piece, kept)
  claim @is_paused == (kept.winder.halt is none) and not tour.is_running

  close_guide_and_replace(kept)
  @is_paused = kept.winder.halt is none
  note(:kept_or_opened)
}

// This is for whatever can come while the guide is open on the piece, such as a photo or an Undo.
pub fn close_guide_and_replace(next: Piece) {
  claim identical(@piece, next)
  claim @tally.editions > old @tally.editions and guide.step() is none

  guide.close()
  replace_at_once(next)
}

// This is for a control that makes its whole change at once, and so has its own offer of Undo. Any
// drag that's under way gets its offer first.
pub fn replace_at_once(next: Piece) {
  claim identical(@piece, next)
  claim @tally.editions > old @tally.editions
  claim hand.tool == old hand.tool and guide.is_open == old guide.is_open

  // Thread never comes off the artist's own piece unless it's kept for Undo, with its place.
  spec was_own = old (@piece.picture is none
    or @piece.shape is none
    or @piece.place is not none
    or @piece.keeping != :unkept
    or @piece.has_moved_peg
    or @piece.loom.pegs != @piece.frame.pegs(@piece.peg_count))
  claim if was_own and old @piece.loom.route.size > 1 {
    undo.to_offer.last() is some(offer)
      and identical(offer.piece.loom, old @piece.loom)
      and offer.piece.place == old @piece.place
  }

  undo.finish_change()
  replace_during_drag(next, is_work_lost: @piece.has_work_missing_from(next))
  undo.finish_change()
}

// This is for each step of a drag, whose one offer of Undo comes at `undo.finish_change`. The two
// functions above go through it too, so it's the only way that thread comes off.
pub fn replace_during_drag(next: Piece, is_work_lost: Bool = false) {
  claim identical(@piece, next)
  claim @tally.editions > old @tally.editions and not tour.is_running
  claim hand.tool == old hand.tool and guide.is_open == old guide.is_open

  note(if @piece.differs_from(next) { :reworked } else { :replaced_by_same })
  undo.take_down(@piece, is_work_lost)
  @piece = next
}
