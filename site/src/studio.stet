// The page's state: the piece that's on the easel, and the settings that it's being wound by.
import shading { Vec2 }
import widgets/toasts
import ./changes { Change, Tally }
import ./dye { Dye }
import ./frame { Frame, Shape, peg_at }
import ./guide
import ./hand
import ./losses { Losses, Offer }
import ./pegging { Obstacle }
import ./pictures/picture { Picture }
import ./piece { Keeping, Link, PegCount, Piece, is_unwound, strung }
import ./rules/board { Peg }
import ./rules/brush { Dab }
import ./rules/cell { Cell, has_drawing }
import ./silk { Reel, Thickness }
import ./tour
import ./winder { Pace, Winder }

pub const top_up_meters = 250

// These are none once the artist has made the picture or the frame their own.
pub var picture: Picture? = Picture.eye
pub var shape: Shape? = Shape.circle

pub var peg_count: PegCount = 288
pub var thickness = Thickness.medium
pub var dye = Dye.soot
pub var reel = Reel.large
pub var pace = Pace.steady
pub var is_paused = false

pub var frame = Frame(:circle)

pub var loom =
  strung(@frame.pegs(@peg_count), 0, @frame.fit(Picture.eye.drawing()), @thickness, @reel)

pub var winder = Winder()

// The chord that a person has got to in making the piece by hand, once they've chosen one.
pub var place: Int? = none

pub var keeping = Keeping.unkept

pub var tally = Tally()

// The seconds for which the page has been showing. An F32 would stop counting after a few days.
var clock = 0.0
pub live now = F32(@clock)
pub var brushed_at: F32? = none

// Call this for every change to the piece. changes.stet says which kind to give.
fn note(change: Change) {
  @tally.count(change)
  if change.ends_tour { tour.end() }
}

// ## Changes that leave the wound thread on

pub fn advance(seconds: F32) {
  claim if @is_paused { identical(@loom, old @loom) } else { @loom.continues(old @loom) }
  claim @place == old @place

  @clock += F64(seconds)
  if @is_paused {
    @winder.coast(seconds)
  } else if @winder.halt is none {
    @winder.work(edit @loom, @pace, @now, seconds)
  }
}

pub fn set_pace(chosen: Pace) {
  claim identical(@loom, old @loom) and @pace == chosen and not @is_paused

  @pace = chosen
  ask_to_wind()
}

// The artist wants the thread to go on, so the browser keeps its chords over another tab's work.
pub fn ask_to_wind() {
  claim identical(@loom, old @loom) and @pace == old @pace and not @is_paused

  @is_paused = false
  note(:asked_to_wind)
}

// A thread that's let go by this, as when the guide closes, goes on unasked, and its chords don't
// replace another tab's work.
pub fn set_paused(is_wanted: Bool) {
  claim identical(@loom, old @loom) and @is_paused == is_wanted

  @is_paused = is_wanted
}

pub fn choose_dye(chosen: Dye) {
  claim identical(@loom, old @loom) and @dye == chosen
  claim (@tally.revisions != old @tally.revisions) == (chosen != old @dye)

  if chosen == @dye { return }
  @dye = chosen
  note(:tweaked)
}

pub fn set_place(chord: Int) {
  claim identical(@loom, old @loom) and @place == chord
  claim (@tally.revisions != old @tally.revisions) == (old @place != chord)

  if @place == chord { return }
  @place = chord
  note(:tweaked)
}

// The browser takes a moment to keep a piece, and its thread may have come off by then.
pub fn link_to(link: Link, kept: Piece) {
  claim identical(@loom, old @loom) and @place == old @place
  claim @keeping == if @loom.continues(kept.loom) { :on_shelf(link) } else { old @keeping }

  if @loom.pegs != kept.loom.pegs or @loom.gauge != kept.loom.gauge { return }
  if @loom.route[..min(kept.loom.route.size, @loom.route.size)] != kept.loom.route { return }
  @keeping = :on_shelf(link)
  note(:kept_or_opened)
}

pub fn top_up() {
  claim @loom.has_same_thread(old @loom) and @winder.halt is none
  claim @loom.spool == old @loom.spool + top_up_meters * 1000 and @place == old @place
  claim @tally.revisions > old @tally.revisions

  @loom.add_thread(top_up_meters * 1000)
  @winder.wake()
  note(:tweaked)
}

pub fn brush(dabs: [Dab]) {
  proved require every dab in dabs { dab.brush == dabs[0].brush }
  claim @loom.has_same_thread(old @loom) and @loom.spool == old @loom.spool and @place == old @place
  claim (@loom.cloth.cells != old @loom.cloth.cells)
    == any dab in dabs { (old @loom).cloth.is_changed_by(dab) }

  // A stroke counts as a change just when it changes a cell.
  claim (@tally.revisions != old @tally.revisions) == (@loom.cloth.cells != old @loom.cloth.cells)
  claim if @loom.cloth.cells == old @loom.cloth.cells {
    @tally == old @tally
      and @picture == old @picture
      and identical(@winder, old @winder)
      and tour.is_running == old tour.is_running
  } else {
    // A halted thread looks again, since the brush may have given it somewhere to go.
    @tally.editions > old @tally.editions
      and @picture is none
      and @winder.halt is none
      and not tour.is_running
  }

  if not dabs.any(dab => @loom.cloth.is_changed_by(dab)) { return }
  @loom.stroke(dabs)
  @winder.wake()
  (@picture, @brushed_at) = (none, @now)
  note(:reworked)
}

pub fn move_peg(peg: Int, to: Vec2) fails Obstacle {
  spec is_made = pegging.can_move(old @loom, old @frame, peg, to)
  claim if is_made {
    succeeds and @loom.is_move_of(old @loom, peg) and @loom.pegs[peg] == peg_at(to)
  } else {
    identical(@loom, old @loom) and identical(@winder, old @winder) and @keeping == old @keeping
  }

  claim if is_made {
    @winder.halt is none
      and @tally.editions > old @tally.editions
      and @keeping != :unkept
      and not tour.is_running
  } else {
    @tally == old @tally and tour.is_running == old tour.is_running
  }

  // Whatever comes of it, a maker can go on from where they were, in the same sequence.
  claim @loom.route == old @loom.route and @place == old @place and @is_paused == old @is_paused
  claim if old @keeping != :unkept { @keeping == old @keeping }

  claim @losses.to_offer.size == old @losses.to_offer.size + if is_made { 1 } else { 0 }
  claim if is_made and @losses.to_offer.last() is some(offer) {
    identical(offer.piece.loom, old @loom) and offer.piece.place == old @place
  }

  next = pegging.moved(@loom, @frame, peg, to) else return

  // Even with the peg back where it was, by hand or by Undo, the browser has to keep the piece.
  if @keeping == :unkept { @keeping = :adjusted }
  @losses.note_move(on_easel(), peg)
  @loom = next
  @winder.wake()
  note(:reworked)
}

// ## Changes that take the thread off, and start again

pub fn unwind() {
  claim is_unwound(old @loom, @loom) and has_drawing(@loom.cloth.cells, old @loom.cloth.cells)

  restring(on_easel().unwound())
}

// The thread stays tied to the same peg, unless that one has been pulled. This is one step of a
// stroke, which has to end with `finish_change`.
pub fn set_pegs(pegs: List<Peg>) {
  claim @loom.pegs == pegs and has_drawing(@loom.cloth.cells, old @loom.cloth.cells)
  claim if pegs.has(old @loom.knot()) {
    @loom.knot() == old @loom.knot()
  } else {
    @loom.route == [0]
  }

  claim if pegs == old @loom.pegs { identical(@loom, old @loom) }

  if pegs == @loom.pegs { return }
  put_up(on_easel().with_pegs(pegs, pegs.find(@loom.pegs[@loom.route[0]]) else 0))
}

pub fn tie_to(peg: Int) {
  claim @loom.pegs == old @loom.pegs and @loom.route == [peg]
  claim hand.tool == old hand.tool
  claim has_drawing(@loom.cloth.cells, old @loom.cloth.cells)

  restring(on_easel().with_pegs(@loom.pegs, peg))
}

pub fn choose_thickness(chosen: Thickness) {
  claim is_unwound(old @loom, @loom) and @loom.gauge == chosen.gauge

  restring(Piece { ..on_easel(), thickness: chosen }.unwound())
}

pub fn choose_reel(chosen: Reel) {
  claim is_unwound(old @loom, @loom) and @loom.spool == chosen.meters * 1000

  restring(Piece { ..on_easel(), reel: chosen }.unwound())
}

// ## Changes that replace the drawing, the frame or all of the pegs

pub fn choose_picture(chosen: Picture) {
  claim is_unwound(old @loom, @loom) and guide.step() is none

  replace_piece(on_easel().with_drawing(chosen, chosen.drawing()))
}

pub fn choose_drawing(drawing: [Cell]) {
  claim is_unwound(old @loom, @loom) and has_drawing(@loom.cloth.cells, drawing)
  claim guide.step() is none

  replace_piece(on_easel().with_drawing(none, drawing))
}

pub fn choose_shape(chosen: Shape) {
  claim has_drawing(@loom.cloth.cells, old @loom.cloth.cells)

  replace_piece(on_easel().with_frame(chosen, Frame(chosen)))
}

pub fn choose_frame(traced: Frame) {
  claim has_drawing(@loom.cloth.cells, old @loom.cloth.cells)

  replace_piece(on_easel().with_frame(none, traced))
}

// This is one step of a drag, which has to end with `finish_change`.
pub fn set_peg_count(count: PegCount) {
  claim has_drawing(@loom.cloth.cells, old @loom.cloth.cells)

  next = Piece { ..on_easel(), peg_count: count }.with_frame(@shape, @frame)
  put_up(next, is_work_lost: on_easel().has_work_missing_from(next))
}

// This is one change, so that one Undo takes all of it back.
pub fn choose_exhibit(picture: Picture, shape: Shape, dye: Dye) {
  dyed = Piece { ..on_easel(), dye }
  replace_piece(dyed.with_drawing(picture, picture.drawing()).with_frame(shape, Frame(shape)))
}

// Puts up a piece that was kept. A halted one isn't paused, so that it answers a brush or a top-up.
pub fn open(kept: Piece) {
  claim identical(@loom, kept.loom) and identical(@winder, kept.winder) and @place == kept.place
  claim @is_paused == (kept.winder.halt is none) and not tour.is_running

  replace_piece(kept)
  @is_paused = kept.winder.halt is none
  note(:kept_or_opened)
}

fn replace_piece(next: Piece) {
  claim identical(@loom, next.loom) and identical(@winder, next.winder) and @place == next.place
  claim @tally.editions > old @tally.editions and guide.step() is none

  // A photo can be dropped, or Undo pressed, while the guide is open on the piece.
  guide.close()
  restring(next)
}

// ## Undo

var losses = Losses()

pub fn on_easel() -> Piece {
  Piece {
    picture: @picture,
    shape: @shape,
    peg_count: @peg_count,
    thickness: @thickness,
    dye: @dye,
    reel: @reel,
    frame: @frame,
    loom: @loom,
    winder: @winder,
    place: @place,
    keeping: @keeping,
  }
}

// Makes a whole change at once. Any drag that's under way gets its own offer first.
fn restring(next: Piece) {
  claim identical(@loom, next.loom) and identical(@winder, next.winder) and @place == next.place
  claim @tally.editions > old @tally.editions

  // Thread never comes off the artist's own piece unless it's kept for Undo, with its place.
  spec was_own = old (@picture is none
    or @shape is none
    or @place is not none
    or @keeping != :unkept
    or @loom.pegs != @frame.pegs(@peg_count))
  claim if was_own and old @loom.route.size > 1 {
    @losses.to_offer.last() is some(offer)
      and identical(offer.piece.loom, old @loom)
      and offer.piece.place == old @place
  }

  finish_change()
  put_up(next, is_work_lost: on_easel().has_work_missing_from(next))
  finish_change()
}

// This is the only way that thread comes off. It begins a change, or adds to the one under way.
fn put_up(next: Piece, is_work_lost: Bool = false) {
  claim identical(@loom, next.loom) and identical(@winder, next.winder) and @place == next.place
  claim @tally.editions > old @tally.editions and @keeping == next.keeping and not tour.is_running

  // Another piece never takes the place of the artist's last one.
  claim identical(@own_taken_down, old @own_taken_down)
    or (@own_taken_down is some(kept) and kept.is_own() and identical(kept.loom, old @loom))

  if on_easel().is_own() { @own_taken_down = on_easel() }
  note(if on_easel().differs_from(next) { :reworked } else { :replaced_by_same })
  @losses.take_down(on_easel(), is_work_lost)
  (@picture, @shape, @peg_count, @frame) = (next.picture, next.shape, next.peg_count, next.frame)
  (@thickness, @dye, @reel) = (next.thickness, next.dye, next.reel)
  (@loom, @winder, @place, @keeping) = (next.loom, next.winder, next.place, next.keeping)
}

pub fn finish_change() { @losses.finish_change() }

task make_offers {
  loop {
    await until not @losses.to_offer.is_empty()
    for offer in @losses.take_offers() { offer_to_restore(offer) }
  }
}

// Undo is a replacement too, so it offers to bring back whatever has been made since.
action offer_to_restore(offer: Offer) {
  overlap if running

  what_happened = if offer.moved_peg is some(peg) {
    "had peg {peg + 1} moved"
  } else {
    "was replaced"
  }

  notice = "Your piece of {offer.piece.loom.chord_count().with_noun("chord")} {what_happened}."
  if await toasts.show_with_button(notice, "Undo") { replace_piece(offer.piece) }
}

// ## The artist's last piece

// This is `Piece.is_own` for the easel, without placing all the pegs again in every frame.
pub live is_own = @picture is none
  or @shape is none
  or @place is not none
  or @keeping != :unkept
  or @loom.pegs != @even_pegs

live even_pegs = @frame.pegs(@peg_count)

// A piece may come down before the browser has kept the last change to it.
var own_taken_down: Piece? = none

pub fn last_own_piece() -> Piece? {
  if on_easel().is_own() { on_easel() } else { @own_taken_down }
}
