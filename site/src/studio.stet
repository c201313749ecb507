// The page's state: the piece that's on the easel, and the settings that it's being wound by.
import widgets/toasts
import ./dye { Dye }
import ./frame { Frame, Shape }
import ./guide
import ./pictures/picture { Picture }
import ./rules/board { Peg }
import ./rules/brush { Dab }
import ./rules/cell { Cell, has_drawing }
import ./rules/loom { Loom }
import ./silk { Reel, Thickness }
import ./winder { Pace, Winder }

pub type PegCount = Int where 12 <= it <= 300

pub const top_up_meters = 250

// These are none once the artist has made the picture or the frame their own.
pub var picture: Picture? = Picture.eye
pub var shape: Shape? = Shape.circle

pub var peg_count: PegCount = 288
pub var thickness = Thickness.medium
pub var dye = Dye.soot
pub var reel = Reel.large
pub var pace = Pace.steady
pub var is_paused = false

pub var frame = Frame(:circle)
pub var loom = strung(@frame.pegs(@peg_count), 0, Picture.eye.drawing())
pub var winder = Winder()

// This goes up whenever the drawing changes.
pub var edition = 0

// The seconds for which the page has been showing. An F32 would stop counting after a few days.
var clock = 0.0
pub live now = F32(@clock)
pub var brushed_at: F32? = none

fn strung(pegs: List<Peg>, start: Int, drawing: [Cell]) -> Loom {
  Loom(pegs, start, @frame.fit(drawing), @thickness.gauge, @reel.meters * 1000)
}

// ## Changes that leave the wound thread on

pub fn advance(seconds: F32) {
  claim if @is_paused { identical(@loom, old @loom) } else { @loom.continues(old @loom) }

  @clock += F64(seconds)
  if @is_paused {
    @winder.coast(seconds)
  } else if @winder.halt is none {
    @winder.work(edit @loom, @pace, @now, seconds)
  }
}

pub fn set_pace(chosen: Pace) {
  claim identical(@loom, old @loom) and @pace == chosen and not @is_paused

  (@pace, @is_paused) = (chosen, false)
}

pub fn set_paused(is_wanted: Bool) {
  claim identical(@loom, old @loom) and @is_paused == is_wanted

  @is_paused = is_wanted
}

pub fn choose_dye(chosen: Dye) {
  claim identical(@loom, old @loom) and @dye == chosen

  @dye = chosen
}

pub fn top_up() {
  claim @loom.has_same_thread(old @loom) and @winder.halt is none
  claim @loom.spool == old @loom.spool + top_up_meters * 1000

  @loom.add_thread(top_up_meters * 1000)
  @winder.wake()
}

pub fn brush(dabs: [Dab]) {
  claim @loom.has_same_thread(old @loom) and @loom.spool == old @loom.spool

  // A halted thread looks again, since the brush may have given it somewhere to go.
  claim dabs.is_empty() or @winder.halt is none

  // The tour and the scene both go by the edition to know that the piece has been changed.
  claim dabs.is_empty() or @edition > old @edition

  if dabs.is_empty() { return }
  @loom.stroke(dabs)
  @winder.wake()
  @edition += 1
  (@picture, @brushed_at) = (none, @now)
}

// ## Changes that take the thread off, and start again

// The thread has been taken off the same pegs, and is still tied where it was.
spec fn is_unwound(was: Loom, now: Loom) -> Bool {
  now.pegs == was.pegs and now.route == [was.route[0]]
}

fn restring(pegs: List<Peg>, start: Int, drawing: [Cell]) {
  claim @loom.pegs == pegs and @loom.route == [start] and has_drawing(@loom.cloth.cells, drawing)
  claim @loom.gauge == @thickness.gauge and @loom.spool == @reel.meters * 1000
  claim @edition > old @edition and @winder.halt is none and @winder.wound_at.is_empty()

  @loom = strung(pegs, start, drawing)
  @winder = Winder()
  @edition += 1
}

pub fn unwind() {
  claim is_unwound(old @loom, @loom) and has_drawing(@loom.cloth.cells, old @loom.cloth.cells)

  restring(@loom.pegs, @loom.route[0], @loom.cloth.cells)
}

pub fn choose_picture(chosen: Picture) {
  claim is_unwound(old @loom, @loom)

  choose_drawing(chosen.drawing())
  @picture = chosen
}

pub fn choose_drawing(drawing: [Cell]) {
  claim is_unwound(old @loom, @loom)
    and has_drawing(@loom.cloth.cells, drawing)
    and guide.step is none

  was = @loom
  if @picture is none { offer_to_restore(was.cloth.cells) }
  hang(drawing, was)
}

// Starts this drawing on the same pegs as a loom's, tied on at the same one.
fn hang(drawing: [Cell], was: Loom) {
  claim is_unwound(was, @loom) and has_drawing(@loom.cloth.cells, drawing) and guide.step is none

  // A photo can be dropped, or Undo pressed, while the guide is open on the piece.
  guide.close()
  @picture = none
  restring(was.pegs, was.route[0], drawing)
}

// A ready-made picture can be chosen again, but the artist's own would be lost to one click.
action offer_to_restore(drawing: List<Cell>) {
  overlap if running

  if await toasts.show_with_button("Your drawing was replaced.", "Undo") { hang(drawing, @loom) }
}

pub fn choose_shape(chosen: Shape) {
  claim has_drawing(@loom.cloth.cells, old @loom.cloth.cells)

  (@shape, @frame) = (chosen, Frame(chosen))
  set_peg_count(@peg_count)
}

pub fn set_peg_count(count: PegCount) {
  claim has_drawing(@loom.cloth.cells, old @loom.cloth.cells)

  @peg_count = count
  restring(@frame.pegs(count), 0, @loom.cloth.cells)
}

pub fn choose_frame(traced: Frame) {
  claim has_drawing(@loom.cloth.cells, old @loom.cloth.cells)

  (@shape, @frame) = (none, traced)
  set_peg_count(@peg_count)
}

// The thread stays tied to the same peg, unless that one has been pulled.
pub fn set_pegs(pegs: List<Peg>) {
  claim @loom.pegs == pegs and has_drawing(@loom.cloth.cells, old @loom.cloth.cells)
  claim if pegs.has(old @loom.knot()) {
    @loom.knot() == old @loom.knot()
  } else {
    @loom.route == [0]
  }

  claim if pegs == old @loom.pegs { identical(@loom, old @loom) }

  if pegs == @loom.pegs { return }
  restring(pegs, pegs.find(@loom.pegs[@loom.route[0]]) else 0, @loom.cloth.cells)
}

pub fn tie_to(peg: Int) {
  claim @loom.pegs == old @loom.pegs and @loom.route == [peg]
  claim has_drawing(@loom.cloth.cells, old @loom.cloth.cells)

  restring(@loom.pegs, peg, @loom.cloth.cells)
}

pub fn choose_thickness(chosen: Thickness) {
  claim is_unwound(old @loom, @loom) and @loom.gauge == chosen.gauge

  @thickness = chosen
  unwind()
}

pub fn choose_reel(chosen: Reel) {
  claim is_unwound(old @loom, @loom) and @loom.spool == chosen.meters * 1000

  @reel = chosen
  unwind()
}
