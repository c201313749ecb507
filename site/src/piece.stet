// A piece is all that's on the easel, as one value, so that it can be taken down and put back.
import ./dye { Dye }
import ./frame { Frame, Shape }
import ./pictures/picture { Picture }
import ./rules/board { Peg }
import ./rules/brush { Dab }
import ./rules/cell { Cell, has_drawing }
import ./rules/loom { Loom }
import ./silk { Reel, Thickness }
import ./winder { Pace, Winder }

pub type PegCount = Int where 12 <= it <= 300

// Whether a piece has been kept or opened since its thread last came off.
pub type Keeping = unkept | from_file | on_shelf(Link)

// The shelf piece that a piece was last kept as or opened from, and how many chords that has.
pub data Link { id: Text, chords: Int }

// `picture` and `shape` are none once the artist has made the drawing or the frame their own.
// `place` is the chord that a person has got to in making it by hand, once they've chosen one.
// `has_moved_peg` lasts until the thread comes off, even if the peg is moved back.
pub data Piece {
  picture: Picture?,
  shape: Shape?,
  peg_count: PegCount,
  thickness: Thickness,
  dye: Dye,
  reel: Reel,
  frame: Frame,
  loom: Loom,
  winder: Winder,
  place: Int?,
  keeping: Keeping,
  has_moved_peg: Bool,
}

// What the page opens with.
pub fn first_piece() -> Piece {
  (frame, peg_count) = (Frame(:circle), 288)
  Piece {
    picture: :eye,
    shape: :circle,
    peg_count,
    thickness: :medium,
    dye: :soot,
    reel: :large,
    loom: strung(frame.pegs(peg_count), 0, frame.fit(Picture.eye.drawing()), :medium, :large),
    frame,
    winder: Winder(),
    place: none,
    keeping: :unkept,
    has_moved_peg: false,
  }
}

// A loom that has a full reel of this thread.
pub fn strung(
  take pegs: List<Peg>,
  start: Int,
  cells: [Cell],
  thickness: Thickness,
  reel: Reel,
) -> Loom {
  Loom(pegs, start, cells, thickness.gauge, reel.meters * 1000)
}

// The thread has been taken off the same pegs, and is still tied where it was.
pub spec fn is_unwound(was: Loom, now: Loom) -> Bool {
  now.pegs == was.pegs and now.route == [was.route[0]]
}

pub spec fn Piece.is_ready_to_wind(self) -> Bool {
  @loom.gauge == @thickness.gauge
    and @loom.spool == @reel.meters * 1000
    and @winder.halt is none
    and @winder.wound_at.is_empty()
    and @place is none
    and @keeping == :unkept
    and not @has_moved_peg
}

pub fn Piece.wind(edit self, pace: Pace, now: F32, seconds: F32) {
  @winder.work(edit @loom, pace, now, seconds)
}

// Returns whether the stroke changed a cell. If it didn't, it changes nothing else either.
pub fn Piece.brush(edit self, dabs: [Dab]) -> Bool {
  proved require every dab in dabs { dab.brush == dabs[0].brush }
  claim result == any dab in dabs { (old @loom).cloth.is_changed_by(dab) }
  claim result == (@loom.cloth.cells != old @loom.cloth.cells)
  claim @loom.has_same_thread(old @loom) and @loom.spool == old @loom.spool and @place == old @place
  claim if result { @picture is none and @winder.halt is none } else { identical(self, old self) }

  if not dabs.any(dab => @loom.cloth.is_changed_by(dab)) { return false }
  @loom.stroke(dabs)
  @winder.wake()
  @picture = none
  true
}

// The piece on a bare loom, without all that goes when the thread comes off.
fn Piece.started_on(self, loom: Loom) -> Piece {
  Piece { ..self, loom, winder: Winder(), place: none, keeping: :unkept, has_moved_peg: false }
}

// The piece started again on these pegs, with a full reel of its thread.
pub fn Piece.with_pegs(self, pegs: List<Peg>, start: Int) -> Piece {
  claim result.loom.pegs == pegs and result.loom.route == [start]
  claim has_drawing(result.loom.cloth.cells, @loom.cloth.cells)
  claim result.is_ready_to_wind() and result.thickness == @thickness and result.reel == @reel

  loom = strung(pegs, start, @frame.fit(@loom.cloth.cells), @thickness, @reel)
  @started_on(loom)
}

pub fn Piece.unwound(self) -> Piece { @with_pegs(@loom.pegs, @loom.route[0]) }

// The piece started again on another drawing, with the same pegs.
pub fn Piece.with_drawing(self, picture: Picture?, drawing: [Cell]) -> Piece {
  claim is_unwound(@loom, result.loom) and has_drawing(result.loom.cloth.cells, drawing)
  claim result.is_ready_to_wind()

  loom = strung(@loom.pegs, @loom.route[0], @frame.fit(drawing), @thickness, @reel)
  Piece { ..@started_on(loom), picture }
}

// The piece started again with new pegs all around this frame, and tied on at the first.
pub fn Piece.with_frame(self, shape: Shape?, frame: Frame) -> Piece {
  claim result.loom.route == [0] and has_drawing(result.loom.cloth.cells, @loom.cloth.cells)
  claim result.is_ready_to_wind()

  loom = strung(frame.pegs(@peg_count), 0, frame.fit(@loom.cloth.cells), @thickness, @reel)
  Piece { ..@started_on(loom), shape, frame }
}

// Whether the artist made its drawing, frame or pegs, has a place in it, has kept or opened it, or
// has moved one of its pegs.
pub fn Piece.is_own(self) -> Bool {
  @picture is none
    or @shape is none
    or @place is not none
    or @keeping != :unkept
    or @has_moved_peg
    or @has_own_pegs()
}

fn Piece.has_own_pegs(self) -> Bool { @loom.pegs != @frame.pegs(@peg_count) }

// The winder's timing makes no difference, and nor does having been kept or opened, or having had a
// peg moved.
pub fn Piece.differs_from(self, other: Piece) -> Bool {
  Piece { ..self, winder: other.winder, keeping: other.keeping, has_moved_peg: other.has_moved_peg }
    != other
}

// Whether the other piece lacks a drawing, a frame or pegs that the artist made. What's ready-made
// doesn't count, since it can be chosen again.
pub fn Piece.has_work_missing_from(self, other: Piece) -> Bool {
  (@picture is none and not @has_drawing_of(other))
    or (@shape is none and @frame != other.frame)
    or (@has_own_pegs() and @loom.pegs != other.loom.pegs)
}

fn Piece.has_drawing_of(self, other: Piece) -> Bool {
  (ours, theirs) = (@loom.cloth.cells, other.loom.cloth.cells)
  ours.size.all_below(at => {
    ours[at].wanted == theirs[at].wanted and ours[at].weight == theirs[at].weight
  })
}
