// Setting, pulling and moving pegs one at a time.
import shading { Vec2 }
import ./frame { Frame, center_of, has_room, is_on_board, peg_at }
import ./rules/board { Peg }
import ./rules/loom { Loom }

// Each peg adds to the work of choosing every chord.
pub const most_pegs = 400
pub const fewest_pegs = 2

// A touch this close to a peg is on it.
pub const grip: F32 = 4

// A click this close to a peg ties the thread to it.
const tying_reach: F32 = 20

fn nearest(pegs: [Peg], spot: Vec2) -> Int {
  require pegs.size > 0

  var best = 0
  for k, peg in pegs {
    if distance_to(peg, spot) < distance_to(pegs[best], spot) { best = k }
  }

  best
}

fn distance_to(peg: Peg, spot: Vec2) -> F32 { (center_of(peg) - spot).length() }

pub fn is_on_a_peg(pegs: [Peg], spot: Vec2) -> Bool {
  pegs.any(peg => distance_to(peg, spot) <= grip)
}

pub fn peg_to_move(pegs: [Peg], spot: Vec2) -> Int? {
  if is_on_a_peg(pegs, spot) { nearest(pegs, spot) } else { none }
}

pub fn peg_to_tie(pegs: [Peg], spot: Vec2) -> Int? {
  peg = nearest(pegs, spot)
  if distance_to(pegs[peg], spot) <= tying_reach { peg } else { none }
}

// New pegs go at the end of the list, so that the others keep their numbers.
pub fn set(edit pegs: List<Peg>, frame: Frame, spot: Vec2) {
  peg = peg_at(spot)
  if pegs.size < most_pegs and frame.holds(spot) and has_room(pegs, peg) { pegs.push(peg) }
}

pub fn pull(edit pegs: List<Peg>, spot: Vec2) {
  if pegs.size > fewest_pegs and is_on_a_peg(pegs, spot) { _ = pegs.remove(nearest(pegs, spot)) }
}

// Why a peg can't be moved. Each reason follows the word "since".
pub table Obstacle | reason: Str {
  off_frame        | "that spot is off the frame"
  crowded          | "that spot is too close to another peg"
  too_short        | "one of its chords would be under 20 mm long"
  overdrawn        | "the spool can't pay for its longer chords"
}

// Whether this is a new spot where the peg could be set, and to which its thread could follow.
pub spec fn can_move(loom: Loom, frame: Frame, peg: Int, spot: Vec2) -> Bool {
  opaque

  0 <= peg < loom.pegs.size
    and peg_at(spot) != loom.pegs[peg]
    and frame.holds(spot)
    and (every k, other in loom.pegs { k == peg or board.distance(peg_at(spot), other) >= 4 })
    and loom.can_stretch_to(peg, peg_at(spot))
}

// The loom once this peg has been let go at a spot, or none if that's where it already stands.
pub fn moved(loom: Loom, frame: Frame, peg: Int, spot: Vec2) -> Loom? fails Obstacle {
  require 0 <= peg < loom.pegs.size
  claim (succeeds and result is not none) == can_move(loom, frame, peg, spot)
  claim if succeeds and result is none { peg_at(spot) == loom.pegs[peg] }
  claim if succeeds and result is some(next) {
    next.is_move_of(loom, peg) and next.pegs[peg] == peg_at(spot)
  }

  (landing, is_allowed) = (peg_at(spot), frame.holds(spot))

  // A file can have a peg where none could be set, and leaving it there is no mistake. But any spot
  // off the board rounds to its edge, so one of those counts only if the frame allows it.
  if landing == loom.pegs[peg] and (is_allowed or is_on_board(spot)) { return none }
  if not is_allowed { fail :off_frame }
  if not has_room(loom.pegs[..peg], landing) or not has_room(loom.pegs[peg + 1..], landing) {
    fail :crowded
  }

  loom.with_peg_at(peg, landing) catch misstep {
    match misstep {
      :too_short => fail :too_short
      :overdrawn => fail :overdrawn
      :no_such_peg | :wound_twice => panic("a move leaves the route as it was")
    }
  }
}
