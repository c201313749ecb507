// Setting and pulling pegs one at a time.
import shading { Vec2 }
import ./frame { Frame, center_of, has_room, peg_at }
import ./rules/board { Peg }

// Each peg adds to the work of choosing every chord.
pub const most_pegs = 400
pub const fewest_pegs = 2

// A touch this close to a peg is on it.
pub const grip: F32 = 4

// A click this close to a peg ties the thread to it.
const tying_reach: F32 = 20

fn nearest(pegs: [Peg], place: Vec2) -> Int {
  require pegs.size > 0

  var best = 0
  for k, peg in pegs {
    if distance_to(peg, place) < distance_to(pegs[best], place) { best = k }
  }

  best
}

fn distance_to(peg: Peg, place: Vec2) -> F32 { (center_of(peg) - place).length() }

pub fn is_on_a_peg(pegs: [Peg], place: Vec2) -> Bool {
  pegs.any(peg => distance_to(peg, place) <= grip)
}

pub fn peg_to_tie(pegs: [Peg], place: Vec2) -> Int? {
  peg = nearest(pegs, place)
  if distance_to(pegs[peg], place) <= tying_reach { peg } else { none }
}

// New pegs go at the end of the list, so that the others keep their numbers.
pub fn set(edit pegs: List<Peg>, frame: Frame, place: Vec2) {
  peg = peg_at(place)
  if pegs.size < most_pegs and frame.holds(place) and has_room(pegs, peg) { pegs.push(peg) }
}

pub fn pull(edit pegs: List<Peg>, place: Vec2) {
  if pegs.size > fewest_pegs and is_on_a_peg(pegs, place) { _ = pegs.remove(nearest(pegs, place)) }
}
