// A route is the list of pegs that the thread has visited, each by its index in the list of pegs.
// These functions say what follows from a route alone, for the loom's claims to use.
import ./board { Peg }
import ./cell { Light, bare, shaded }
import ./track { Gauge, Track }

pub spec fn is_route(route: [Int], pegs: [Peg]) -> Bool {
  route.size >= 1 and every peg in route { 0 <= peg < pegs.size }
}

// Whether the chord that ends at `route[step]` runs between these pegs, in either direction.
pub spec fn joins(route: [Int], step: Int, a: Int, b: Int) -> Bool {
  require 1 <= step < route.size

  (route[step - 1] == a and route[step] == b) or (route[step - 1] == b and route[step] == a)
}

pub spec fn has_chord(route: [Int], a: Int, b: Int) -> Bool {
  any step in 1..route.size { joins(route, step, a, b) }
}

// The thread that it takes to follow the route.
pub spec fn length_of(route: [Int], pegs: [Peg]) -> Int {
  require is_route(route, pegs)
  claim result >= 0

  last = route.size - 1
  if last == 0 { return 0 }
  length_of(route[..last], pegs) + board.distance(pegs[route[last - 1]], pegs[route[last]])
}

pub proof fn only_lengthens(route: [Int], pegs: [Peg], visits: Int) {
  require is_route(route, pegs) and 1 <= visits <= route.size
  claim length_of(route[..visits], pegs) <= length_of(route, pegs)

  if visits < route.size { only_lengthens(route[..route.size - 1], pegs, visits) }
}

// The light that's left in a cell once someone has followed the route over a bare cloth.
pub spec fn light_after(route: [Int], pegs: [Peg], gauge: Gauge, at: Int) -> Light {
  require is_route(route, pegs)

  last = route.size - 1
  if last == 0 { return bare }
  before = light_after(route[..last], pegs, gauge, at)
  chord = Track(pegs[route[last - 1]], pegs[route[last]], gauge)
  if chord.crosses(at) { shaded(before, chord.cover) } else { before }
}

// For each peg, whether the route already has a chord between it and `from`.
pub fn joined_to(from: Int, route: [Int], pegs: [Peg]) -> List<Bool> {
  proved require is_route(route, pegs)
  claim result.size == pegs.size
  claim every peg in 0..pegs.size { result[peg] == has_chord(route, from, peg) }

  var is_joined = List.filled(pegs.size, false)
  for step in 1..route.size {
    if route[step - 1] == from { is_joined[route[step]] = true }
    if route[step] == from { is_joined[route[step - 1]] = true }
  }

  is_joined
}
