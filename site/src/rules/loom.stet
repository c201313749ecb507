// The loom has the pegs, the cloth and the spool, and is the only thing that can wind the thread.
import ./board { Peg, cell_count, distance }
import ./brush { Dab }
import ./cell { Cell, bare }
import ./cloth { Cloth }
import ./route { has_chord, is_route, joined_to, joins, length_of, light_after, only_lengthens }
import ./track { Gauge, Track }

// A shorter chord would only slip from one peg to its neighbor.
pub const shortest_chord = 20

// Why the thread can't go on.
pub type Halt = nothing_helps | spool_short

// Why a route from elsewhere can't be followed.
pub type Misstep = no_such_peg | too_short | wound_twice | overdrawn

// `supplied` is all the thread that has been put on the spool, and `spool` is what's left of it.
pub type Loom {
  pub readonly pegs: List<Peg>,
  pub readonly gauge: Gauge,
  pub readonly route: List<Int>,
  pub readonly cloth: Cloth,
  pub readonly supplied: Int,
  pub readonly spool: Int,
}
  claim is_route(@route, @pegs)
  // The spool is never overdrawn, and every millimeter is either on it or between the pegs.
  claim @spool >= 0 and @spool + length_of(@route, @pegs) == @supplied
  // The cloth has no darkness but what comes of following the route.
  claim every at, cell in @cloth.cells { cell.light == light_after(@route, @pegs, @gauge, at) }
  // No chord is too short, or is wound twice.
  claim every step in 1..@route.size {
    distance(@pegs[@route[step - 1]], @pegs[@route[step]]) >= shortest_chord
  }
  claim every later in 1..@route.size {
    every earlier in 1..later { not joins(@route, earlier, @route[later - 1], @route[later]) }
  }
  // Whatever is done to a loom, its pegs stay where they are, and so does the thread that's wound.
  claim every method { @continues(old self) }

// Ties the thread to the peg `start`, over a cloth that has this drawing.
pub fn Loom.new(
  take pegs: List<Peg>,
  start: Int,
  drawing: [Cell],
  gauge: Gauge,
  spool: Size,
) -> Loom {
  require 0 <= start < pegs.size and drawing.size == cell_count
  claim result.route == [start] and result.spool == spool and result.supplied == spool
  claim result.pegs == old pegs and result.gauge == gauge
  claim every at, cell in result.cloth.cells { cell == Cell { ..drawing[at], light: bare } }

  Loom { pegs, gauge, route: [start], cloth: Cloth(drawing), supplied: spool, spool }
}

pub spec fn is_legal_route(route: [Int], pegs: [Peg]) -> Bool {
  is_route(route, pegs) and every later in 1..route.size {
    distance(pegs[route[later - 1]], pegs[route[later]]) >= shortest_chord
      and every earlier in 1..later { not joins(route, earlier, route[later - 1], route[later]) }
  }
}

// Winds a route again. Its chords have to be legal and paid for, but they needn't be the best,
// since the drawing may have been brushed after they were chosen.
pub fn Loom.rewound(
  pegs: List<Peg>,
  route: [Int],
  drawing: [Cell],
  gauge: Gauge,
  supplied: Size,
) -> Loom fails Misstep {
  require drawing.size == cell_count
  claim succeeds == (is_legal_route(route, pegs) and length_of(route, pegs) <= supplied)
  claim if succeeds { result.pegs == pegs and result.route == route }
  claim if succeeds { result.gauge == gauge and result.supplied == supplied }
  claim if succeeds {
    every at, cell in result.cloth.cells { cell == Cell { ..drawing[at], light: cell.light } }
  }

  if route.is_empty() or route.any(peg => not (0 <= peg < pegs.size)) { fail :no_such_peg }
  var loom = Loom(pegs, route[0], drawing, gauge, supplied)
  var chords = Set<(Int, Int)>()
  for step in 1..route.size {
    invariant loom.pegs == pegs and loom.route == route[..step]
    invariant loom.gauge == gauge and loom.supplied == supplied
    invariant every at, cell in loom.cloth.cells {
      cell == Cell { ..drawing[at], light: cell.light }
    }

    invariant every a: Int {
      every b: Int {
        (chords.has((a, b)) or chords.has((b, a))) == has_chord(loom.route, a, b)
      }
    }

    proof only_lengthens(route, pegs, step + 1)
    (from, peg) = (route[step - 1], route[step])
    if loom.distance_to(peg) < shortest_chord { fail :too_short }
    if chords.has((from, peg)) or chords.has((peg, from)) { fail :wound_twice }
    if loom.distance_to(peg) > loom.spool { fail :overdrawn }
    chords.add((from, peg))
    loom.wind_to(peg)
  }

  loom
}

// A new loom that has this one's thread, with one peg standing at another spot.
pub fn Loom.with_peg_at(self, peg: Int, spot: Peg) -> Loom fails Misstep {
  require 0 <= peg < @pegs.size
  claim succeeds == @can_stretch_to(peg, spot)
  claim if succeeds { result.is_move_of(self, peg) and result.pegs[peg] == spot }

  var pegs = copy @pegs
  pegs[peg] = spot
  Loom.rewound(pegs, @route, @cloth.cells, @gauge, @supplied)
}

// Whether every wound chord would be long enough, and paid for, with the peg at this spot.
pub spec fn Loom.can_stretch_to(self, peg: Int, spot: Peg) -> Bool {
  require 0 <= peg < @pegs.size

  pegs = @pegs[..peg] + [spot] + @pegs[peg + 1..]
  length_of(@route, pegs) <= @supplied and every step in 1..@route.size {
    distance(pegs[@route[step - 1]], pegs[@route[step]]) >= shortest_chord
  }
}

// Whether this loom differs from an earlier one only in where that peg stands, and so in the light
// and what's left on the spool.
pub spec fn Loom.is_move_of(self, was: Loom, peg: Int) -> Bool {
  @route == was.route
    and (@gauge, @supplied) == (was.gauge, was.supplied)
    and @pegs.size == was.pegs.size
    and (every k, other in was.pegs { k == peg or @pegs[k] == other })
    and every at, cell in @cloth.cells { cell == Cell { ..was.cloth.cells[at], light: cell.light } }
}

// A claim about the page's vars needs to know that there's such a thing as a loom.
pub spec fn smallest_loom() -> Loom {
  Loom([Peg { x: 0, y: 0 }], 0, List.filled(cell_count, Cell {}), 1, 0)
}

// The peg where the thread is tied on.
pub spec fn Loom.knot(self) -> Peg { @pegs[@route[0]] }

// The peg where the thread is now.
pub fn Loom.tip(self) -> Int {
  claim @route.last() == result

  @route[@route.size - 1]
}

pub fn Loom.chord_count(self) -> Int { @route.size - 1 }

fn Loom.distance_to(self, peg: Int) -> Int {
  require 0 <= peg < @pegs.size

  distance(@pegs[@tip()], @pegs[peg])
}

fn Loom.track_to(self, peg: Int) -> Track {
  require 0 <= peg < @pegs.size

  Track(@pegs[@tip()], @pegs[peg], @gauge)
}

spec fn Loom.is_legal(self, peg: Int) -> Bool {
  0 <= peg < @pegs.size
    and @distance_to(peg) >= shortest_chord
    and not has_chord(@route, @tip(), peg)
}

spec fn Loom.score_of(self, peg: Int) -> Int {
  require 0 <= peg < @pegs.size

  @cloth.score(@track_to(peg))
}

// No legal move scores more than this one, and a tie goes to the first peg.
spec fn Loom.is_best(self, peg: Int) -> Bool {
  @is_legal(peg) and every other in 0..@pegs.size {
    if @is_legal(other) {
      @score_of(other) < @score_of(peg) or (@score_of(other) == @score_of(peg) and peg <= other)
    }
  }
}

spec fn Loom.can_be_helped(self) -> Bool {
  any peg in 0..@pegs.size { @is_legal(peg) and @score_of(peg) > 0 }
}

// What a chord from the tip to each peg would score, or none where it isn't legal.
pub fn Loom.scores(self) -> List<Int?> {
  claim result.size == @pegs.size
  claim every peg, score in result {
    score == if @is_legal(peg) { some(@score_of(peg)) } else { none }
  }

  is_joined = joined_to(@tip(), @route, @pegs)
  List.filled_by(@pegs.size, peg => {
    is_legal = not is_joined[peg] and @distance_to(peg) >= shortest_chord
    if is_legal { some(@cloth.score(@track_to(peg))) } else { none }
  })
}

// The peg that the thread wants to go to, or none if no move helps.
fn Loom.best_peg(self) -> Int? {
  claim (result is none) == not @can_be_helped()
  claim if result is some(peg) { @is_best(peg) and @score_of(peg) > 0 }

  first_best(@scores())
}

// The index of the first of the highest scores, or none if no score is above zero.
fn first_best(scores: [Int?]) -> Int? {
  claim (result is none) == every score in scores { (score else 0) <= 0 }
  claim if result is some(best) { leads(scores, best, scores.size) }

  var best: Int? = none, to_beat = 0
  for peg, score in scores {
    invariant if best is some(leader) {
      leads(scores, leader, peg) and scores[leader] == some(to_beat)
    } else {
      to_beat == 0 and every other in 0..peg { (scores[other] else 0) <= 0 }
    }

    if score is some(points) and points > to_beat { (best, to_beat) = (some(peg), points) }
  }

  best
}

spec fn leads(scores: [Int?], leader: Int, count: Int) -> Bool {
  0 <= leader < count <= scores.size
    and scores[leader] is some(top)
    and top > 0
    and every other in 0..count {
      points = scores[other] else 0
      points < top or (points == top and leader <= other)
    }
}

// Whether this is truly why the thread can't go on.
pub spec fn Loom.is_halted_by(self, halt: Halt) -> Bool {
  match halt {
    :nothing_helps => not @can_be_helped()
    :spool_short => any peg in 0..@pegs.size {
      @is_best(peg) and @score_of(peg) > 0 and @distance_to(peg) > @spool
    }
  }
}

// Whether this loom has all the thread that an earlier one had, on the same pegs.
pub spec fn Loom.continues(self, was: Loom) -> Bool {
  @pegs == was.pegs and @gauge == was.gauge and was.route.is_prefix_of(@route)
}

// The same, with no more wound since.
pub spec fn Loom.has_same_thread(self, was: Loom) -> Bool {
  @pegs == was.pegs and @gauge == was.gauge and @route == was.route
}

// Winds one chord, or else changes nothing and says why.
pub fn Loom.wind(edit self) -> Halt? {
  spec before = old self
  claim (result == some(:nothing_helps)) == not before.can_be_helped()
  claim if result is some(halt) { identical(self, before) and @is_halted_by(halt) }
  claim if result is none { @route == before.route + [@tip()] and before.is_best(@tip()) }
  claim @pegs == before.pegs and @gauge == before.gauge and @supplied == before.supplied

  // Whatever the scores say, a chord never makes the picture worse, and never alters the drawing.
  claim if result is none { @cloth.mismatch < before.cloth.mismatch }
  claim every at, was in before.cloth.cells {
    @cloth.cells[at] == Cell { ..was, light: @cloth.cells[at].light }
  }

  peg = @best_peg() else return :nothing_helps
  if @distance_to(peg) > @spool { return :spool_short }
  @wind_to(peg)
  none
}

fn Loom.wind_to(edit self, peg: Int) {
  proved require @is_legal(peg) and @distance_to(peg) <= @spool

  (length, chord) = (@distance_to(peg), @track_to(peg))
  @cloth.lay(chord)
  @route.push(peg)
  @spool -= length
}

pub fn Loom.dab(edit self, dab: Dab) {
  // The thread that's already wound stays, and nothing changes outside the brush.
  claim @route == old @route and @pegs == old @pegs and @spool == old @spool
  claim every at, was in old @cloth.cells { @cloth.cells[at].light == was.light }
  claim every at, was in old @cloth.cells { dab.covers(at) or @cloth.cells[at] == was }

  // Each cell under it moves the way that the brush says, unless it's outside the frame.
  claim every at, was in old @cloth.cells {
    if not was.is_in_frame {
      @cloth.cells[at] == was
    } else if dab.covers(at) {
      dab.brush.moves(was, @cloth.cells[at])
    }
  }

  // However much a cell is erased or relaxed, the thread never stops caring about it.
  claim every at, was in old @cloth.cells { @cloth.cells[at].is_in_frame == was.is_in_frame }

  @cloth.dab(dab)
}

// A stroke is a row of dabs.
pub fn Loom.stroke(edit self, dabs: [Dab]) {
  claim @has_same_thread(old self) and @spool == old @spool

  // A brush moves a cell only one way, so none of its dabs takes back what another has done.
  spec has_one_brush = every dab in dabs { dab.brush == dabs[0].brush }
  claim if has_one_brush and (any dab in dabs { (old @cloth).is_changed_by(dab) }) {
    @cloth.cells != old @cloth.cells
  }

  for k, dab in dabs {
    invariant @has_same_thread(old self) and @spool == old @spool
    invariant if has_one_brush {
      every at, was in old @cloth.cells {
        @cloth.cells[at] == was or dabs[0].brush.moves(was, @cloth.cells[at])
      }
    }

    invariant if has_one_brush and (any done in dabs[..k] { (old @cloth).is_changed_by(done) }) {
      @cloth.cells != old @cloth.cells
    }

    @dab(dab)
  }
}

pub fn Loom.add_thread(edit self, length: Size) {
  claim @spool == old @spool + length
  claim @route == old @route and @pegs == old @pegs and identical(@cloth, old @cloth)

  @supplied += length
  @spool += length
}
