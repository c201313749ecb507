// Finding room for pegs' numbers, on the board and on the template. Each is nearer to its own peg
// than to any other. Gaps are in millimeters, from a peg to the middle of its number.
import math { tau }
import shading { Vec2, direction, vec2 }
import ./frame { center_of, middle }
import ./rules/board { Peg }

// ## One number, among the pegs

// The roomiest spot that fits and is just `gap` from peg `k`, or none if another peg is as near.
fn spot_at_gap(pegs: [Peg], k: Int, gap: F32, fits: fn(Vec2) -> Bool) -> Vec2? {
  center = center_of(pegs[k])
  others = pegs.map(center_of).filter(other => 0 < (other - center).length() < gap * 3)
  outward = (center - middle).normalize_or_zero()

  // Where two sides have about as much room, the one that faces the board's edge wins.
  var best: Vec2? = none, best_score: F32 = 0
  for turn in 0..48 {
    heading = direction(F32(turn) / 48 * tau)
    spot = center + heading * gap
    score = room_at(spot, others, gap * 2) + heading.dot(outward) * gap * 0.1
    if score > best_score and fits(spot) { (best, best_score) = (spot, score) }
  }

  if room_at(try best, others, gap * 2) > gap + 0.2 { best } else { none }
}

// How far it is to the nearest of the others, up to a distance that's plenty.
fn room_at(spot: Vec2, others: [Vec2], plenty: F32) -> F32 {
  var room = plenty
  for other in others { room = min(room, (other - spot).length()) }
  room
}

// The same, but it comes closer in until it finds a spot. At worst that's on the peg.
pub fn spot_at_gap_or_closer(pegs: [Peg], k: Int, gap: F32, fits: fn(Vec2) -> Bool) -> Vec2 {
  if spot_at_gap(pegs, k, gap, fits) is some(spot) { return spot }
  if gap < 1 { center_of(pegs[k]) } else { spot_at_gap_or_closer(pegs, k, gap * 0.8, fits) }
}

// ## The template, where numbers keep clear of each other too

// These are in millimeters. The clear paper has a tenth to spare, for rounding.
pub const template_font_size: F32 = 2.4
const clear_paper: F32 = 0.6

const usual_gap: F32 = 5

// A number stays as near to the usual gap as it can, so these are tried in order of how far they
// are from that. The closest is the exception, and comes last, since three digits there all but
// touch their peg's dot.
const gaps_to_try: List<F32> = [usual_gap, 4, 6.5, 8, 10, 12, 3.2]

// In a sharp corner, a number may have no clear spot until it has pushed another out of its way. So
// the crowded ones are placed again, once for each of these gaps. At the usual gap one could go
// straight back to where it was stuck, so the first pass puts it farther out. The second finds room
// for those that it pushed, and the third for any that they pushed. Those two are at the usual gap,
// so that a number which has no room anywhere ends up near its peg.
const forced_gaps: List<F32> = [8, usual_gap, usual_gap]

// The most paper that a number takes, in any common face.
data Label { at: Vec2, size: Vec2 }

fn Label.is_clear_of(self, others: [Label]) -> Bool {
  others.all(other => {
    between = (@at - other.at).abs() - (@size + other.size) / 2
    max(between.x, between.y) >= clear_paper
  })
}

// Peg `k`'s label, clear of the others. If it can't be, it's forced in among them at `forced_gap`.
fn clear_or_forced_label(others: [Label], pegs: [Peg], k: Int, forced_gap: F32) -> Label {
  size = vec2(F32("{k + 1}".size) * 0.64, 1.17) * template_font_size
  for gap in gaps_to_try {
    clear = spot_at_gap(pegs, k, gap, at => Label { at, size }.is_clear_of(others))
    if clear is some(at) { return Label { at, size } }
  }

  Label { at: spot_at_gap_or_closer(pegs, k, forced_gap, _ => true), size }
}

// Where the middle of each peg's number goes.
pub fn on_template(pegs: [Peg]) -> List<Vec2> {
  var labels = List<Label>()
  for k in 0..pegs.size {
    labels.push(clear_or_forced_label(labels, pegs, k, usual_gap))
  }

  for forced_gap in forced_gaps {
    for k in 0..pegs.size {
      others = labels[..k] + labels[k + 1..]
      if not labels[k].is_clear_of(others) {
        labels[k] = clear_or_forced_label(others, pegs, k, forced_gap)
      }
    }
  }

  labels.map(label => label.at)
}
