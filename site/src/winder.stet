// The winder works the loom in time, so that a person can watch each chord being drawn across.
import shading { Vec2, smoothstep }
import ./frame { center_of }
import ./rules/loom { Halt, Loom }

pub table Pace | label: Str {
  slow         | "Slow"
  steady       | "Steady"
  fast         | "Fast"
}

// Chords a second. A steady hand starts slowly, and gathers speed as it goes.
table Pace.rate(self, run: Int) -> F32 {
  :slow   | _ => 0.8
  :steady | _ => min(1 + F32(run) * 0.65, 100)
  :fast   | _ => 300
}

// The thread crosses in this much of a chord's time, and spends the rest at its peg.
const arrival: F32 = 0.4

// `progress` runs from 0 to 1 between one chord and the next. `run` counts the chords that a steady
// hand has gathered speed over, and `wound_at` has the time of each chord.
pub type Winder {
  pub readonly halt: Halt? = none,
  pub readonly progress: F32 = arrival,
  pub readonly rate: F32 = 0,
  pub readonly wound_at: List<F32> = [],
  run: Int = 0,
}

pub fn Winder.new() -> Winder { Winder {} }

// A winder for thread that was wound long ago. It's halted only if the loom truly can't go on.
pub fn Winder.at_rest(loom: Loom, has_halted: Bool) -> Winder {
  claim result.wound_at.size == loom.chord_count()
  claim if result.halt is some(halt) { has_halted and loom.is_halted_by(halt) }

  var trial = copy loom
  halt = if has_halted { trial.wind() } else { none }
  Winder { halt, progress: 1, wound_at: List.filled(loom.chord_count(), F32(-60)) }
}

pub fn Winder.work(edit self, edit loom: Loom, pace: Pace, now: F32, seconds: F32) {
  // At any pace, it only adds to the thread, and has a time for each chord that it adds.
  claim loom.continues(old loom)
  claim @wound_at.size - old @wound_at.size == loom.route.size - old loom.route.size

  // It halts only where the loom can't go on, and for the loom's own reason.
  claim if old @halt is none and @halt is some(halt) { loom.is_halted_by(halt) }

  if @halt is not none { return }
  @rate = pace.rate(@run)
  @progress += @rate * seconds
  while @progress >= 1 {
    @halt = loom.wind()
    if @halt is not none {
      // A little speed is kept, so that the thread is quick to answer the brush.
      (@progress, @rate, @run) = (1, 0, min(@run, 12))
      return
    }

    @wound_at.push(now)
    @progress -= 1
    @run += 1
  }
}

// Lets the chord that's under way reach its peg, and starts no other.
pub fn Winder.coast(edit self, seconds: F32) {
  (@progress, @rate) = (min(@progress + seconds * 3, 1), 0)
}

// Has a halted thread look again, as it should when the drawing or the spool has changed.
pub fn Winder.wake(edit self) { @halt = none }

// How much of the newest chord has been drawn across.
pub fn Winder.reach(self) -> F32 { smoothstep(0, arrival, @progress) }

// How far the thread has got with weighing its next move. At speed, there's no time to see that.
pub fn Winder.pondering(self) -> F32 {
  if @halt is not none or @rate > 6 { 0 } else { smoothstep(arrival, 0.7, @progress) }
}

// Where the end of the thread has got to.
pub fn Winder.needle(self, loom: Loom) -> Vec2 {
  from = loom.route[max(loom.route.size - 2, 0)]
  center_of(loom.pegs[from]).mix(center_of(loom.pegs[loom.tip()]), @reach())
}
