// The guide takes a person through the wound piece a chord at a time, as they make it by hand.
import ./hand
import ./studio

var chosen_step: Int? = none
var was_paused = false

// How many chords to show, or none if the guide is closed.
pub live step = @chosen_step.map(chosen => min(chosen, studio.loom.chord_count()))

// The piece has to hold still while it's being copied, so the pointer only looks.
pub fn open() {
  @was_paused = studio.is_paused
  studio.set_paused(true)
  hand.choose(:look)
  @chosen_step = studio.loom.chord_count()
}

pub fn close() {
  studio.set_paused(@was_paused)
  hand.choose(:paint)
  @chosen_step = none
}

pub fn go_to(chord: Int) { @chosen_step = chord.clamp(0, studio.loom.chord_count()) }
