// The guide takes a person through the wound piece a chord at a time, as they make it by hand.
import ./hand
import ./studio
import ./tour

var chosen_step: Int? = none
var was_paused = false

// How many chords to show, or none if the guide is closed.
pub live step = @chosen_step.map(chosen => min(chosen, studio.loom.chord_count()))

// The piece has to hold still while it's being copied, so the thread waits and the pointer only
// looks. This is checked after every event in every test of the page.
tested claim if @chosen_step is some(chosen) {
  studio.is_paused and hand.tool == :look and chosen <= studio.loom.chord_count()
}

pub fn open() {
  claim identical(studio.loom, old studio.loom) and @step == studio.loom.chord_count()
  claim studio.is_paused and hand.tool == :look
  claim not tour.is_running

  @was_paused = studio.is_paused
  studio.set_paused(true)
  hand.choose(:look)
  @chosen_step = studio.loom.chord_count()
}

pub fn close() {
  claim identical(studio.loom, old studio.loom) and @step is none

  if @chosen_step is none { return }
  studio.set_paused(@was_paused)
  hand.choose(:paint)
  @chosen_step = none
}

pub fn go_to(chord: Int) {
  claim identical(studio.loom, old studio.loom)
  claim studio.is_paused == old studio.is_paused and hand.tool == old hand.tool
  claim if 0 <= chord <= studio.loom.chord_count() { @step == chord }

  @chosen_step = chord.clamp(0, studio.loom.chord_count())
}
