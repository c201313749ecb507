// The guide takes a person through the wound piece a chord at a time, as they make it by hand.
import ./hand { Tool }
import ./studio
import ./tour

pub var is_open = false
var was_paused = false
var tool_put_down = Tool.paint

// How many chords to show, or none if the guide is closed.
pub fn step() -> Int? {
  if not @is_open { return none }
  last = studio.piece.loom.chord_count()
  min(studio.piece.place else last, last)
}

// The piece has to hold still while it's being copied, so the thread waits and the pointer only
// looks. These are checked after every event in every test of the page.
tested claim if @is_open { studio.is_paused and hand.tool == :look }

tested claim if studio.piece.place is some(place) {
  place <= studio.piece.loom.chord_count() and not tour.is_running
}

pub fn open() {
  claim identical(studio.piece.loom, old studio.piece.loom)
    and studio.piece.place == old studio.piece.place
  claim match studio.piece.place {
    some(place) => if place <= studio.piece.loom.chord_count() { step() == place }
    none => step() == studio.piece.loom.chord_count()
  }

  claim studio.is_paused and hand.tool == :look and @tool_put_down == old hand.tool
  claim not tour.is_running

  (@is_open, @was_paused, @tool_put_down) = (true, studio.is_paused, hand.tool)
  studio.set_paused(true)
  hand.choose(:look)
  tour.end()
}

pub fn close() {
  claim identical(studio.piece, old studio.piece) and studio.tally == old studio.tally
  claim step() is none
  claim hand.tool == old (if @is_open { @tool_put_down } else { hand.tool })

  if not @is_open { return }
  studio.set_paused(@was_paused)
  hand.choose(@tool_put_down)
  @is_open = false
}

pub fn go_to(chord: Int) {
  claim identical(studio.piece.loom, old studio.piece.loom)
  claim studio.is_paused == old studio.is_paused and hand.tool == old hand.tool
  claim if 0 <= chord <= studio.piece.loom.chord_count() {
    studio.piece.place == chord and (step() == chord or not @is_open)
  }

  studio.set_place(chord.clamp(0, studio.piece.loom.chord_count()))
}
