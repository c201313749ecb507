// Left alone, the studio winds one picture after another. The tour ends as soon as the artist
// changes or keeps the piece, or opens the guide, so it never takes down anyone's own work.
import shading { smoothstep }
import ./dye { Dye }
import ./frame { Shape }
import ./hand
import ./pictures/picture { Picture }
import ./shelf
import ./setup
import ./studio

const admiring_seconds: F32 = 9
const unwinding_seconds: F32 = 2.5

const exhibits: List<(Picture, Shape, Dye)> = [
  (:eye, :circle, :soot),
  (:sailboat, :arch, :indigo),
  (:portrait, :circle, :bramble),
  (:owl, :flower, :madder),
  (:cat, :square, :peacock),
  (:eye, :heart, :madder),
  (:portrait, :arch, :soot),
  (:sailboat, :circle, :peacock),
  (:cat, :circle, :bramble),
  (:owl, :hexagon, :indigo),
]

var exhibit = 0
pub var is_running = true
var seconds_finished: F32 = 0

// How many chords are still showing, while a finished picture is being taken down.
pub live unwinding: Int? = if @is_running and @seconds_finished > admiring_seconds {
  left = smoothstep(unwinding_seconds, 0, @seconds_finished - admiring_seconds)
  (F32(studio.piece.loom.chord_count()) * left).to_int_clamped(0, studio.piece.loom.chord_count())
} else {
  none
}

pub fn advance(seconds: F32) {
  // It leaves alone a piece that's the artist's own, or paused, or that hasn't been finished.
  claim if old (not @is_running
      or studio.is_paused
      or studio.piece.winder.halt != some(:nothing_helps)) {
    identical(studio.piece.loom, old studio.piece.loom) and studio.is_paused == old studio.is_paused
  }

  is_being_studied =
    studio.is_paused or hand.lens.is_zoomed() or shelf.is_showing or hand.hold is not none
  if not @is_running or is_being_studied or studio.piece.winder.halt != some(:nothing_helps) {
    @seconds_finished = 0
    return
  }

  @seconds_finished += seconds
  if @seconds_finished > admiring_seconds + unwinding_seconds { show_next() }
}

pub fn show_next() {
  @exhibit = (@exhibit + 1) % exhibits.size
  (picture, shape, dye) = exhibits[@exhibit]
  setup.choose_exhibit(picture, shape, dye)
  studio.set_paused(false)

  // Hanging the exhibit has ended the tour, as putting up any piece does.
  (@is_running, @seconds_finished) = (true, 0)
}

pub fn end() { @is_running = false }
