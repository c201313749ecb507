// Each chord can be heard as it's wound, and like any string, a longer one sounds lower.
import browser
import ./rules/board
import ./studio

// This is a pentatonic scale, so that any run of chords is in tune. The notes are in semitones.
const scale = [0, 3, 5, 7, 10]
const lowest_hertz = 196.0

// At speed, only a few of the chords are heard.
const least_gap: F32 = 0.11

// A browser allows sound only after a click, so this is made when the sound is turned on.
var audio: AudioContext? = none
pub var is_on = false

var chords_heard = 0
var plucked_at: F32 = 0

pub fn toggle() {
  if @audio is none and window.supports("AudioContext") { @audio = AudioContext() }
  @is_on = not @is_on
}

pub fn listen() {
  (loom, count) = (studio.piece.loom, studio.piece.loom.chord_count())
  is_new = replace(edit @chords_heard, count) < count
  if not @is_on or not is_new or studio.now - @plucked_at < least_gap { return }
  @plucked_at = studio.now
  pluck(pitch_of(board.distance(loom.pegs[loom.route[count - 1]], loom.pegs[loom.tip()])))
}

// Most chords are nearly as long as the board is wide, so the notes are closest together there.
fn pitch_of(length: Int) -> F64 {
  note = F64(max(board.side - length, 0)).sqrt().to_int_clamped() * 2 / 3
  lowest_hertz * (F64(note / 5 * 12 + scale[note % 5]) / 12.0).exp2()
}

fn pluck(hertz: F64) {
  context = @audio else return
  now = context.current_time
  tone = OscillatorNode(context, frequency: hertz, type: :triangle)
  volume = GainNode(context)
  volume.gain.set_value_at_time(0.0, now)
  volume.gain.linear_ramp_to_value_at_time(0.09, now + 0.006)
  volume.gain.exponential_ramp_to_value_at_time(0.0005, now + 1.2)
  tone.connect(volume)
  volume.connect(context.destination)
  tone.start(now)
  tone.stop(now + 1.2)
}
