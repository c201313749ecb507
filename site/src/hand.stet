// The artist's hand: the tool that's in it, and what the pointer does with that.
import shading { Vec2, vec2 }
import extra/gestures
import widgets/toasts
import ./frame { Frame, is_on_board, peg_at }
import ./pegging
import ./rules/brush { Brush, Dab }
import ./rules/loom { Loom }
import ./scene/lens { Lens }
import ./scene/stage
import ./setup
import ./studio
import ./undo

pub table Tool | label: Str | brush: Brush? | hint: Str {
  paint        | "Paint"    | :paint        | "Drag in the frame to paint, and the thread will follow."
  erase        | "Erase"    | :erase        | "Rub out paint. The thread that's wound stays."
  stress       | "Stress"   | :stress       | "Brush a detail to give it more weight in later choices."
  relax        | "Relax"    | :relax        | "Brush the extra weight away."
  pegs         | "Pegs"     | none          | "Click or drag to set pegs. Start on a peg to pull them. This unwinds the thread."
  move         | "Move"     | none          | "Drag a peg to a new spot. It keeps its number, and the thread stays on."
  trace        | "Frame"    | none          | "Draw a loop, and it becomes the frame. This unwinds the thread."
  tie          | "Tie on"   | none          | "Click a peg to wind the picture again from there."
  look         | "Look"     | none          | "Scroll or pinch to see the thread up close, and drag to move around."
}

pub type BrushRadius = Int where 4 <= it <= 48

pub var tool = Tool.paint
pub var radius: BrushRadius = 12

// Where the pointer is, in the board's millimeters.
pub var at: Vec2? = none

// The spots where the tool has been used since the pointer went down. It's empty when that's up.
pub var trail = List<Vec2>()

// Whether this stroke of the peg tool began on a peg.
var is_pulling = false

// A finger that has just come down may be the start of a pinch, so it makes no mark until it moves.
var waiting_touch: Vec2? = none
var pointers = gestures.Pointers.new()

// A peg that's held with the Move tool. `pressed_at` is in pixels, so that zooming isn't taken for
// dragging, and `dragged_to` is none until the pointer has moved.
pub data Hold { peg: Int, edition: Int, pointer: Int, pressed_at: (F64, F64), dragged_to: Vec2? }

pub var hold: Hold? = none

pub var lens = Lens()

pub fn choose(chosen: Tool) {
  claim identical(studio.piece.loom, old studio.piece.loom) and @tool == chosen

  (@tool, @trail, @hold) = (chosen, [], none)
  undo.finish_change()
}

pub fn set_radius(chosen: BrushRadius) { @radius = chosen }

// ## The pointer

// Whatever the pointer does, a brush leaves the wound thread alone, and looking changes nothing.
// Nor does Move, until a peg is let go.
spec fn Tool.allows(self, was: Loom, now: Loom) -> Bool {
  match self {
    :paint | :erase | :stress | :relax => now.has_same_thread(was) and now.spool == was.spool
    :look | :move => identical(now, was)
    :pegs | :trace | :tie => true
  }
}

fn window_of(event: PointerEvent) -> Vec2 {
  vec2(F32(event.width), F32(event.height)).max(vec2(1, 1))
}

fn spot_under(event: PointerEvent) -> Vec2 {
  camera = @lens.narrow(stage.camera_for(window_of(event)))
  camera.top_left + vec2(F32(event.x), F32(event.y)) / window_of(event) * camera.size
}

pub fn press(event: PointerEvent) {
  claim (old @tool).allows(old studio.piece.loom, studio.piece.loom)

  if event.button != 0 { return }
  @pointers.press(event)
  if @pointers.count() > 1 {
    (@trail, @waiting_touch, @hold) = ([], none, none)
  } else if @tool == :move {
    take_hold(event)
  } else if event.touch {
    @waiting_touch = spot_under(event)
  } else {
    begin_stroke(spot_under(event))
  }
}

pub fn move(event: PointerEvent) {
  claim (old @tool).allows(old studio.piece.loom, studio.piece.loom)

  if @pointers.move(event) is some(motion) {
    if @tool == :look or motion.pointer_count > 1 { follow(motion, event) }
    if @waiting_touch.take() is some(start) { begin_stroke(start) }
  }

  prove @tool == old @tool and @tool.allows(old studio.piece.loom, studio.piece.loom)
  spot = spot_under(event)
  @at = spot
  drag_peg(event)
  if @trail.last() is some(last) { use_at(steps_toward(last, spot, spacing())) }
}

pub fn lift(event: PointerEvent) {
  // With Move, `let_go` says what can change.
  claim old @tool == :move or (old @tool).allows(old studio.piece.loom, studio.piece.loom)

  if @waiting_touch.take() is some(start) { begin_stroke(start) }
  if @tool == :trace and not @trail.is_empty() { finish_tracing() }
  if @tool == :move and let_go(event) is some(refusal) { toasts.show(refusal) }
  cancel(event)
}

pub fn cancel(event: PointerEvent) {
  claim identical(studio.piece.loom, old studio.piece.loom)

  @pointers.cancel(event)
  (@trail, @waiting_touch, @hold) = ([], none, none)
  if event.touch { @at = none }
  undo.finish_change()
}

pub fn leave() { @at = none }

pub fn scroll(event: PointerEvent) {
  event.prevent_default()
  follow(gestures.wheel(event, always_zooms: true), event)

  // Zooming out can slide the board under a peg that's being dragged.
  if edit @hold is some(held) and held.dragged_to is not none {
    held.dragged_to = spot_under(event)
  }
}

fn follow(motion: gestures.Motion, event: PointerEvent) {
  claim identical(studio.piece.loom, old studio.piece.loom) and @tool == old @tool

  (focus, shift) = (vec2(F32(motion.x), F32(motion.y)), vec2(F32(motion.dx), F32(motion.dy)))
  @lens.follow(focus / window_of(event), shift / window_of(event), F32(motion.scale))
}

// ## Moving a peg

// A peg may be moved by less than `pointers` allows a tap to stray, so this goes by the events.
fn take_hold(event: PointerEvent) {
  peg = pegging.peg_to_move(studio.piece.loom.pegs, spot_under(event)) else return
  pressed_at = (event.x, event.y)
  @hold = Hold {
    peg,
    edition: studio.tally.editions,
    pointer: event.id,
    pressed_at,
    dragged_to: none,
  }
}

fn drag_peg(event: PointerEvent) {
  claim identical(studio.piece.loom, old studio.piece.loom) and @tool == old @tool
  claim @hold?.peg == old @hold?.peg

  if edit @hold is some(held) and held.pointer == event.id {
    has_moved = held.dragged_to is not none or (event.x, event.y) != held.pressed_at
    if has_moved { held.dragged_to = spot_under(event) }
  }
}

// Returns what to tell the artist, if the move was refused.
fn let_go(event: PointerEvent) -> Text? {
  claim identical(studio.piece.loom, old studio.piece.loom)
    or (result is none
      and old @hold is some(was)
      and studio.piece.loom.is_move_of(old studio.piece.loom, was.peg))

  drag_peg(event)
  held = try @hold
  spot = try held.dragged_to
  if held.pointer != event.id { return none }

  // The number may now be another peg's, or no peg's at all.
  if held.edition != studio.tally.editions {
    return "The peg wasn't moved, since the piece changed while it was held."
  }

  studio.move_peg(held.peg, spot) catch obstacle {
    return "Peg {held.peg + 1} wasn't moved, since {obstacle.reason}."
  }

  none
}

// ## Strokes

fn begin_stroke(spot: Vec2) {
  claim @tool.allows(old studio.piece.loom, studio.piece.loom) and @tool == old @tool

  @at = spot
  @is_pulling = pegging.is_on_a_peg(studio.piece.loom.pegs, spot)
  if @tool == :tie { tie_near(spot) }
  if @tool != :look { use_at([spot]) }
}

fn tie_near(spot: Vec2) {
  claim @tool == old @tool

  if pegging.peg_to_tie(studio.piece.loom.pegs, spot) is some(peg) { setup.tie_to(peg) }
}

fn spacing() -> F32 {
  match @tool {
    :pegs if not @is_pulling => 8
    :pegs | :trace | :tie => 2
    else => F32(@radius) / 3
  }
}

// Evenly spaced spots on the way to a goal, so that a quick stroke is as solid as a slow one.
fn steps_toward(from: Vec2, goal: Vec2, gap: F32) -> List<Vec2> {
  count = ((goal - from).length() / gap).to_int_clamped(0, 2000)
  List.filled_by(count, k => from + (goal - from).normalize_or_zero() * (F32(k + 1) * gap))
}

fn use_at(spots: [Vec2]) {
  claim @tool.allows(old studio.piece.loom, studio.piece.loom) and @tool == old @tool

  @trail.extend(spots)
  if @tool.brush is some(brush) { brush_at(spots, brush) }
  if @tool == :pegs { peg_along(spots) }
}

fn brush_at(spots: [Vec2], brush: Brush) {
  claim studio.piece.loom.has_same_thread(old studio.piece.loom)
    and studio.piece.loom.spool == old studio.piece.loom.spool
  claim @tool == old @tool

  middles = spots.filter(is_on_board).map(peg_at)
  studio.brush(middles.map(middle => Dab { brush, x: middle.x, y: middle.y, radius: @radius }))
}

fn peg_along(spots: [Vec2]) {
  claim @tool == old @tool

  var pegs = copy studio.piece.loom.pegs
  for spot in spots {
    if @is_pulling {
      pegging.pull(edit pegs, spot)
    } else {
      pegging.set(edit pegs, studio.piece.frame, spot)
    }
  }

  setup.set_pegs(pegs)
}

fn finish_tracing() {
  if Frame.traced(@trail) is some(traced) {
    setup.choose_frame(traced)
  } else {
    toasts.show("That's too small for a frame. Draw a wider loop.")
  }
}

expect steps_toward(vec2(0, 0), vec2(0, 10), 4) == [vec2(0, 4), vec2(0, 8)]
