// The artist's hand: the tool that's in it, and what the pointer does with that.
import shading { Vec2, vec2 }
import ./frame { center_of, peg_at }
import ./rules/brush { Brush, Dab }
import ./scene/stage
import ./studio

pub table Tool | label: Str | brush: Brush? | hint: Str {
  paint        | "Paint"    | :paint        | "Drag in the frame to paint, and the thread will follow."
  erase        | "Erase"    | :erase        | "Rub out paint. The thread that's wound stays."
  stress       | "Stress"   | :stress       | "Brush a detail to give it more weight in later choices."
  relax        | "Relax"    | :relax        | "Brush the extra weight away."
}

pub type BrushRadius = Int where 4 <= it <= 48

pub var tool = Tool.paint
pub var radius: BrushRadius = 12

// Where the pointer is, in the board's millimeters.
pub var at: Vec2? = none

// The places where the tool has been used since the pointer went down. It's empty when that's up.
pub var trail = List<Vec2>()

pub fn choose(chosen: Tool) { (@tool, @trail) = (chosen, []) }

pub fn set_radius(chosen: BrushRadius) { @radius = chosen }

fn place_of(event: PointerEvent) -> Vec2 {
  window = vec2(F32(event.width), F32(event.height)).max(vec2(1, 1))
  camera = stage.camera_for(window)
  camera.top_left + vec2(F32(event.x), F32(event.y)) / window * camera.size
}

pub fn press(event: PointerEvent) {
  if event.button != 0 { return }
  place = place_of(event)
  @at = place
  use_at([place])
}

pub fn move(event: PointerEvent) {
  place = place_of(event)
  @at = place
  last = @trail.last() else return
  use_at(steps_toward(last, place, F32(@radius) / 3))
}

pub fn lift(event: PointerEvent) {
  @trail = []
  if event.touch { @at = none }
}

pub fn leave() { @at = none }

// Evenly spaced places on the way to a goal, so that a quick stroke is as solid as a slow one.
fn steps_toward(from: Vec2, goal: Vec2, spacing: F32) -> List<Vec2> {
  count = ((goal - from).length() / spacing).to_int_clamped(0, 2000)
  List.filled_by(count, k => from + (goal - from).normalize_or_zero() * (F32(k + 1) * spacing))
}

fn use_at(places: [Vec2]) {
  @trail.extend(places)
  if @tool.brush is some(brush) {
    studio.brush(places.filter(is_on_board).map(place => {
      spot = peg_at(place)
      Dab { brush, x: spot.x, y: spot.y, radius: @radius }
    }))
  }
}

fn is_on_board(place: Vec2) -> Bool { (center_of(peg_at(place)) - place).length() < 1 }

expect steps_toward(vec2(0, 0), vec2(0, 10), 4) == [vec2(0, 4), vec2(0, 8)]
