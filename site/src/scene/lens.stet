// How closely the viewer is looking.
import shading { Camera2d, Vec2, vec2 }

const closest: F32 = 1.0 / 10.0

// The lens shows `span` of the whole scene each way, from `corner`. Both are shares of the window.
pub type Lens { corner: Vec2 = vec2(0, 0), span: F32 = 1 }

pub fn Lens.new() -> Lens { Lens {} }

// What was under `focus - shift` moves to `focus`, and everything grows about it by `scale`. The
// lens never shows anything beyond the scene.
pub fn Lens.follow(edit self, focus: Vec2, shift: Vec2, scale: F32) {
  held = @corner + (focus - shift) * @span
  @span = (@span / scale).clamp(closest, 1)
  @corner = (held - focus * @span).map(share => share.clamp(0, 1 - @span))
}

pub fn Lens.is_zoomed(self) -> Bool { @span < 1 }

pub fn Lens.narrow(self, whole: Camera2d) -> Camera2d {
  Camera2d { top_left: whole.top_left + @corner * whole.size, size: whole.size * @span }
}

test "zooming keeps what's under the pointer there, and can't leave the scene" {
  whole = Camera2d { top_left: vec2(-100, 0), size: vec2(800, 400) }
  var lens = Lens()
  lens.follow(vec2(0.75, 0.5), vec2(0, 0), 2)
  expect lens.narrow(whole) == Camera2d { top_left: vec2(200, 100), size: vec2(400, 200) }
  lens.follow(vec2(0.5, 0.5), vec2(-9, 0.25), 1)
  expect lens.narrow(whole).top_left == vec2(300, 50)
  lens.follow(vec2(0, 0), vec2(0, 0), 0.01)
  expect lens.narrow(whole) == whole
}
