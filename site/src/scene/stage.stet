// Where things stand on the wall, in the board's millimeters, and how they're lit.
import shading { Camera2d, Vec2, cos, sin, smoothstep, vec2 }
import ../frame { middle }
import ./lens { Lens }

// Shadows fall this way.
pub const shadow_side: Vec2 = vec2(0.5, 0.86)

// The study and the spool go beside the frame in a wide window, and under it in a tall one.
pub data Layout { bounds: Camera2d, study: Vec2, spool: Vec2 }

const wide = Layout {
  bounds: Camera2d { top_left: vec2(-215, -32), size: vec2(760, 590) },
  study: vec2(-114, 100),
  spool: vec2(-114, 420),
}

const tall = Layout {
  bounds: Camera2d { top_left: vec2(-26, -30), size: vec2(564, 750) },
  study: vec2(100, 620),
  spool: vec2(430, 620),
}

pub fn layout_for(window: Vec2) -> Layout {
  if wide.scale_in(window) <= tall.scale_in(window) { wide } else { tall }
}

// The millimeters that each pixel has to show for all of the layout to fit.
fn Layout.scale_in(self, window: Vec2) -> F32 { (@bounds.size / window).max_abs_component() }

pub fn camera_for(window: Vec2) -> Camera2d {
  layout = layout_for(window)
  size = window * layout.scale_in(window)
  Camera2d { top_left: layout.bounds.top_left + (layout.bounds.size - size) / 2, size }
}

// What every shader knows. `pixel` is the size of one of the screen's pixels.
pub data Stage { camera: Camera2d, pixel: F32, time: F32, lamp: Vec2, study: Vec2, spool: Vec2 }

pub fn Stage.new(window: Vec2, lens: Lens, time: F32) -> Stage {
  (layout, camera) = (layout_for(window), lens.narrow(camera_for(window)))

  // The lamp sways, which keeps a glint moving over the thread.
  lamp = middle + vec2(sin(time * 0.31 - 0.7) * 230, cos(time * 0.23) * -150 - 30)
  Stage {
    camera,
    pixel: camera.size.y / window.y,
    time,
    lamp,
    study: layout.study,
    spool: layout.spool,
  }
}

// How much of a pixel a shape covers, if the pixel is this far outside it.
pub fn Stage.coverage(self, distance: F32) -> F32 { smoothstep(@pixel, -@pixel, distance * 1.3) }

// The same for a line, which fades when it's thinner than a pixel.
pub fn Stage.line_coverage(self, distance: F32, width: F32) -> F32 {
  @coverage(distance - width / 2) - @coverage(distance + width / 2)
}

// How far a point is outside a box that's centered on the origin.
pub fn rounded_box(at: Vec2, half_size: Vec2, corner: F32) -> F32 {
  beyond = at.abs() - half_size + corner
  beyond.max(Vec2.zero()).length() + min(max(beyond.x, beyond.y), 0) - corner
}
