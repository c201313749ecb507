// Where things stand on the wall, in the board's millimeters, and how they're lit.
import shading { Camera2d, Vec2, cos, sin, smoothstep, vec2 }
import ../frame { middle }

// Shadows fall this way.
pub const shadow_side: Vec2 = vec2(0.5, 0.86)

// What every shader knows. `pixel` is the size of one of the screen's pixels.
pub data Stage { camera: Camera2d, pixel: F32, time: F32, lamp: Vec2 }

pub fn Stage.new(camera: Camera2d, pixels_high: Int, time: F32) -> Stage {
  // The lamp sways, which keeps a glint moving over the thread.
  lamp = middle + vec2(sin(time * 0.31 - 0.7) * 230, cos(time * 0.23) * -150 - 30)
  Stage { camera, pixel: camera.size.y / F32(pixels_high), time, lamp }
}

// How much of a pixel a shape covers, if the pixel is this far outside it.
pub fn Stage.coverage(self, distance: F32) -> F32 { smoothstep(@pixel, -@pixel, distance * 1.3) }

// The same for a line, which fades when it's thinner than a pixel.
pub fn Stage.line_coverage(self, distance: F32, width: F32) -> F32 {
  @coverage(distance - width / 2) - @coverage(distance + width / 2)
}

// The camera that fits the board in a window of this size.
pub fn camera_for(window: Vec2) -> Camera2d {
  size = window * max(590 / window.x, 590 / window.y)
  Camera2d { top_left: middle - size / 2, size }
}
