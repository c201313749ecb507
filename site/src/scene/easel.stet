// The wall, and the wooden frame that hangs on it with its linen.
import gpu
import graphics { Texture }
import shading {
  Camera2d, Rgb, Vec2, abs, exp, mix, noise, rgba, saturate, sin, smoothstep, srgb, vec2,
}
import ../frame { Frame, middle }
import ./stage { Stage, shadow_side }

const wall_color = srgb(0x22343a)
const linen_color = srgb(0xfbf3e2)
const dark_wood = srgb(0x5a341c)
const pale_wood = srgb(0x96612f)

// The wood reaches this far inside and outside the line of the pegs. A peg can't stand as far out,
// as `peg_reach` in frame.stet says.
const rim_inside: F32 = 4
const rim_outside: F32 = 13

// The map of the frame's edge covers the board, and enough of the wall for the frame's shadow.
const mapped = Camera2d { top_left: vec2(-80, -80), size: vec2(672, 672) }
const map_pixels = 256

// A map of how far each spot is outside the frame, in red, and of which way is out, in green and
// blue. With it, one shader can draw a frame of any shape.
pub fn map_edge(frame: Frame) -> Texture {
  outline = gpu.Buffer.of(frame.outline + [frame.outline[0]])
  map = graphics.create_writable_texture(map_pixels, map_pixels)
  map.fill((column, row) => {
    share = (vec2(F32(column), F32(row)) + 0.5) / map_pixels
    edge_near(outline.items(), mapped.top_left + share * mapped.size)
  })

  map
}

fn edge_near(outline: [Vec2], at: Vec2) -> shading.Rgba {
  var nearest = vec2(999, 999), laps: F32 = 0
  for k in 1..outline.size {
    (side, offset) = (outline[k] - outline[k - 1], at - outline[k - 1])
    away = offset - side * saturate(offset.dot(side) / max(side.length_squared(), 0.0001))
    if away.length_squared() < nearest.length_squared() { nearest = away }
    if (outline[k - 1].y < at.y) != (outline[k].y < at.y) and side.cross(offset) * side.y > 0 {
      laps += if side.y > 0 { 1 } else { -1 }
    }
  }

  // As for the loom's cells, a spot is inside if the outline goes around it at all.
  sign: F32 = if laps == 0 { 1 } else { -1 }
  outward = nearest.normalize_or_zero() * sign
  rgba(nearest.length() * sign, outward.x, outward.y, 1)
}

fn edge_at(map: Texture, at: Vec2) -> shading.Rgba {
  map.sample((at - mapped.top_left) / mapped.size)
}

// This is 1 where the wall can be seen, and 0 behind the frame.
pub fn wall_showing(map: Texture, at: Vec2, stage: Stage) -> F32 {
  1 - stage.coverage(edge_at(map, at).r - rim_outside)
}

pub fn color_at(at: Vec2, map: Texture, tint: Rgb, stage: Stage) -> Rgb {
  edge = edge_at(map, at)
  cast = edge_at(map, at - shadow_side * 11).r
  if edge.r > rim_outside + stage.pixel { return wall(at, cast, stage) }
  cloth =
    linen(at, stage) * tint * mix(1, 0.62, smoothstep(-16, 6, edge_at(map, at - shadow_side * 3).r))
  if edge.r < -rim_inside - stage.pixel { return cloth }
  wall(at, cast, stage)
    .mix(wood(at, edge.r, edge.gb()), stage.coverage(edge.r - rim_outside))
    .mix(cloth, stage.coverage(edge.r + rim_inside))
}

fn wall(at: Vec2, cast: F32, stage: Stage) -> Rgb {
  plaster = 0.9 + noise(at * 0.03) * 0.1 + noise(at * 0.7) * 0.1
  pool = exp((at - middle.mix(stage.lamp, 0.3)).length_squared() / -260_000)
  wall_color * (plaster * (0.3 + pool * 1.3) * mix(0.25, 1, smoothstep(-4, 40, cast)))
}

fn linen(at: Vec2, stage: Stage) -> Rgb {
  // The weave only shows when it's large enough not to flicker.
  weave = sin(at.x * 7) * sin(at.y * 7) * smoothstep(0.4, 0.1, stage.pixel)
  slubs = noise(at * vec2(0.08, 1.1)) + noise(at * vec2(1.1, 0.08)) - 1
  linen_color * (0.97 + weave * 0.03 + slubs * 0.035)
}

// The grain runs around the frame, which is rounded off at both edges.
fn wood(at: Vec2, depth: F32, outward: Vec2) -> Rgb {
  grain = noise(vec2(depth * 1.3 + noise(at * 0.02) * 5, (at.x + at.y) * 0.012))
  across = (depth + rim_inside) / (rim_inside + rim_outside) * 2 - 1
  slope = outward.dot(shadow_side) * across * abs(across)
  dark_wood.mix(pale_wood, grain) * (1 - slope * 0.8) * (1 - across.powi(8) * 0.45)
}
