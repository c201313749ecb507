// The spool, which grows thinner as it pays out, and the thread that runs from it to the frame.
import gpu
import graphics { RenderPass, Texture }
import shading {
  Quad, Rgb, Rgba, Vec2, abs, black, exp, mix, noise, sin, smoothstep, sqrt, srgb, vec2,
}
import ./easel
import ./stage { Stage, rounded_box, shadow_side }

const beech = srgb(0xc99a62)

const half_height: F32 = 44
const core_radius: F32 = 11
const full_radius: F32 = 33
const end_size: Vec2 = vec2(38, 5)

// `fullness` is from 0 to 1, `turn` grows as the thread is paid out, and `tremble` is how hard it's
// being pulled. The thread goes behind the frame at `outlet`.
pub data Spool { fullness: F32, turn: F32, tremble: F32, color: Rgb, outlet: Vec2 }

// The thread's bulk goes as the square of the radius.
fn Spool.radius(self) -> F32 {
  sqrt(mix(core_radius.powi(2), full_radius.powi(2), @fullness))
}

pub fn Spool.draw(self, edit pass: RenderPass, edge_map: Texture, stage: Stage) {
  pass.draw_quads(
    gpu.Buffer.of(
      List.filled_by(32, k => (@feed(F32(k) / 32, stage), @feed(F32(k + 1) / 32, stage)))
    ),
    :alpha,
    ((from, to)) => Quad {
      center: from.mix(to, 0.5),
      across: (to - from) / 2,
      down: (to - from).normalize_or_zero().perpendicular() * (0.5 + stage.pixel),
    },
    (pixel, piece) => {
      at = pixel.position_2d()
      aside = abs((at - piece.0).cross((piece.1 - piece.0).normalize_or_zero()))
      (@color * 2 + 0.12).with_alpha(
        stage.line_coverage(aside, 0.8) * easel.wall_showing(edge_map, at, stage)
      )
    },
  )

  pass.draw_quads(
    gpu.Buffer.of([stage.spool]),
    :premultiplied,
    center => Quad.square(center, 80),
    (pixel, center) => @color_at(pixel.position_2d() - center, stage),
  )
}

// A point on the loose thread, which sags when it's at rest.
fn Spool.feed(self, share: F32, stage: Stage) -> Vec2 {
  start = stage.spool + vec2(0, sin(@turn * 0.05) * half_height * 0.7)
  sag = mix(30, 8, @tremble) + sin(stage.time * 31 + share * 9) * @tremble * 2
  start.mix(@outlet, share) + vec2(0, sag * share * (1 - share) * 4)
}

fn Spool.color_at(self, at: Vec2, stage: Stage) -> Rgba {
  (body, ends) = (@body_distance(at), ends_distance(at))
  cast = min(@body_distance(at - shadow_side * 9), ends_distance(at - shadow_side * 9))
  black.with_alpha(smoothstep(12, -7, cast) * 0.6)
    .mix(@body_color(at).opaque(), stage.coverage(body))
    .mix(turned_wood(at, end_size.x).opaque(), stage.coverage(ends))
}

fn Spool.body_distance(self, at: Vec2) -> F32 { rounded_box(at, vec2(@radius(), half_height), 3) }

fn ends_distance(at: Vec2) -> F32 {
  rounded_box(vec2(at.x, abs(at.y) - half_height - end_size.y + 1), end_size, 3.5)
}

fn Spool.body_color(self, at: Vec2) -> Rgb {
  across = at.x / @radius()
  coils = 0.5 + 0.5 * sin((at.y + across * 1.5 + @turn * 0.3) * 2.4)
  shine = exp(((across + 0.35) * 3.5).powi(2) * -1) * coils * (0.5 + noise(vec2(@turn, at.y)) * 0.5)
  silk = @color * (roundness(across) * (0.8 + coils * 1.2)) + (@color + 0.1) * shine
  turned_wood(at, core_radius).mix(silk, smoothstep(0.001, 0.01, @fullness))
    * mix(0.4, 1, smoothstep(0, 9, at.y + half_height))
}

fn turned_wood(at: Vec2, radius: F32) -> Rgb {
  beech * (roundness(at.x / radius) * (0.8 + noise(at * vec2(0.05, 0.9)) * 0.25))
}

// The light on a cylinder, from -1 at its left edge to 1 at its right.
fn roundness(across: F32) -> F32 {
  max(0.25 + sqrt(max(1 - across * across, 0)) * 0.65 - across * 0.25, 0)
}
