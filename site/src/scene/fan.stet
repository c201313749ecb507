// When the thread lingers at a peg, it shows what it's weighing: a ray toward each peg that would
// help, whose length is in proportion to the score. Only the best ray gets all the way there.
import gpu
import graphics { RenderPass }
import shading { Quad, Rgba, Vec2, abs, smoothstep, srgb, white }
import ../frame { center_of }
import ../rules/loom { Loom }
import ./stage { Stage }

const ray_color = srgb(0x00a89c)
const best_color = srgb(0xff6a1a)

// `share` is the move's score over the best one.
pub data Ray { from: Vec2, to: Vec2, share: F32 }

// `spread` runs from 0 to 1 as the fan opens.
pub fn rays(loom: Loom, spread: F32) -> List<Ray> {
  var found = List<Ray>()
  if spread <= 0 { return found }
  scores = loom.scores().map(score => max(score else 0, 0))
  (from, best) = (center_of(loom.pegs[loom.tip()]), scores.max() else 0)
  for peg, score in scores {
    if score == 0 { continue }
    share = F32(score) / F32(best)
    found.push(Ray { from, to: from.mix(center_of(loom.pegs[peg]), share * spread), share })
  }

  found.sorted_by(ray => (ray.share * 1e6).to_int_clamped())
}

pub fn draw(edit pass: RenderPass, all: [Ray], stage: Stage) {
  pass.draw_quads(
    gpu.Buffer.of(all),
    :alpha,
    ray => Quad.stroke(ray.from, ray.to, stage.pixel * 5),
    (pixel, ray) => ray.color_at(pixel.position_2d(), stage),
  )
}

// A ray is dashed and ends in a bead, so that it can't be taken for thread.
fn Ray.color_at(self, at: Vec2, stage: Stage) -> Rgba {
  heading = (@to - @from).normalize_or_zero()
  (along, length) = ((at - @from).dot(heading), max((@to - @from).length(), 0.01))
  is_best = @share >= 1
  dashes = smoothstep(-0.3, 0.3, shading.sin(along * 0.9 - stage.time * 9))
  line = stage.line_coverage(
    abs((at - @from).cross(heading)),
    stage.pixel * if is_best { 2 } else { 1.2 },
  ) * stage.coverage(along - length)
  strength = if is_best { 1 } else { smoothstep(0, length, along) * (0.3 + @share.powi(3) * 0.6) }

  bead = stage.coverage((at - @to).length() - stage.pixel * if is_best { 3.6 } else { 1.7 })
  (if is_best { best_color } else { ray_color }).with_alpha(max(line * dashes * strength, bead))
}

// A spark marks the end of the thread.
pub fn draw_needle(edit pass: RenderPass, at: Vec2, stage: Stage) {
  pass.draw_quads(
    gpu.Buffer.of([at]),
    :alpha,
    center => Quad.square(center, 14),
    (pixel, center) => {
      distance = (pixel.position_2d() - center).length()
      halo = smoothstep(14, 0, distance).powi(3) * (0.9 + shading.sin(stage.time * 4) * 0.1)
      best_color.mix(white, smoothstep(2.6, 1, distance))
        .with_alpha(max(halo, stage.coverage(distance - 3)))
    },
  )
}
