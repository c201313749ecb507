// Brass pegs, each with its shadow.
import gpu
import graphics { RenderPass }
import shading { Quad, Rgba, Vec2, black, exp, smoothstep, srgb }
import ./stage { Stage, shadow_side }

const brass = srgb(0xd9a648)
const radius: F32 = 1.7

pub fn draw(edit pass: RenderPass, centers: gpu.Buffer<Vec2>, stage: Stage) {
  pass.draw_quads(
    centers,
    :premultiplied,
    center => Quad.square(center, radius * 2.5 + stage.pixel),
    (pixel, center) => color_at(pixel.position_2d() - center, stage),
  )
}

fn color_at(offset: Vec2, stage: Stage) -> Rgba {
  dome = offset / radius
  shine = exp((dome + shadow_side * 0.4).length_squared() * -7)
  head = brass * (0.7 - dome.dot(shadow_side) * 0.5) + (brass + 0.2) * shine
  shadow = black.with_alpha(smoothstep(1.4, 0.4, (dome - shadow_side * 0.8).length()) * 0.6)
  shadow.mix(head.opaque(), stage.coverage(offset.length() - radius))
}
