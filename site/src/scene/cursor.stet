// Marks that follow the artist's hand.
import gpu
import graphics { RenderPass }
import shading { Quad, Vec2, abs, black, white }
import ./stage { Stage }

// The ring is light with a dark edge, so that it shows on both thread and linen.
pub fn draw_ring(edit pass: RenderPass, center: Vec2, radius: F32, stage: Stage) {
  pass.draw_quads(
    gpu.Buffer.of([center]),
    :alpha,
    at => Quad.square(at, radius + stage.pixel * 4),
    (pixel, at) => {
      distance = abs((pixel.position_2d() - at).length() - radius)
      black.mix(white, stage.coverage(distance - stage.pixel * 0.7))
        .with_alpha(stage.coverage(distance - stage.pixel * 1.7) * 0.85)
    },
  )
}
