// Marks that follow the artist's hand.
import gpu
import graphics { RenderPass }
import shading { Quad, Vec2, abs, black, srgb, white }
import ../frame { center_of }
import ../hand
import ../pegging
import ../studio
import ./stage { Stage }

const chalk = srgb(0xff8a30)

pub fn draw(edit pass: RenderPass, stage: Stage) {
  at = hand.at else return
  pegs = studio.loom.pegs
  match hand.tool {
    :pegs => draw_ring(edit pass, at, pegging.grip, stage)
    :move => if pegging.peg_to_move(pegs, at) is some(peg) {
      draw_ring(edit pass, center_of(pegs[peg]), 6, stage)
    }
    :tie => if pegging.peg_to_tie(pegs, at) is some(peg) {
      draw_ring(edit pass, center_of(pegs[peg]), 6, stage)
    }
    :trace => draw_line(edit pass, hand.trail, stage)
    :look => {}
    else => draw_ring(edit pass, at, F32(hand.radius), stage)
  }
}

fn draw_line(edit pass: RenderPass, places: [Vec2], stage: Stage) {
  pass.draw_quads(
    gpu.Buffer.of(places),
    :alpha,
    place => Quad.square(place, 3 + stage.pixel),
    (pixel, place) => chalk.with_alpha(stage.coverage((pixel.position_2d() - place).length() - 3)),
  )
}

// The ring is light with a dark edge, so that it shows on both thread and linen.
fn draw_ring(edit pass: RenderPass, center: Vec2, radius: F32, stage: Stage) {
  pass.draw_quads(
    gpu.Buffer.of([center]),
    :alpha,
    at => Quad.square(at, radius + stage.pixel * 4),
    (pixel, at) => {
      distance = abs((pixel.position_2d() - at).length() - radius)
      black.mix(white, stage.coverage(distance - stage.pixel * 0.7))
        .with_alpha(stage.coverage(distance - stage.pixel * 1.7) * 0.85)
    },
  )
}
