// Marks that follow the artist's hand.
import gpu
import graphics { RenderPass }
import shading { Quad, Vec2, abs, black, srgb, vec2, white }
import ../frame { center_of, peg_at }
import ../hand
import ../pegging
import ../rules/board
import ../studio
import ./pegs as brass_pegs
import ./stage { Stage }

const chalk = srgb(0xff8a30)

pub fn draw(edit pass: RenderPass, stage: Stage) {
  pegs = studio.piece.loom.pegs
  if hand.hold is some(held) and held.edition == studio.tally.editions {
    draw_ring(edit pass, center_of(pegs[held.peg]), 6, stage)
    if held.dragged_to is some(spot) and studio.piece.frame.holds(spot) {
      draw_landing(edit pass, center_of(peg_at(spot)), stage)
    }

    return
  }

  at = hand.at else return
  match hand.tool {
    :pegs => draw_ring(edit pass, at, pegging.grip, stage)
    :move => if pegging.peg_to_move(pegs, at) is some(peg) {
      draw_ring(edit pass, center_of(pegs[peg]), 6, stage)
    }
    :tie => if pegging.peg_to_tie(pegs, at) is some(peg) {
      draw_ring(edit pass, center_of(pegs[peg]), 6, stage)
    }
    :trace => draw_line(edit pass, hand.trail, stage)
    :look => {}
    else => draw_ring(edit pass, at, F32(hand.radius), stage)
  }
}

// The lines cross the whole board, since a finger hides the spot itself.
fn draw_landing(edit pass: RenderPass, center: Vec2, stage: Stage) {
  side = F32(board.side)
  lines = [(vec2(0, center.y), vec2(side, center.y)), (vec2(center.x, 0), vec2(center.x, side))]
  pass.draw_quads(
    gpu.Buffer.of(lines),
    :alpha,
    ((from, to)) => Quad.stroke(from, to, stage.pixel * 3),
    (pixel, line) => {
      aside = abs((pixel.position_2d() - line.0).cross((line.1 - line.0).normalize_or_zero()))
      chalk.with_alpha(stage.line_coverage(aside, stage.pixel * 2))
    },
  )

  brass_pegs.draw(edit pass, gpu.Buffer.of([center]), stage)
  draw_ring(edit pass, center, 6, stage)
}

fn draw_line(edit pass: RenderPass, spots: [Vec2], stage: Stage) {
  pass.draw_quads(
    gpu.Buffer.of(spots),
    :alpha,
    spot => Quad.square(spot, 3 + stage.pixel),
    (pixel, spot) => chalk.with_alpha(stage.coverage((pixel.position_2d() - spot).length() - 3)),
  )
}

// The ring is light with a dark edge, so that it shows on both thread and linen.
fn draw_ring(edit pass: RenderPass, center: Vec2, radius: F32, stage: Stage) {
  pass.draw_quads(
    gpu.Buffer.of([center]),
    :alpha,
    at => Quad.square(at, radius + stage.pixel * 4),
    (pixel, at) => {
      distance = abs((pixel.position_2d() - at).length() - radius)
      black.mix(white, stage.coverage(distance - stage.pixel * 0.7))
        .with_alpha(stage.coverage(distance - stage.pixel * 1.7) * 0.85)
    },
  )
}
