// The artist's drawing, which shows as a wash on the linen and as a study pinned beside the frame.
import gpu
import graphics { RenderPass, Sampler, Texture }
import shading { Quad, Rgb, Rgba, Vec2, black, direction, noise, sin, smoothstep, srgb, white }
import ../rules/board { columns }
import ../rules/cell { Cell, bare, greatest_weight, plain_weight }
import ./pegs
import ./stage { Stage, rounded_box, shadow_side }

const wash_color = srgb(0x4a86d0)
const stress_color = srgb(0xffb020)
const paper_color = srgb(0xf1e8d4)
const graphite = srgb(0x1c1c24)

const study_half_side: F32 = 76
const study_margin: F32 = 7
const study_tilt: F32 = -0.035

// Red is the darkness that's wanted, green is the extra weight, and blue is 1 inside the frame.
pub fn texture_of(cells: [Cell]) -> Texture {
  texels = cells.map(cell => {
    if not cell.is_in_frame {
      0
    } else {
      darkness = (bare - cell.wanted) * 255 / bare
      stress = (cell.weight - plain_weight) * 255 / (greatest_weight - plain_weight)
      u32(darkness + (stress << 8) + 0xff_0000)
    }
  })

  graphics.create_texture(texels, columns, Sampler { repeats: false, srgb: false, mipmaps: false })
}

// How strongly the drawing and its weights show on the linen, each from 0 to 1.
pub data Wash { paint: F32, stress: F32 }

pub fn Wash.tint(self, drawing: Texture, at: Vec2) -> Rgb {
  texel = drawing.sample(at / F32(board.side))
  white.mix(wash_color, texel.r * @paint * (0.92 + noise(at * 0.5) * 0.12))
}

// The weights are shown over the thread, since they matter most where it's thick.
pub fn Wash.gild(self, color: Rgb, drawing: Texture, at: Vec2, stage: Stage) -> Rgb {
  stress = drawing.sample(at / F32(board.side)).g * @stress
  ripple = 0.85 + sin((at.x + at.y) * 0.12 - stage.time * 2) * 0.15
  color.mix(stress_color * (color.g * 0.2 + 0.8), stress * ripple * 0.62)
}

pub fn draw_study(edit pass: RenderPass, drawing: Texture, stage: Stage) {
  pass.draw_quads(
    gpu.Buffer.of([stage.study]),
    :premultiplied,
    center => Quad.square(center, study_half_side + 24),
    (pixel, center) => {
      at = (pixel.position_2d() - center).rotate(direction(-study_tilt))
      uv = at / (study_half_side - study_margin) * 0.5 + 0.5
      study_color(at, pixel.sample(drawing, uv), stage)
    },
  )

  pin = stage.study + shading.vec2(-2.5, 4 - study_half_side)
  pegs.draw(edit pass, gpu.Buffer.of([pin]), stage)
}

fn study_color(at: Vec2, texel: Rgba, stage: Stage) -> Rgba {
  half = shading.vec2(study_half_side, study_half_side)
  in_margin = smoothstep(-0.5, 0.5, rounded_box(at, half - study_margin, 0))
  sketched = paper_color.mix(graphite, (1 - (1 - texel.r).powi(2)) * (1 - in_margin))
  paper = (sketched * (0.8 + texel.b * (1 - in_margin) * 0.12)).mix(
    stress_color,
    texel.g * (1 - in_margin) * 0.22,
  )
  shadow = black.with_alpha(smoothstep(9, -5, rounded_box(at - shadow_side * 5, half, 4)) * 0.6)
  shadow.mix(paper.opaque(), stage.coverage(rounded_box(at, half, 1)))
}
