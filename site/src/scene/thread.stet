// The wound thread, which is drawn afresh in each frame from the loom's list of pegs.
import gpu
import graphics { RenderPass }
import shading { Quad, Rgb, Rgba, Vec2, abs, exp, mix, rgb, saturate, sin, smoothstep }
import ../dye { Dye }
import ../frame { center_of }
import ../rules/loom { Loom }
import ../winder { Winder }
import ./stage { Stage }

// The thread's layer is blended in sRGB values, so that it darkens to the eye as the loom's cells
// do.
const ember: Rgb = rgb(1, 0.42, 0.1)
const glint: Rgb = rgb(0.95, 0.84, 0.62)

// `heat` is 1 for a chord that has just been wound, and dies away.
pub data Strand { from: Vec2, to: Vec2, color: Rgb, heat: F32, number: F32 }

// Whether these are the route's first chords, in order, each from its peg to the next. The last one
// only gets as far as `end`.
pub spec fn follow_route(all: [Strand], loom: Loom, end: Vec2) -> Bool {
  all.size < loom.route.size and every k, strand in all {
    identical(strand.from, visit(loom, k))
      and identical(strand.to, if k + 1 < all.size { visit(loom, k + 1) } else { end })
  }
}

// Where the thread was after this many chords.
pub spec fn visit(loom: Loom, step: Int) -> Vec2 {
  require 0 <= step < loom.route.size

  center_of(loom.pegs[loom.route[step]])
}

pub fn strands(loom: Loom, winder: Winder, dye: Dye, now: F32) -> List<Strand> {
  claim result.size == loom.route.size - 1 and follow_route(result, loom, winder.needle(loom))

  count = loom.chord_count()
  var all = List.filled_by(count, k => {
    // The faster the winding, the sooner a chord cools, so that only a few are ever lit.
    age = now - winder.wound_at[k] + F32(count - 1 - k) * 0.12
    Strand { ..strand_of(k, loom, dye), heat: smoothstep(2.5, 0, age).powi(2) }
  })

  if count > 0 { all[count - 1].to = winder.needle(loom) }
  all
}

// The first chords of the route, with the last of them lit.
pub fn strands_up_to(step: Int, loom: Loom, dye: Dye) -> List<Strand> {
  require 0 <= step < loom.route.size
  claim result.size == step and follow_route(result, loom, visit(loom, step))

  List.filled_by(step, k => Strand {
    ..strand_of(k, loom, dye),
    heat: if k == step - 1 { 0.7 } else { 0 },
  })
}

fn strand_of(k: Int, loom: Loom, dye: Dye) -> Strand {
  (from, to) = (loom.pegs[loom.route[k]], loom.pegs[loom.route[k + 1]])
  Strand {
    from: center_of(from),
    to: center_of(to),
    color: dye.color_at(k),
    heat: 0,
    number: F32(k),
  }
}

// At its true width a lone thread is far thinner than a pixel, so a sparse web is drawn bolder.
pub fn width_of(gauge: Int, chord_count: Int) -> F32 {
  F32(gauge) / 1000 * (1 + 2 * exp(F32(chord_count) / -650))
}

pub fn draw(edit pass: RenderPass, all: gpu.Buffer<Strand>, width: F32, stage: Stage) {
  pass.draw_quads(
    all,
    :alpha,
    strand => Quad.stroke(
      strand.from,
      strand.to,
      strand.width(width, stage) + strand.heat * 2 + stage.pixel,
    ),
    (pixel, strand) => strand.color_at(pixel.position_2d(), width, stage),
  )
}

fn Strand.width(self, gauge: F32, stage: Stage) -> F32 { gauge + @heat * stage.pixel * 1.5 }

fn Strand.color_at(self, at: Vec2, gauge: F32, stage: Stage) -> Rgba {
  length = max((@to - @from).length(), 0.01)
  heading = (@to - @from) / length
  along = (at - @from).dot(heading)

  // A new chord rings like a plucked string.
  ringing = sin(saturate(along / length) * 3.1416) * sin(stage.time * 38 + @number) * @heat.powi(2)
  aside = abs((at - @from).cross(heading) + ringing * length * 0.003)
  coverage =
    stage.line_coverage(aside, @width(gauge, stage)) * stage.coverage(max(-along, along - length))
  @color
    .mix(glint + @color, @sheen(at, heading, along, stage))
    .mix(ember, saturate(@heat * 2))
    .with_alpha(coverage)
}

// Silk shines where it lies square to the lamp, as a cobweb does in the sun, and its twist breaks
// the shine into sparks.
fn Strand.sheen(self, at: Vec2, heading: Vec2, along: F32, stage: Stage) -> F32 {
  to_lamp = stage.lamp - at
  squareness = exp(-(heading.dot(to_lamp) / 30).powi(2))
  twist = 0.5 + 0.5 * sin(along * 0.17 + @number * 2.4 + stage.time * 1.5)
  squareness * smoothstep(10, 130, to_lamp.length()) * (0.05 + twist.powi(10) * 1.5)
}

// What's seen of the easel through the thread's layer.
pub fn over(behind: Rgb, layer: Rgba) -> Rgb {
  seen = behind.map(light => max(light, 0).pow(0.4545)) * (1 - layer.a) + layer.rgb()

  // A web of thread is lighter to the eye than its cells are, since light gets in between.
  seen.map(value => mix(value, smoothstep(0, 0.86, value), min(layer.a, 0.3) * 2.6).pow(2.2))
}
