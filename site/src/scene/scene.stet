// Draws the studio, from the wall outward.
import browser
import gpu
import graphics { Texture }
import shading { Vec2, black, saturate, smoothstep, transparent, vec2 }
import ../frame { center_of }
import ../guide
import ../hand
import ../studio
import ../tour
import ./cursor
import ./easel
import ./fan
import ./pegs
import ./spool { Spool }
import ./stage { Stage }
import ./thread { follow_route, visit }
import ./underpainting { Wash }

// What's kept on the GPU between frames. It can all be made again from the studio.
pub type Scene { outline: List<Vec2>, edge_map: Texture, edition: Int, drawing: Texture }

pub fn Scene.new() -> Scene {
  Scene {
    outline: studio.piece.frame.outline,
    edge_map: easel.map_edge(studio.piece.frame),
    edition: studio.tally.editions,
    drawing: underpainting.texture_of(studio.piece.loom.cloth.cells),
  }
}

fn Scene.catch_up(edit self) {
  if @outline != studio.piece.frame.outline {
    (@outline, @edge_map) = (studio.piece.frame.outline, easel.map_edge(studio.piece.frame))
  }

  if @edition != studio.tally.editions {
    (@edition, @drawing) =
      (studio.tally.editions, underpainting.texture_of(studio.piece.loom.cloth.cells))
  }
}

pub fn Scene.draw(edit self, canvas: HTMLCanvasElement) {
  @catch_up()
  var frame = graphics.Frame.new(canvas)
  stage = Stage(vec2(F32(frame.width), F32(frame.height)), hand.lens, studio.now)
  strands = strands_now()
  web = frame.render_to_texture(frame.width, frame.height, transparent, (edit pass) => {
    pass.camera = stage.camera
    thread.draw(
      edit pass,
      gpu.Buffer.of(strands),
      thread.width_of(studio.piece.loom.gauge, strands.size),
      stage,
    )
  })

  wash = wash_now()
  frame.render_to_screen(black, (edit pass) => {
    pass.camera = stage.camera
    pass.fill(pixel => {
      at = pixel.position_2d()
      behind = easel.color_at(at, @edge_map, wash.tint(@drawing, at), stage)
      wash.gild(thread.over(behind, web.sample(pixel.uv)), @drawing, at, stage)
    })

    underpainting.draw_study(edit pass, @drawing, stage)
    spool_now(stage).draw(edit pass, @edge_map, stage)
    pegs.draw(edit pass, gpu.Buffer.of(studio.piece.loom.pegs.map(center_of)), stage)
    draw_tip(edit pass, stage)
    cursor.draw(edit pass, stage)
  })
}

// How many chords to show, unless it's all of them as they're wound.
fn step_shown() -> Int? {
  if guide.step() is none { tour.unwinding } else { guide.step() }
}

fn strands_now() -> List<thread.Strand> {
  // The guide shows the chords up to its step. The studio shows them all, unless the tour is taking
  // the piece down.
  claim if guide.step() is some(step) {
    result.size == step and follow_route(result, studio.piece.loom, visit(studio.piece.loom, step))
  } else if tour.unwinding is none {
    result.size == studio.piece.loom.route.size - 1
      and follow_route(result, studio.piece.loom, studio.piece.winder.needle(studio.piece.loom))
  }

  match step_shown() {
    some(step) => thread.strands_up_to(step, studio.piece.loom, studio.piece.dye)
    none => thread.strands(studio.piece.loom, studio.piece.winder, studio.piece.dye, studio.now)
  }
}

fn draw_tip(edit pass: graphics.RenderPass, stage: Stage) {
  loom = studio.piece.loom
  if step_shown() is some(step) {
    fan.draw_needle(edit pass, center_of(loom.pegs[loom.route[step]]), stage)
  } else {
    fan.draw(edit pass, fan.rays(loom, studio.piece.winder.pondering()), stage)
    fan.draw_needle(edit pass, studio.piece.winder.needle(loom), stage)
  }
}

// The wash fades as the thread takes over, and comes back for a moment under the brush.
fn wash_now() -> Wash {
  if guide.step() is not none { return Wash { paint: 0, stress: 0 } }
  unwound = smoothstep(900, 0, F32(studio.piece.loom.chord_count()))
  wetness = if studio.brushed_at is some(time) { smoothstep(4, 1, studio.now - time) } else { 0 }
  Wash {
    paint: max(unwound * 0.65, wetness * 0.9),
    stress: if hand.tool is :stress | :relax { 1 } else { 0 },
  }
}

fn spool_now(stage: Stage) -> Spool {
  (left, supplied) = (F32(studio.piece.loom.spool), F32(studio.piece.loom.supplied))
  Spool {
    fullness: left / max(supplied, 1),
    turn: (supplied - left) / 1000,
    tremble: saturate(studio.piece.winder.rate / 40),
    color: studio.piece.dye.color_at(studio.piece.loom.chord_count())
      .map(value => (value * 1.2 + 0.13).pow(2.2)),
    outlet: studio.piece.frame.outline.min_by(point => (point - stage.spool).length())
      else stage.spool,
  }
}
