// Draws the studio, from the wall outward.
import browser
import gpu
import graphics { Texture }
import shading { Vec2, black, transparent, vec2 }
import ../frame { center_of }
import ../studio
import ./easel
import ./pegs
import ./stage { Stage }
import ./thread

// What's kept on the GPU between frames. It can all be made again from the studio.
pub type Scene { outline: List<Vec2>, edge_map: Texture }

pub fn Scene.new() -> Scene {
  Scene { outline: studio.frame.outline, edge_map: easel.map_edge(studio.frame) }
}

pub fn Scene.draw(edit self, canvas: HTMLCanvasElement) {
  if @outline != studio.frame.outline { self = Scene() }
  var frame = graphics.Frame.new(canvas)
  camera = stage.camera_for(vec2(F32(frame.width), F32(frame.height)))
  setting = Stage(camera, frame.height, studio.now)
  strands = gpu.Buffer.of(thread.strands(studio.loom, studio.winder, studio.now))
  web = frame.render_to_texture(frame.width, frame.height, transparent, (edit pass) => {
    pass.camera = camera
    thread.draw(edit pass, strands, F32(studio.loom.gauge) / 1000, setting)
  })

  frame.render_to_screen(black, (edit pass) => {
    pass.camera = camera
    pass.fill(
      pixel => thread.over(
        easel.color_at(pixel.position_2d(), @edge_map, setting),
        web.sample(pixel.uv),
      )
    )
    pegs.draw(edit pass, gpu.Buffer.of(studio.loom.pegs.map(center_of)), setting)
  })
}
