// Using the pointer. Spots are in the board's millimeters.
import shading { Vec2, vec2 }
import test_tabs { BrowserTab, css, wait }
import ../frame { center_of }
import ../rules/board { Peg }
import ../scene/stage

// The middle of the millimeter that the downloaded sequence gives as (x, y).
pub fn middle_of(x: Int, y: Int) -> Vec2 { center_of(Peg { x, y }) }

pub fn on_canvas(tab: BrowserTab, spot: Vec2) -> (F64, F64) {
  box = tab.bounding_box(css("canvas"))
  window = vec2(F32(box.width), F32(box.height))
  camera = stage.camera_for(window)
  at = (spot - camera.top_left) / camera.size * window
  (F64(at.x), F64(at.y))
}

pub fn point_at(tab: BrowserTab, spot: Vec2) {
  (x, y) = on_canvas(tab, spot)
  tab.point_at(css("canvas"), x, y)
}

pub fn drag_through(tab: BrowserTab, spots: [Vec2]) {
  point_at(tab, spots[0])
  tab.pointer_down()
  for spot in spots[1..] { point_at(tab, spot) }
  tab.pointer_up()
}

pub fn drag_slowly_through(tab: BrowserTab, spots: [Vec2], pause: Duration) {
  for k, spot in spots {
    point_at(tab, spot)
    if k == 0 { tab.pointer_down() }
    wait(pause)
  }

  tab.pointer_up()
}

// Takes hold of the slider's thumb at the first of these counts, and lets go at the last.
pub fn drag_peg_slider(tab: BrowserTab, counts: [Int], pause: Duration) {
  tab.hover("Number of pegs")
  (box, thumb) = (tab.bounding_box("Number of pegs"), 16.0)
  for k, count in counts {
    x = thumb / 2.0 + (box.width - thumb) * F64(count - 12) / 288.0
    tab.point_at("Number of pegs", x, box.height / 2.0)
    if k == 0 { tab.pointer_down() }

    // A hand seldom stays on the track.
    tab.point_at("Number of pegs", x, -40.0)
    wait(pause)
  }

  tab.pointer_up()
}
