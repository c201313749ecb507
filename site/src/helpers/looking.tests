// Looking at what's drawn. Spots are in the board's millimeters.
import shading { Vec2, vec2 }
import test_tabs { BoundingBox, BrowserTab, TestColor, css, wait }
import ./pointing { on_canvas }

// Drawing in software is slow, so the page only draws when a test is about to look.
pub fn look(tab: BrowserTab) {
  tab.set_gpu_drawing(true)
  wait(200ms)
  tab.set_gpu_drawing(false)
}

pub fn color_at(tab: BrowserTab, spot: Vec2) -> TestColor {
  (x, y) = on_canvas(tab, spot)
  tab.color_at(css("canvas"), x, y)
}

pub fn is_inside(inner: BoundingBox, outer: BoundingBox) -> Bool {
  outer.x <= inner.x
    and inner.x + inner.width <= outer.x + outer.width
    and outer.y <= inner.y
    and inner.y + inner.height <= outer.y + outer.height
}

// How light a small patch is, from 0 to 255.
pub fn light_at(tab: BrowserTab, spot: Vec2) -> Int {
  List.filled_by(9, k => color_at(tab, spot + vec2(F32(k % 3 - 1), F32(k / 3 - 1)) * 3).g).sum() / 9
}

// A line is thin and its exact pixel is hard to tell, so this tries five spots that are `step`
// apart.
pub fn has_color_near(
  tab: BrowserTab,
  spot: Vec2,
  step: Vec2,
  is_wanted: fn(TestColor) -> Bool,
) -> Bool {
  5.any_below(k => is_wanted(color_at(tab, spot + step * F32(k - 2))))
}

// The thread has to take the linen's green below `green`.
pub fn has_thread_near(
  tab: BrowserTab,
  spot: Vec2,
  step: Vec2 = vec2(0.5, 0),
  green: Int = 170,
) -> Bool {
  has_color_near(tab, spot, step, color => color.g < green)
}

pub fn is_linen(color: TestColor) -> Bool { color.r > 225 and color.g > 215 and color.b > 195 }

pub fn is_wall(color: TestColor) -> Bool { color.r < 60 and color.r < color.b < 90 }

pub fn is_wood(color: TestColor) -> Bool {
  60 < color.r < 190 and color.r > color.g + 20 > color.b + 30
}

pub fn is_indigo(color: TestColor) -> Bool { color.b > color.g + 25 and color.b > color.r + 25 }

pub fn is_ember(color: TestColor) -> Bool { color.r > 225 and color.g < 175 and color.b < 120 }

pub fn is_teal(color: TestColor) -> Bool { color.g > color.r + 60 and color.b > color.r + 50 }

pub fn is_brass(color: TestColor) -> Bool { color.g > 125 and color.r > color.b + 35 }
