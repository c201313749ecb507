// Making a piece the artist's own.
import shading { vec2 }
import test_tabs { BrowserTab, role }
import ./controls { wind_a_little }
import ./guiding { take_place }
import ./pointing { drag_through }

pub fn trace_triangle(tab: BrowserTab) {
  tab.click(role(:button, "Frame"))
  drag_through(tab, [vec2(60, 60), vec2(450, 60), vec2(60, 450)])
}

pub fn set_a_peg(tab: BrowserTab) {
  tab.click("Pegs")
  drag_through(tab, [vec2(150, 150)])
}

pub fn paint_a_stroke(tab: BrowserTab) {
  tab.click("Paint")
  drag_through(tab, [vec2(100, 200), vec2(250, 120)])
}

pub type Work = drawing | frame | pegs | place

pub fn make(tab: BrowserTab, work: Work) {
  match work {
    :drawing => paint_a_stroke(tab)
    :frame => trace_triangle(tab)
    :pegs => set_a_peg(tab)
    :place => {
      wind_a_little(tab)
      take_place(tab, 1)
    }
  }
}
