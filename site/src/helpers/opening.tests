// Opening the page, fresh or with a piece on it.
import test_tabs { BrowserTab, open_blank_tab, open_tab, wait }
import ../frame { Frame, center_of }
import ../rules/board { Peg }
import ./controls { chord_count, chosen_chips, finish, wind_cat }
import ./pointing { drag_through }

// The pegs that `open_with_all_pegs` and `open_with_few_pegs` have.
pub const all_pegs = Frame(:circle).pegs(288)
pub const few_pegs = Frame(:circle).pegs(24)

pub fn open_studio(width: Int = 900, height: Int = 520) -> BrowserTab {
  tab = open_blank_tab()
  tab.add_gpu()
  tab.resize(width, height)
  tab.set_frame_rate(10)
  tab.set_gpu_drawing(false)
  tab.visit("/")
  tab
}

// These two have no GPU, for the tests that only read the panel.
pub fn open_with_all_pegs(browser: Str = "tab") -> BrowserTab {
  tab = open_tab("/", browser: browser)
  tab.set_frame_rate(10)
  tab
}

pub fn open_with_few_pegs() -> BrowserTab {
  tab = open_with_all_pegs()
  tab.type("Number of pegs", "24")
  tab
}

pub fn finished_cat() -> BrowserTab {
  tab = open_with_all_pegs()
  wind_cat(tab)
  tab
}

// The spool has run out.
pub fn cat_on_a_short_spool() -> BrowserTab {
  tab = open_with_all_pegs()
  tab.click("Cat")
  tab.type("Spool", "100 m")
  finish(tab)
  expect chord_count(tab) == 202
  tab
}

// Some chords are wound, and the thread is paused.
pub fn open_tied_to(peg: Peg) -> BrowserTab {
  tab = open_with_few_pegs()
  tab.click("Tie on")
  drag_through(tab, [center_of(peg)])
  wait(2s)
  expect chord_count(tab) > 0
  tab.click("Pause")
  tab
}

// Twelve pegs are soon finished with.
pub fn open_at_second_exhibit() -> BrowserTab {
  tab = open_tab("/")
  tab.set_frame_rate(10)
  tab.type("Number of pegs", "12")
  tab.click("Show me another")
  tab.click("Fast")
  wait(1s)
  expect chosen_chips(tab) == ["Paint", "Sailboat", "Arch"]
  tab
}

pub fn reload_later(tab: BrowserTab) {
  wait(2s)
  tab.reload()
  wait(100ms)
}
