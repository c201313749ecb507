// Working and reading the studio's panel, and the notices.
import test_tabs { BrowserTab, becomes_true, css, wait }

// Winds at the fast pace until the thread halts.
pub fn finish(tab: BrowserTab) {
  tab.click("Fast")
  expect becomes_true(60s, () => not status(tab).starts_with("Choosing"))
}

// The frame, the pegs and the thread have to be those that the page opens with.
pub fn wind_cat(tab: BrowserTab) {
  tab.click("Cat")
  finish(tab)
  expect chord_count(tab) == 4037
}

pub fn wind_a_little(tab: BrowserTab) {
  tab.click("Wind")
  wait(2s)
  tab.click("Pause")
  expect chord_count(tab) > 0
}

// Whether this button is marked. It has to say, one way or the other.
pub fn is_chosen(tab: BrowserTab, choice: Str) -> Bool {
  pressed = tab.attribute(choice, "aria-pressed")
  expect pressed == "true" or pressed == "false"
  pressed == "true"
}

// The tool, and the picture and the frame if they're ready-made.
pub fn chosen_chips(tab: BrowserTab) -> List<Text> { tab.texts(css(".chips [aria-pressed=true]")) }

// The figures for the chords, the spool and the likeness.
pub fn figures(tab: BrowserTab) -> List<Text> { tab.texts(css(".figures dd")) }

pub fn chord_count(tab: BrowserTab) -> Int {
  figures(tab)[0].replace(",", "").to_int() else panic("the count is a number")
}

pub fn status(tab: BrowserTab) -> Text { tab.texts(css(".report p"))[0] }

// What each toast says, without its buttons.
pub fn notices(tab: BrowserTab) -> List<Text> {
  tab.texts(css(".toast")).map(text => "{text.cut_last('.').0}.")
}

pub fn dismiss_any_offer(tab: BrowserTab) {
  if tab.is_visible("Undo") { tab.click("Dismiss") }
}
