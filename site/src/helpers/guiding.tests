// Using the guide, and its download of the sequence.
import test_tabs { BrowserTab, becomes_true, css }
import ./reading { Reading, read_pattern }

// What the guide says to do, and which chord that is.
pub fn step_shown(tab: BrowserTab) -> List<Text> { tab.texts(css(".step strong, .step small")) }

// Downloads the sequence from the guide, which has to be open.
pub fn download_pattern(tab: BrowserTab) -> Reading {
  count = tab.downloads().size
  tab.click("Sequence")
  expect becomes_true(5s, () => tab.downloads().size > count)
  read_pattern(tab.downloads()[count].text())
}

// Goes to the guide for the sequence, and comes back.
pub fn fetch_pattern(tab: BrowserTab) -> Reading {
  tab.click("Make it by hand")
  reading = download_pattern(tab)
  tab.click("Studio")
  reading
}

// Gives the piece a place, and comes back to the studio.
pub fn take_place(tab: BrowserTab, chord: Int) {
  tab.click("Make it by hand")
  tab.type("Chord", "{chord}")
  tab.click("Studio")
}

// Sees where the guide opens, and comes back.
pub fn peek_at_guide(tab: BrowserTab) -> List<Text> {
  tab.click("Make it by hand")
  shown = step_shown(tab)
  tab.click("Studio")
  shown
}
