// Using the shelf and a piece's file, from the studio or the guide. The shelf is left closed.
import crc
import json
import test_tabs { BrowserTab, becomes_true, css, wait }

pub fn download_piece(tab: BrowserTab) -> Text {
  count = tab.downloads().size
  tab.click("Shelf")
  tab.click("Download piece")
  expect becomes_true(5s, () => tab.downloads().size > count)
  tab.click("Close")
  tab.downloads()[count].text()
}

pub fn drop_file(tab: BrowserTab, contents: [u8]) {
  tab.add_file("piece.pegs", "", contents)
  tab.drop_files(css("canvas"), ["piece.pegs"])
  wait(100ms)
}

pub fn choose_file(tab: BrowserTab, contents: [u8]) {
  tab.add_file("piece.pegs", "", contents)
  tab.click("Shelf")
  tab.type("Open a file…", "piece.pegs")
  wait(100ms)
  if tab.is_visible("Close") { tab.click("Close") }
}

// Changes some fields of a piece's file, going by README.md alone.
pub fn altered(file: Str, fields: [(Str, Str)]) -> Text {
  var tree = json.parse(file.lines()[1]).tree()
  for (name, value) in fields { expect tree.put(name, json.parse(value).tree()) }
  "One Thread, Many Pegs piece 1 {crc.crc32(0, tree.json())}\n{tree.json()}"
}

// Returns the reason, if it was refused.
pub fn try_to_keep(tab: BrowserTab, name: Str) -> Text? {
  tab.click("Shelf")
  tab.type("Name", name)
  tab.click("Keep")
  wait(100ms)
  reason = tab.texts(css(".refusal")).first()
  tab.click("Close")
  reason
}

pub fn keep_as(tab: BrowserTab, name: Str) { expect try_to_keep(tab, name) is none }

pub fn open_from_shelf(tab: BrowserTab, name: Str) {
  tab.click("Shelf")
  wait(100ms)
  tab.click("Open {name}")
  wait(100ms)
}

pub fn peek_at_shelf(tab: BrowserTab) -> List<Text> {
  tab.click("Shelf")
  listed = shelf_rows(tab)
  tab.click("Close")
  listed
}

// The shelf has to be showing.
pub fn shelf_rows(tab: BrowserTab) -> List<Text> {
  wait(100ms)
  (names, details) = (tab.texts(css(".kept strong")), tab.texts(css(".kept small")))
  List.filled_by(names.size, k => "{names[k]}: {details[k]}")
}
