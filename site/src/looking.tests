// Helpers for the tests that look at the page. Places are in the board's millimeters.
import shading { Vec2, vec2 }
import test_tabs {
  BoundingBox, BrowserTab, TestColor, becomes_true, css, open_blank_tab, open_tab, wait,
}
import ./reading { Reading, read_pattern }
import ./scene/stage

pub fn open_studio(width: Int = 900, height: Int = 520) -> BrowserTab {
  tab = open_blank_tab()
  tab.add_gpu()
  tab.resize(width, height)
  tab.set_frame_rate(10)
  tab.set_gpu_drawing(false)
  tab.visit("/")
  tab
}

// These two have no GPU, for the tests that only read the panel.
pub fn open_with_all_pegs(browser: Str = "tab") -> BrowserTab {
  tab = open_tab("/", browser: browser)
  tab.set_frame_rate(10)
  tab
}

pub fn open_with_few_pegs() -> BrowserTab {
  tab = open_with_all_pegs()
  tab.type("Number of pegs", "24")
  tab
}

// Winds at the fast pace until the thread halts.
pub fn finish(tab: BrowserTab) {
  tab.click("Fast")
  expect becomes_true(60s, () => not status(tab).starts_with("Choosing"))
}

// Drawing in software is slow, so the page only draws when a test is about to look.
pub fn look(tab: BrowserTab) {
  tab.set_gpu_drawing(true)
  wait(200ms)
  tab.set_gpu_drawing(false)
}

pub fn on_canvas(tab: BrowserTab, place: Vec2) -> (F64, F64) {
  box = tab.bounding_box(css("canvas"))
  window = vec2(F32(box.width), F32(box.height))
  camera = stage.camera_for(window)
  at = (place - camera.top_left) / camera.size * window
  (F64(at.x), F64(at.y))
}

pub fn color_at(tab: BrowserTab, place: Vec2) -> TestColor {
  (x, y) = on_canvas(tab, place)
  tab.color_at(css("canvas"), x, y)
}

pub fn point_at(tab: BrowserTab, place: Vec2) {
  (x, y) = on_canvas(tab, place)
  tab.point_at(css("canvas"), x, y)
}

pub fn drag_through(tab: BrowserTab, places: [Vec2]) {
  point_at(tab, places[0])
  tab.pointer_down()
  for place in places[1..] { point_at(tab, place) }
  tab.pointer_up()
}

pub fn drag_slowly_through(tab: BrowserTab, places: [Vec2], pause: Duration) {
  for k, place in places {
    point_at(tab, place)
    if k == 0 { tab.pointer_down() }
    wait(pause)
  }

  tab.pointer_up()
}

// Takes hold of the slider's thumb at the first of these counts, and lets go at the last.
pub fn drag_peg_slider(tab: BrowserTab, counts: [Int], pause: Duration) {
  tab.hover("Number of pegs")
  (box, thumb) = (tab.bounding_box("Number of pegs"), 16.0)
  for k, count in counts {
    x = thumb / 2.0 + (box.width - thumb) * F64(count - 12) / 288.0
    tab.point_at("Number of pegs", x, box.height / 2.0)
    if k == 0 { tab.pointer_down() }

    // A hand seldom stays on the track.
    tab.point_at("Number of pegs", x, -40.0)
    wait(pause)
  }

  tab.pointer_up()
}

pub fn is_inside(inner: BoundingBox, outer: BoundingBox) -> Bool {
  outer.x <= inner.x
    and inner.x + inner.width <= outer.x + outer.width
    and outer.y <= inner.y
    and inner.y + inner.height <= outer.y + outer.height
}

// What each toast says, without its buttons.
pub fn notices(tab: BrowserTab) -> List<Text> {
  tab.texts(css(".toast")).map(text => "{text.cut_last('.').0}.")
}

pub fn dismiss_any_offer(tab: BrowserTab) {
  if tab.is_visible("Undo") { tab.click("Dismiss") }
}

// How light a small patch is, from 0 to 255.
pub fn light_at(tab: BrowserTab, place: Vec2) -> Int {
  List.filled_by(9, k => color_at(tab, place + vec2(F32(k % 3 - 1), F32(k / 3 - 1)) * 3).g).sum()
    / 9
}

pub fn is_linen(color: TestColor) -> Bool { color.r > 225 and color.g > 215 and color.b > 195 }

pub fn is_wall(color: TestColor) -> Bool { color.r < 60 and color.r < color.b < 90 }

pub fn is_wood(color: TestColor) -> Bool {
  60 < color.r < 190 and color.r > color.g + 20 > color.b + 30
}

pub fn is_indigo(color: TestColor) -> Bool { color.b > color.g + 25 and color.b > color.r + 25 }

pub fn is_ember(color: TestColor) -> Bool { color.r > 225 and color.g < 175 and color.b < 120 }

pub fn is_teal(color: TestColor) -> Bool { color.g > color.r + 60 and color.b > color.r + 50 }

pub fn is_brass(color: TestColor) -> Bool { color.g > 125 and color.r > color.b + 35 }

// The figures for the chords, the spool and the likeness.
pub fn figures(tab: BrowserTab) -> List<Text> { tab.texts(css(".figures dd")) }

pub fn chord_count(tab: BrowserTab) -> Int {
  figures(tab)[0].replace(",", "").to_int() else panic("the count is a number")
}

pub fn status(tab: BrowserTab) -> Text { tab.texts(css(".report p"))[0] }

// What the guide says to do, and which chord that is.
pub fn step_shown(tab: BrowserTab) -> List<Text> { tab.texts(css(".step strong, .step small")) }

// Downloads the sequence from the guide, which has to be open.
pub fn download_pattern(tab: BrowserTab) -> Reading {
  count = tab.downloads().size
  tab.click("Sequence")
  expect becomes_true(5s, () => tab.downloads().size > count)
  read_pattern(tab.downloads()[count].text())
}

// Goes to the guide for the sequence, and comes back.
pub fn fetch_pattern(tab: BrowserTab) -> Reading {
  tab.click("Make it by hand")
  reading = download_pattern(tab)
  tab.click("Studio")
  reading
}

// Gives the piece a place, and comes back to the studio.
pub fn take_place(tab: BrowserTab, chord: Int) {
  tab.click("Make it by hand")
  tab.type("Chord", "{chord}")
  tab.click("Studio")
}

// Sees where the guide opens, and comes back.
pub fn peek_at_guide(tab: BrowserTab) -> List<Text> {
  tab.click("Make it by hand")
  shown = step_shown(tab)
  tab.click("Studio")
  shown
}

pub fn reload_later(tab: BrowserTab) {
  wait(2s)
  tab.reload()
  wait(100ms)
}

// These are used from the studio or the guide, and leave the shelf closed.

pub fn download_piece(tab: BrowserTab) -> Text {
  count = tab.downloads().size
  tab.click("Shelf")
  tab.click("Download piece")
  expect becomes_true(5s, () => tab.downloads().size > count)
  tab.click("Close")
  tab.downloads()[count].text()
}

pub fn drop_file(tab: BrowserTab, contents: [u8]) {
  tab.add_file("piece.pegs", "", contents)
  tab.drop_files(css("canvas"), ["piece.pegs"])
  wait(100ms)
}

pub fn choose_file(tab: BrowserTab, contents: [u8]) {
  tab.add_file("piece.pegs", "", contents)
  tab.click("Shelf")
  tab.type("Open a file…", "piece.pegs")
  wait(100ms)
  if tab.is_visible("Close") { tab.click("Close") }
}

// Returns the reason, if it was refused.
pub fn try_to_keep(tab: BrowserTab, name: Str) -> Text? {
  tab.click("Shelf")
  tab.type("Name", name)
  tab.click("Keep")
  wait(100ms)
  reason = tab.texts(css(".refusal")).first()
  tab.click("Close")
  reason
}

pub fn keep_as(tab: BrowserTab, name: Str) { expect try_to_keep(tab, name) is none }

pub fn open_from_shelf(tab: BrowserTab, name: Str) {
  tab.click("Shelf")
  wait(100ms)
  tab.click("Open {name}")
  wait(100ms)
}

pub fn peek_at_shelf(tab: BrowserTab) -> List<Text> {
  tab.click("Shelf")
  listed = shelf_rows(tab)
  tab.click("Close")
  listed
}

// The shelf has to be showing.
pub fn shelf_rows(tab: BrowserTab) -> List<Text> {
  wait(100ms)
  (names, details) = (tab.texts(css(".kept strong")), tab.texts(css(".kept small")))
  List.filled_by(names.size, k => "{names[k]}: {details[k]}")
}
