import test_tabs { becomes_true, css, open_tab, wait }
import ./helpers/controls { chord_count, figures, status }
import ./helpers/guiding { download_pattern, step_shown }
import ./helpers/looking { color_at, is_indigo, is_linen, is_wood, look }
import ./helpers/opening { finished_cat, open_studio }

with test_tabs

// README.md walks a newcomer through this.
test "Cat goes from a picture to a sequence and a template" {
  set_time_limit(10m)
  tab = finished_cat()
  expect figures(tab) == ["4,037", "1,151 m", "93%"]
  expect status(tab) == "No move from peg 142 helps. Paint, and it may go on."
  tab.click("Make it by hand")
  tab.type("Chord", "0")
  expect step_shown(tab)[0] == "Tie on at 1"
  tab.click("Next chord")
  expect step_shown(tab)[0] == "1 → 113"
  _ = download_pattern(tab)
  sequence = tab.downloads()[0].text()
  expect sequence.contains("288 pegs, and 1349 m of thread")
  expect sequence.contains("along each row)\n    1  113  236  117  239  120  242  123\n")
  tab.click("Template")
  expect becomes_true(5s, () => tab.downloads().size == 2)
  expect tab.downloads()[1].text().lines().count(line => line.ends_with("</text>")) == 288
}

test "on a phone, the study and the spool go under the frame, and the panel under them" {
  set_time_limit(5m)
  tab = open_studio(390, 800)
  tab.click("Blank")
  tab.click("Indigo")
  look(tab)
  expect is_linen(color_at(tab, vec2(256, 256))) and is_indigo(color_at(tab, vec2(425, 620)))
  expect color_at(tab, vec2(100, 620)).g > 200
  expect not tab.bounding_box(css("aside")).overlaps(tab.bounding_box(css("canvas")))
  expect not tab.overflows_horizontally(css("html"))
}

test "the piece outlasts the loss of the GPU" {
  set_time_limit(5m)
  tab = open_studio()
  tab.type("Number of pegs", "24")
  tab.click("Square")
  wait(3s)
  tab.click("Pause")
  wound = chord_count(tab)
  tab.lose_gpu(1s)
  wait(5s)
  look(tab)
  expect wound > 0 and chord_count(tab) == wound
  expect is_wood(color_at(tab, vec2(120, 506))) and color_at(tab, vec2(-115, 106)).g < 120
}

test "nothing that a person clicks or types makes the page panic" {
  set_time_limit(5m)
  tab = open_tab("/")
  tab.set_frame_rate(2)
  tab.run_random_steps(80)
}

test "without a GPU, the page says what it needs" {
  tab = open_tab("/")
  wait(100ms)
  expect tab.is_visible("This page needs WebGPU.")
}
