import test_tabs { becomes_true, css, open_tab, role, wait }
import ./frame { Frame, center_of }
import ./helpers/controls { chord_count, figures, status }
import ./helpers/guiding { download_pattern, step_shown }
import ./helpers/looking {
  color_at, is_brass, is_ember, is_indigo, is_linen, is_teal, is_wall, is_wood, light_at, look,
}
import ./helpers/opening { finished_cat, open_studio }
import ./helpers/pointing { drag_through, on_canvas, point_at }
import ./pictures/picture { Picture }
import ./rules/loom { Loom }
import ./scene/fan

with test_tabs

test "a wooden frame hangs on the wall, with linen inside it and pegs around it" {
  set_time_limit(5m)
  tab = open_studio()
  tab.click("Blank")
  look(tab)
  expect is_wall(color_at(tab, vec2(500, 10)))
  expect is_wood(color_at(tab, vec2(256, -3)))
  expect is_linen(color_at(tab, vec2(180, 450)))
  pegs = Frame(:circle).pegs(288)
  for k in [30, 100, 170, 240] { expect is_brass(color_at(tab, center_of(pegs[k]))) }
}

test "the thread darkens the eye's pupil, and spares its white and the glint in it" {
  set_time_limit(10m)
  tab = open_studio()
  tab.type("Number of pegs", "144")
  tab.type("Thickness", "Bold")
  wait(9s)
  look(tab)
  expect light_at(tab, vec2(250, 280)) < 130
  expect light_at(tab, vec2(292, 246)) > 200
  expect light_at(tab, vec2(395, 300)) > 180

  // A dye colors the thread that's already wound.
  tab.click("Pause")
  tab.click("Madder")
  wait(3s)
  look(tab)
  pupil = color_at(tab, vec2(250, 280))
  expect pupil.r > pupil.b + 25

  // Nothing is being wound, so only the lamp's glint can change the web.
  tab.click("Make it by hand")
  look(tab)
  web = List.filled_by(80, k => vec2(150 + F32(k) * 2.6, 205))
  before = web.map(spot => color_at(tab, spot).g)
  wait(2s)
  look(tab)
  expect web.map(spot => color_at(tab, spot).g) != before
}

test "the drawing shows as a blue wash on the linen, and as a study beside the frame" {
  set_time_limit(5m)
  tab = open_studio()
  tab.click("Pause")
  look(tab)
  pupil = color_at(tab, vec2(250, 280))
  expect pupil.r < 190 and pupil.b > pupil.r + 8
  expect is_linen(color_at(tab, vec2(385, 300)))
  expect color_at(tab, vec2(-115, 106)).g < 120
  tab.click("Blank")
  look(tab)
  expect is_linen(color_at(tab, vec2(250, 280)))
  expect color_at(tab, vec2(-115, 106)).g > 200
}

test "a spark marks the thread's end, and a fan of rays shows the moves that it's weighing" {
  set_time_limit(5m)
  tab = open_studio()
  tab.click("Pause")
  tab.type("Number of pegs", "24")
  look(tab)
  loom = Loom(Frame(:circle).pegs(24), 0, Frame(:circle).fit(Picture.eye.drawing()), 170, 0)
  rays = fan.rays(loom, 1).reversed()
  expect color_at(tab, center_of(loom.pegs[0])).b > 200
  expect is_ember(color_at(tab, rays[0].to))
  for ray in rays[1..4] { expect is_teal(color_at(tab, ray.to)) }
}

test "paint goes where the pointer does, the thread follows it, and erasing leaves the thread" {
  set_time_limit(5m)
  tab = open_studio()
  tab.click("Blank")
  tab.type("Number of pegs", "96")
  tab.click("Pause")
  stroke = [vec2(240, 120), vec2(150, 400)]
  (on_stroke, off_stroke) = (vec2(195, 260), vec2(380, 330))

  // The best move's ray runs down the middle of the stroke, so the wash is looked for beside that.
  washed = vec2(201, 260)
  drag_through(tab, stroke)
  look(tab)
  expect color_at(tab, washed).b > color_at(tab, washed).r + 30

  tab.click("Fast")
  wait(3s)
  wound = chord_count(tab)
  tab.click("Erase")
  tab.type("Brush size", "48")
  for _ in 0..2 { drag_through(tab, stroke) }
  wait(3s)
  look(tab)
  expect chord_count(tab) == wound
  expect light_at(tab, on_stroke) < light_at(tab, off_stroke) - 30
  expect color_at(tab, washed).b < color_at(tab, washed).r + 10
}

test "a stressed detail is gilded, until it's relaxed, and a ring shows the brush" {
  set_time_limit(5m)
  tab = open_studio()
  tab.click("Blank")
  tab.click("Stress")
  tab.type("Brush size", "40")
  drag_through(tab, [vec2(150, 200), vec2(300, 200)])
  point_at(tab, vec2(-120, 260))
  look(tab)
  expect is_brass(color_at(tab, vec2(220, 200))) and is_linen(color_at(tab, vec2(220, 300)))
  expect 5.any_below(k => color_at(tab, vec2(-81 + F32(k) / 2, 260)).r > 150)
  tab.click("Relax")
  for _ in 0..2 { drag_through(tab, [vec2(150, 200), vec2(300, 200)]) }
  look(tab)
  expect is_linen(color_at(tab, vec2(220, 200)))
}

test "with Tie on, a ring marks a peg only when a click would tie the thread to it" {
  set_time_limit(5m)
  tab = open_studio()
  tab.click("Blank")
  tab.type("Number of pegs", "12")
  tab.click("Tie on")
  peg = center_of(Frame(:circle).pegs(12)[3])
  for inward in [15, 25] {
    point_at(tab, peg - vec2(F32(inward), 0))
    look(tab)
    is_ringed = 5.any_below(k => color_at(tab, peg + vec2(5 + F32(k) / 2, 0)).b > 150)
    expect is_ringed == (inward == 15)
  }
}

test "the spool grows thin as it pays out" {
  set_time_limit(5m)
  tab = open_studio()
  tab.type("Number of pegs", "48")
  tab.type("Spool", "100 m")
  tab.click("Indigo")
  look(tab)
  (core, flank) = (vec2(-117, 420), vec2(-137, 420))
  expect is_indigo(color_at(tab, core)) and is_indigo(color_at(tab, flank))

  // The loose thread crosses this line on its way to the frame.
  expect 80.any_below(k => is_indigo(color_at(tab, vec2(-50, 370 + F32(k)))))
  tab.click("Fast")
  wait(3s)
  look(tab)
  expect is_wall(color_at(tab, flank)) and not is_indigo(color_at(tab, flank))
  expect color_at(tab, core).r > color_at(tab, core).b + 40
}

test "the frame takes the shape that's chosen" {
  set_time_limit(5m)
  tab = open_studio()
  tab.click("Blank")
  tab.click("Square")
  look(tab)
  expect is_linen(color_at(tab, vec2(60, 450)))
  tab.click("Heart")
  look(tab)
  expect is_wall(color_at(tab, vec2(60, 450)))
  expect is_linen(color_at(tab, vec2(256, 400)))
}

test "a traced loop shows as it's drawn, and becomes a frame in which pegs can be set" {
  set_time_limit(5m)
  tab = open_studio()
  tab.click("Blank")
  tab.type("Number of pegs", "12")
  tab.click(role(:button, "Frame"))
  drag_through(tab, [vec2(200, 200), vec2(220, 200), vec2(220, 220)])
  expect tab.is_visible("That's too small for a frame. Draw a wider loop.")

  point_at(tab, vec2(60, 60))
  tab.pointer_down()
  for corner in [vec2(450, 60), vec2(60, 450)] { point_at(tab, corner) }
  look(tab)
  expect is_ember(color_at(tab, vec2(250, 60)))
  tab.pointer_up()

  tab.click("Pegs")
  drag_through(tab, [vec2(150.5, 150.5), vec2(150.5, 185)])
  expect tab.is_visible("17 pegs")
  drag_through(tab, [vec2(150.5, 182.5)])
  expect tab.is_visible("16 pegs")
  tab.click("Tie on")
  drag_through(tab, [vec2(150, 145)])
  wait(1s)
  expect status(tab) == "No move from peg 13 helps. Paint, and it may go on."
  look(tab)
  expect is_linen(color_at(tab, vec2(220, 150))) and is_wall(color_at(tab, vec2(350, 350)))
  expect is_brass(color_at(tab, vec2(150.5, 174.5))) and is_linen(color_at(tab, vec2(150.5, 183)))
}

test "there's linen wherever a traced line has gone around, even if it crosses itself" {
  set_time_limit(5m)
  tab = open_studio()
  tab.click("Blank")
  tab.type("Number of pegs", "12")
  tab.click(role(:button, "Frame"))

  // The middle of a five-pointed star is gone around twice.
  drag_through(tab, [vec2(256, 10), vec2(400, 460), vec2(20, 180), vec2(490, 180), vec2(110, 460)])
  look(tab)
  expect is_linen(color_at(tab, vec2(256, 260))) and is_linen(color_at(tab, vec2(256, 140)))
  expect is_wall(color_at(tab, vec2(256, 440)))
}

test "a pinch zooms in without painting, and one finger then paints what's under it" {
  set_time_limit(5m)
  tab = open_studio()
  tab.click("Blank")
  tab.click("Pause")
  (x, y) = on_canvas(tab, vec2(256, 256))
  tab.finger_down(css("canvas"), x - 40.0, y)
  tab.finger_down(css("canvas"), x + 40.0, y, finger: 2)
  tab.finger_move(css("canvas"), x + 120.0, y, finger: 2)
  tab.finger_move(css("canvas"), x - 120.0, y)
  tab.finger_up()
  tab.finger_up(finger: 2)
  tab.finger_down(css("canvas"), 200.0, 400.0)
  tab.finger_move(css("canvas"), 260.0, 400.0)
  tab.finger_up()
  look(tab)

  // There was wall at this spot before the zoom.
  expect is_linen(color_at(tab, vec2(480, 480)))
  expect is_linen(tab.color_at(css("canvas"), x - 120.0, y))
  painted = tab.color_at(css("canvas"), 230.0, 400.0)
  expect painted.b > painted.r + 30
}

test "on a phone, the study and the spool go under the frame, and the panel under them" {
  set_time_limit(5m)
  tab = open_studio(390, 800)
  tab.click("Blank")
  tab.click("Indigo")
  look(tab)
  expect is_linen(color_at(tab, vec2(256, 256))) and is_indigo(color_at(tab, vec2(425, 620)))
  expect color_at(tab, vec2(100, 620)).g > 200
  expect not tab.bounding_box(css("aside")).overlaps(tab.bounding_box(css("canvas")))
  expect not tab.overflows_horizontally(css("html"))
}

test "the piece outlasts the loss of the GPU" {
  set_time_limit(5m)
  tab = open_studio()
  tab.type("Number of pegs", "24")
  tab.click("Square")
  wait(3s)
  tab.click("Pause")
  wound = chord_count(tab)
  tab.lose_gpu(1s)
  wait(5s)
  look(tab)
  expect wound > 0 and chord_count(tab) == wound
  expect is_wood(color_at(tab, vec2(120, 506))) and color_at(tab, vec2(-115, 106)).g < 120
}

test "nothing that a person clicks or types makes the page panic" {
  set_time_limit(5m)
  tab = open_tab("/")
  tab.set_frame_rate(2)
  tab.run_random_steps(80)
}

test "without a GPU, the page says what it needs" {
  tab = open_tab("/")
  wait(100ms)
  expect tab.is_visible("This page needs WebGPU.")
}

// README.md walks a newcomer through this.
test "Cat goes from a picture to a sequence and a template" {
  set_time_limit(10m)
  tab = finished_cat()
  expect figures(tab) == ["4,037", "1,151 m", "93%"]
  expect status(tab) == "No move from peg 142 helps. Paint, and it may go on."
  tab.click("Make it by hand")
  tab.type("Chord", "0")
  expect step_shown(tab)[0] == "Tie on at 1"
  tab.click("Next chord")
  expect step_shown(tab)[0] == "1 → 113"
  _ = download_pattern(tab)
  sequence = tab.downloads()[0].text()
  expect sequence.contains("288 pegs, and 1349 m of thread")
  expect sequence.contains("along each row)\n    1  113  236  117  239  120  242  123\n")
  tab.click("Template")
  expect becomes_true(5s, () => tab.downloads().size == 2)
  expect tab.downloads()[1].text().lines().count(line => line.ends_with("</text>")) == 288
}
