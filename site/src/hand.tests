// The pointer's tools, apart from Move, which is in moving_a_peg.tests.
import test_tabs { css, role, wait }
import ./frame { center_of, middle }
import ./helpers/controls { chord_count, figures, is_chosen, status }
import ./helpers/guiding { fetch_pattern, peek_at_guide }
import ./helpers/looking { color_at, is_brass, is_ember, is_linen, is_wall, light_at, look }
import ./helpers/opening {
  all_pegs, few_pegs, finished_cat, open_studio, open_tied_to, open_with_all_pegs,
}
import ./helpers/pointing { drag_through, middle_of, on_canvas, point_at }

with test_tabs

// ## Brushes

test "paint goes where the pointer does, the thread follows it, and erasing leaves the thread" {
  set_time_limit(5m)
  tab = open_studio()
  tab.click("Blank")
  tab.type("Number of pegs", "96")
  tab.click("Pause")
  stroke = [vec2(240, 120), vec2(150, 400)]
  (on_stroke, off_stroke) = (vec2(195, 260), vec2(380, 330))

  // The best move's ray runs down the middle of the stroke, so the wash is looked for beside that.
  washed = vec2(201, 260)
  drag_through(tab, stroke)
  look(tab)
  expect color_at(tab, washed).b > color_at(tab, washed).r + 30

  tab.click("Fast")
  wait(3s)
  wound = chord_count(tab)
  tab.click("Erase")
  tab.type("Brush size", "48")
  for _ in 0..2 { drag_through(tab, stroke) }
  wait(3s)
  look(tab)
  expect chord_count(tab) == wound
  expect light_at(tab, on_stroke) < light_at(tab, off_stroke) - 30
  expect color_at(tab, washed).b < color_at(tab, washed).r + 10
}

test "a stressed detail is gilded, until it's relaxed, and a ring shows the brush" {
  set_time_limit(5m)
  tab = open_studio()
  tab.click("Blank")
  tab.click("Stress")
  tab.type("Brush size", "40")
  drag_through(tab, [vec2(150, 200), vec2(300, 200)])
  point_at(tab, vec2(-120, 260))
  look(tab)
  expect is_brass(color_at(tab, vec2(220, 200))) and is_linen(color_at(tab, vec2(220, 300)))
  expect 5.any_below(k => color_at(tab, vec2(-81 + F32(k) / 2, 260)).r > 150)
  tab.click("Relax")
  for _ in 0..2 { drag_through(tab, [vec2(150, 200), vec2(300, 200)]) }
  look(tab)
  expect is_linen(color_at(tab, vec2(220, 200)))
}

test "a pinch zooms in without painting, and one finger then paints what's under it" {
  set_time_limit(5m)
  tab = open_studio()
  tab.click("Blank")
  tab.click("Pause")
  (x, y) = on_canvas(tab, vec2(256, 256))
  tab.finger_down(css("canvas"), x - 40.0, y)
  tab.finger_down(css("canvas"), x + 40.0, y, finger: 2)
  tab.finger_move(css("canvas"), x + 120.0, y, finger: 2)
  tab.finger_move(css("canvas"), x - 120.0, y)
  tab.finger_up()
  tab.finger_up(finger: 2)
  tab.finger_down(css("canvas"), 200.0, 400.0)
  tab.finger_move(css("canvas"), 260.0, 400.0)
  tab.finger_up()
  look(tab)

  // There was wall at this spot before the zoom.
  expect is_linen(color_at(tab, vec2(480, 480)))
  expect is_linen(tab.color_at(css("canvas"), x - 120.0, y))
  painted = tab.color_at(css("canvas"), 230.0, 400.0)
  expect painted.b > painted.r + 30
}

test "a brush does nothing while its middle is off the board" {
  set_time_limit(2m)
  tab = open_with_all_pegs()
  tab.click("Blank")
  tab.type("Brush size", "48")
  drag_through(tab, [vec2(-4.5, 256.5)])
  expect is_chosen(tab, "Blank")
  drag_through(tab, [middle_of(2, 256)])
  expect not is_chosen(tab, "Blank")
}

// ## Tracing a frame, and setting pegs

test "a traced loop shows as it's drawn, and becomes a frame in which pegs can be set" {
  set_time_limit(5m)
  tab = open_studio()
  tab.click("Blank")
  tab.type("Number of pegs", "12")
  tab.click(role(:button, "Frame"))
  drag_through(tab, [vec2(200, 200), vec2(220, 200), vec2(220, 220)])
  expect tab.is_visible("That's too small for a frame. Draw a wider loop.")

  point_at(tab, vec2(60, 60))
  tab.pointer_down()
  for corner in [vec2(450, 60), vec2(60, 450)] { point_at(tab, corner) }
  look(tab)
  expect is_ember(color_at(tab, vec2(250, 60)))
  tab.pointer_up()

  tab.click("Pegs")
  drag_through(tab, [vec2(150.5, 150.5), vec2(150.5, 185)])
  expect tab.is_visible("17 pegs")
  drag_through(tab, [vec2(150.5, 182.5)])
  expect tab.is_visible("16 pegs")
  tab.click("Tie on")
  drag_through(tab, [vec2(150, 145)])
  wait(1s)
  expect status(tab) == "No move from peg 13 helps. Paint, and it may go on."
  look(tab)
  expect is_linen(color_at(tab, vec2(220, 150))) and is_wall(color_at(tab, vec2(350, 350)))
  expect is_brass(color_at(tab, vec2(150.5, 174.5))) and is_linen(color_at(tab, vec2(150.5, 183)))
}

test "there's linen wherever a traced line has gone around, even if it crosses itself" {
  set_time_limit(5m)
  tab = open_studio()
  tab.click("Blank")
  tab.type("Number of pegs", "12")
  tab.click(role(:button, "Frame"))

  // The middle of a five-pointed star is gone around twice.
  drag_through(tab, [vec2(256, 10), vec2(400, 460), vec2(20, 180), vec2(490, 180), vec2(110, 460)])
  look(tab)
  expect is_linen(color_at(tab, vec2(256, 260))) and is_linen(color_at(tab, vec2(256, 140)))
  expect is_wall(color_at(tab, vec2(256, 440)))
}

// ## Tying on

test "a click ties the thread on only within 20 mm of a peg, on either side of the frame" {
  set_time_limit(2m)
  tab = open_tied_to(few_pegs[7])
  wound = fetch_pattern(tab).sequence
  (peg, outward) = (center_of(few_pegs[3]), F32(each(-20.7, -19.3, 19.3, 20.7)))
  drag_through(tab, [peg + (peg - middle).normalize_or_zero() * outward])
  expect fetch_pattern(tab).sequence == if outward.abs() < 20 { [4] } else { wound }
}

test "with Tie on, a click on the wall or the picture does nothing, and one near a peg ties on" {
  set_time_limit(10m)
  tab = finished_cat()
  before = (figures(tab), fetch_pattern(tab))
  tab.click("Tie on")
  for spot in [vec2(10, 10), middle] {
    drag_through(tab, [spot])
    expect (figures(tab), fetch_pattern(tab)) == before and tab.count("Undo") == 0
  }

  peg = center_of(all_pegs[72])
  drag_through(tab, [peg + (peg - middle).normalize_or_zero() * 12])
  expect peek_at_guide(tab) == ["Tie on at 73", "Chord 0 of 0"]
}

test "with Tie on, a ring marks a peg only when a click would tie the thread to it" {
  set_time_limit(5m)
  tab = open_studio()
  tab.click("Blank")
  tab.type("Number of pegs", "12")
  tab.click("Tie on")
  peg = center_of(Frame(:circle).pegs(12)[3])
  for inward in [15, 25] {
    point_at(tab, peg - vec2(F32(inward), 0))
    look(tab)
    is_ringed = 5.any_below(k => color_at(tab, peg + vec2(5 + F32(k) / 2, 0)).b > 150)
    expect is_ringed == (inward == 15)
  }
}
