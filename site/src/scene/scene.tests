import test_tabs { wait }
import ../frame { Frame }
import ../helpers/looking {
  color_at, is_brass, is_ember, is_indigo, is_linen, is_teal, is_wall, is_wood, light_at, look,
}
import ../helpers/opening { open_studio }
import ../pictures/picture { Picture }
import ../rules/loom { Loom }

with test_tabs

test "a wooden frame hangs on the wall, with linen inside it and pegs around it" {
  set_time_limit(5m)
  tab = open_studio()
  tab.click("Blank")
  look(tab)
  expect is_wall(color_at(tab, vec2(500, 10)))
  expect is_wood(color_at(tab, vec2(256, -3)))
  expect is_linen(color_at(tab, vec2(180, 450)))
  pegs = Frame(:circle).pegs(288)
  for k in [30, 100, 170, 240] { expect is_brass(color_at(tab, center_of(pegs[k]))) }
}

test "the thread darkens the eye's pupil, and spares its white and the glint in it" {
  set_time_limit(10m)
  tab = open_studio()
  tab.type("Number of pegs", "144")
  tab.type("Thickness", "Bold")
  wait(9s)
  look(tab)
  expect light_at(tab, vec2(250, 280)) < 130
  expect light_at(tab, vec2(292, 246)) > 200
  expect light_at(tab, vec2(395, 300)) > 180

  // A dye colors the thread that's already wound.
  tab.click("Pause")
  tab.click("Madder")
  wait(3s)
  look(tab)
  pupil = color_at(tab, vec2(250, 280))
  expect pupil.r > pupil.b + 25

  // Nothing is being wound, so only the lamp's glint can change the web.
  tab.click("Make it by hand")
  look(tab)
  web = List.filled_by(80, k => vec2(150 + F32(k) * 2.6, 205))
  before = web.map(spot => color_at(tab, spot).g)
  wait(2s)
  look(tab)
  expect web.map(spot => color_at(tab, spot).g) != before
}

test "the drawing shows as a blue wash on the linen, and as a study beside the frame" {
  set_time_limit(5m)
  tab = open_studio()
  tab.click("Pause")
  look(tab)
  pupil = color_at(tab, vec2(250, 280))
  expect pupil.r < 190 and pupil.b > pupil.r + 8
  expect is_linen(color_at(tab, vec2(385, 300)))
  expect color_at(tab, vec2(-115, 106)).g < 120
  tab.click("Blank")
  look(tab)
  expect is_linen(color_at(tab, vec2(250, 280)))
  expect color_at(tab, vec2(-115, 106)).g > 200
}

test "a spark marks the thread's end, and a fan of rays shows the moves that it's weighing" {
  set_time_limit(5m)
  tab = open_studio()
  tab.click("Pause")
  tab.type("Number of pegs", "24")
  look(tab)
  loom = Loom(Frame(:circle).pegs(24), 0, Frame(:circle).fit(Picture.eye.drawing()), 170, 0)
  rays = fan.rays(loom, 1).reversed()
  expect color_at(tab, center_of(loom.pegs[0])).b > 200
  expect is_ember(color_at(tab, rays[0].to))
  for ray in rays[1..4] { expect is_teal(color_at(tab, ray.to)) }
}

test "the spool grows thin as it pays out" {
  set_time_limit(5m)
  tab = open_studio()
  tab.type("Number of pegs", "48")
  tab.type("Spool", "100 m")
  tab.click("Indigo")
  look(tab)
  (core, flank) = (vec2(-117, 420), vec2(-137, 420))
  expect is_indigo(color_at(tab, core)) and is_indigo(color_at(tab, flank))

  // The loose thread crosses this line on its way to the frame.
  expect 80.any_below(k => is_indigo(color_at(tab, vec2(-50, 370 + F32(k)))))
  tab.click("Fast")
  wait(3s)
  look(tab)
  expect is_wall(color_at(tab, flank)) and not is_indigo(color_at(tab, flank))
  expect color_at(tab, core).r > color_at(tab, core).b + 40
}

test "the frame takes the shape that's chosen" {
  set_time_limit(5m)
  tab = open_studio()
  tab.click("Blank")
  tab.click("Square")
  look(tab)
  expect is_linen(color_at(tab, vec2(60, 450)))
  tab.click("Heart")
  look(tab)
  expect is_wall(color_at(tab, vec2(60, 450)))
  expect is_linen(color_at(tab, vec2(256, 400)))
}
