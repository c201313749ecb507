import math { tau }
import shading { direction, random, vec2 }
import ./sketch { Figure, Sketch, blob, disc, oval, stroke }

pub fn eye() -> Sketch {
  var it = Sketch(0.55)
  it.paint(oval(50, 84, 40, 12), 0.72, blur: 10)
  it.paint(oval(46, 42, 42, 15), 0.28, blur: 9)
  it.paint(stroke([(4, 30), (30, 13), (66, 9), (94, 27)], 10), 0.02, blur: 2.5)
  it.paint(stroke([(11, 49), (34, 27), (68, 27), (91, 48)], 3), 0.08, blur: 1.2)
  it.paint(stroke([(18, 68), (48, 82), (84, 68)], 3), 0.3, blur: 3)

  opening = blob([(10, 60), (10, 60), (32, 37), (66, 36), (90, 56), (90, 56), (68, 73), (34, 73)])
  it.paint(opening, 1)
  iris(edit it, opening)
  it.paint(stroke([(10, 60), (32, 38), (66, 37), (92, 56)], 7), 0.2, blur: 3, within: opening)
  it.paint(stroke([(8, 61), (32, 37), (66, 36), (94, 56)], 5), 0)
  it.paint(stroke([(9, 60), (34, 73.5), (68, 73.5), (91, 56)], 2.2), 0.1)
  lashes(edit it)
  it.paint(disc(57, 48, 3.8), 1)
  it.stress(disc(50, 54, 18))
  it
}

fn iris(edit it: Sketch, opening: Figure) {
  it.paint(disc(50, 53, 18), 0.05, within: opening)
  it.paint(disc(50, 54, 14), 0.45, blur: 1.5, within: opening)
  for k in 0..18 {
    outward = direction(F32(k) / 18 * tau)
    (from, to) = (vec2(50, 53) + outward * 8, vec2(50, 53) + outward * 15)
    it.paint(stroke([(from.x, from.y), (to.x, to.y)], 1.6), 0.45 + random(k) * 0.4, within: opening)
  }

  it.paint(disc(50, 53, 8), 0)
}

fn lashes(edit it: Sketch) {
  for k in 0..8 {
    x = 30 + F32(k) * 8
    (y, lean) = (38 + (x - 50).powi(2) * 0.0095, (x - 42) * 0.2)
    it.paint(stroke([(x, y), (x + lean * 0.7, y - 3), (x + lean, y - 9)], 1.8), 0)
  }
}
