import ./sketch { Sketch, blob, disc, oval, polygon, stroke }

pub fn sailboat() -> Sketch {
  var it = Sketch(0.16)
  it.paint(oval(50, 72, 80, 12), 0.6, blur: 16)
  it.paint(polygon([(0, 78), (100, 78), (100, 100), (0, 100)]), 0.14)
  for k in 0..4 {
    (x, y) = (F32(k) * 5, 83 + F32(k) * 4.5)
    it.paint(stroke([(x, y), (100 - x, y)], 1.8), 0.75, blur: 0.6)
  }

  it.paint(disc(76, 27, 7.5), 1)
  it.stress(disc(76, 27, 10))
  boat(edit it)
  it
}

fn boat(edit it: Sketch) {
  it.paint(polygon([(50, 7), (79, 69), (17, 69)]), 0.05, blur: 1.5)
  it.paint(blob([(51, 11), (51, 11), (68, 38), (77, 66), (77, 66), (51, 66), (51, 66)]), 0.92)
  it.paint(
    blob([(47, 19), (47, 19), (29, 44), (20, 66), (20, 66), (47, 66), (47, 66), (44, 42)]),
    0.92,
  )
  it.paint(polygon([(14, 70), (84, 71), (74, 81), (27, 81)]), 0)
  it.stress(polygon([(50, 8), (70, 36), (85, 72), (74, 82), (27, 82), (13, 70), (28, 40)]))
}
