import ./sketch { Sketch, blob, disc, oval, polygon, stroke }

pub fn lighthouse() -> Sketch {
  var it = Sketch(0.1)
  it.paint(oval(50, 78, 70, 9), 0.45, blur: 12)
  it.paint(polygon([(50, 27), (-5, 14), (-5, 40)]), 0.85, blur: 1.5)
  it.paint(polygon([(50, 27), (105, 14), (105, 40)]), 0.85, blur: 1.5)
  it.paint(oval(50, 18, 16, 12), 0.6, blur: 7)
  it.paint(polygon([(0, 77), (100, 77), (100, 100), (0, 100)]), 0.12)
  for k in 0..4 {
    (x, y) = (F32(k % 2) * 9, 81 + F32(k) * 5)
    it.paint(stroke([(x, y), (100 - x, y)], 2), 0.7, blur: 0.8)
  }

  tower(edit it)
  it.paint(blob([(20, 97), (31, 84), (44, 82), (62, 81), (72, 87), (82, 98), (50, 101)]), 0)
  it
}

fn tower(edit it: Sketch) {
  walls = polygon([(43, 36), (57, 36), (62.5, 86), (37.5, 86)])
  it.paint(polygon([(41, 36), (59, 36), (64.5, 86), (35.5, 86)]), 0)
  it.paint(walls, 0.95)
  for k in 0..2 {
    y = 48 + F32(k) * 18
    it.paint(polygon([(30, y), (70, y - 6), (70, y), (30, y + 6)]), 0.1, within: walls)
  }

  it.paint(polygon([(38, 32), (62, 32), (60, 36.5), (40, 36.5)]), 0)
  it.paint(polygon([(42, 21), (58, 21), (58, 33), (42, 33)]), 0.05)
  it.paint(polygon([(44, 22.5), (56, 22.5), (56, 31.5), (44, 31.5)]), 1)
  it.paint(polygon([(38, 22.5), (50, 10), (62, 22.5)]), 0)
  it.stress(polygon([(38, 11), (62, 11), (66, 84), (34, 84)]))
}
