import ./sketch { Sketch, blob, disc, oval, stroke }

pub fn owl() -> Sketch {
  var it = Sketch(0.7)
  it.paint(blob([(20, 50), (8, 110), (92, 110), (80, 50)]), 0.06, blur: 1)
  it.paint(oval(50, 94, 21, 24), 0.8, blur: 3)
  it.paint(
    blob([
      (12, 13), (12, 13), (50, 22), (88, 13), (88, 13), (84, 30), (92, 56), (70, 76), (30, 76),
      (8, 56), (16, 30),
    ]),
    0.06,
  )
  it.paint(disc(33, 48, 18), 0.75, blur: 1.5)
  it.paint(disc(34, 47, 12.5), 0.02)
  it.paint(disc(34, 47, 10.5), 0.7)
  it.paint(disc(34.5, 47, 6.2), 0)
  it.paint(stroke([(13, 16), (32, 33), (44, 37), (51, 54)], 7), 0.02)
  it.paint(stroke([(20, 19), (36, 28), (46, 33), (51, 44)], 3), 0.85, blur: 0.8)
  it.paint(oval(49, 64, 10, 8), 0.9, blur: 2)
  it.paint(blob([(50, 49), (44, 58), (50, 73), (50, 73), (56, 58)]), 0)
  for k in 0..5 {
    (x, y) = (50 - F32(k % 2) * 7 - F32(k / 4) * 14, 82 + F32(k % 4) * 5)
    it.paint(stroke([(x - 4, y - 2), (x, y + 3), (x + 4, y - 2)], 2.2), 0.1)
  }

  it.stress(disc(34, 47, 13), times: 3)
  it.stress(disc(34.5, 47, 6.5), times: 8)
  it.stress(oval(50, 61, 6, 11))
  it.mirror()
  it.paint(disc(37, 44.5, 1.6), 1)
  it.paint(disc(68, 44.5, 1.6), 1)
  it
}
