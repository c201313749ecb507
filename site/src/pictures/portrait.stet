import ./sketch { Sketch, blob, disc, oval, stroke }

pub fn portrait() -> Sketch {
  var it = Sketch(0.6)
  it.paint(
    blob([(50, 0), (17, 10), (12, 55), (9, 88), (50, 94), (91, 88), (88, 55), (83, 10)]),
    0.03,
    blur: 1.2,
  )
  it.paint(blob([(38, 70), (38, 92), (8, 102), (50, 125), (92, 102), (62, 92), (62, 70)]), 0.78)
  it.paint(oval(50, 82, 14, 9), 0.3, blur: 3)
  face = blob([(50, 12), (26, 22), (24, 56), (33, 76), (50, 87), (67, 76), (76, 56), (74, 22)])
  it.paint(face, 0.8)
  it.paint(stroke([(23, 36), (25, 62), (39, 84)], 9), 0.42, blur: 4, within: face)
  eye(edit it)
  it.paint(stroke([(43.5, 59), (45, 61.5), (50, 62.5), (52, 62)], 2), 0.2, blur: 0.7)
  lips(edit it)
  it.mirror()

  // The light comes from the right, and her hair is parted on the left.
  it.paint(stroke([(45, 40), (47, 50), (44, 59)], 3), 0.42, blur: 1.8)
  it.paint(
    blob([(39, 16), (39, 16), (54, 29), (72, 35), (78, 58), (84, 30), (66, 6)]),
    0.03,
    blur: 0.8,
  )
  it.paint(blob([(41, 14), (41, 14), (30, 30), (23, 52), (18, 26), (30, 10)]), 0.03, blur: 0.8)
  it.paint(stroke([(46, 10), (64, 18), (78, 30)], 4), 0.5, blur: 2)
  it.paint(disc(39.3, 44, 0.9), 1)
  it.paint(disc(63.3, 44, 0.9), 1)
  it
}

fn eye(edit it: Sketch) {
  it.paint(oval(38, 43, 9, 4.5), 0.38, blur: 3)
  it.paint(stroke([(28, 38), (34, 34), (46, 37.5)], 2.6), 0.05)
  opening = blob([(30, 45), (30, 45), (38, 40), (45, 46), (45, 46), (37, 49.5)])
  it.paint(opening, 1)
  it.paint(disc(38, 44.7, 3.4), 0, within: opening)
  it.paint(stroke([(27.5, 43.5), (31, 44), (38, 40), (45.5, 46)], 2.4), 0)
  it.paint(stroke([(30, 45), (37, 49.7), (45, 46.5)], 1), 0.35)
  it.stress(oval(38, 42, 11, 8))
  it.stress(oval(38, 44.5, 8, 4.5), times: 8)
}

fn lips(edit it: Sketch) {
  it.paint(
    blob([(39, 70), (39, 70), (47, 65.5), (50, 68), (53, 65.5), (61, 70), (56, 76), (44, 76)]),
    0.2,
  )
  it.paint(oval(50, 72.8, 4, 1), 0.65, blur: 1)
  it.paint(stroke([(38, 69.7), (50, 71), (62, 69.7)], 1.4), 0)
  it.stress(oval(50, 67, 12, 10), times: 5)
}
