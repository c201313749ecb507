import ./sketch { Sketch, blob, disc, oval, stroke }

pub fn cat() -> Sketch {
  var it = Sketch(0.06)
  it.paint(blob([(25, 66), (13, 110), (87, 110), (75, 66)]), 0.5, blur: 1.5)
  it.paint(oval(50, 84, 27, 9), 0.12, blur: 3)
  it.paint(blob([(15, 8), (15, 8), (30, 13), (44, 30), (17, 48), (13, 26)]), 0.8)
  it.paint(blob([(20, 17), (20, 17), (34, 28), (21, 38)]), 0.2, blur: 1.5)
  head = blob([(50, 21), (22, 28), (11, 58), (20, 76), (50, 88), (80, 76), (89, 58), (78, 28)])
  it.paint(head, 0.6, blur: 0.8)
  it.paint(oval(50, 72, 17, 12), 0.8, blur: 3)
  stripes(edit it)
  eye(edit it)
  it.paint(blob([(43, 62), (43, 62), (57, 62), (57, 62), (50, 70), (50, 70)]), 0)
  it.paint(stroke([(50, 66), (50, 75), (43, 77), (38, 74)], 2.2), 0)
  it.paint(stroke([(39, 68), (22, 65), (5, 68)], 1.4), 0.1)
  it.paint(stroke([(38, 71), (24, 72), (9, 78)], 1.4), 0.1)
  it.stress(oval(48, 69, 11, 10), times: 6)
  it.mirror()
  it.paint(disc(35.5, 45.5, 1.3), 1)
  it.paint(disc(69.5, 45.5, 1.3), 1)
  it
}

fn stripes(edit it: Sketch) {
  it.paint(stroke([(50, 20), (50, 43)], 3), 0.15, blur: 1)
  it.paint(stroke([(41, 23), (42, 32), (44, 39)], 3), 0.15, blur: 1)
  it.paint(stroke([(11, 53), (19, 55), (27, 60)], 3), 0.2, blur: 1)
}

fn eye(edit it: Sketch) {
  opening = blob([(21, 45), (21, 45), (30, 39), (41, 43), (43, 55), (43, 55), (26, 59)])
  it.paint(stroke([(16, 43), (29, 37), (42, 42), (45, 60)], 3.4), 0)
  it.paint(stroke([(20, 44), (25, 60), (44, 56)], 2), 0.1)
  it.paint(opening, 0.7)
  it.paint(oval(33, 48.5, 5.2, 8), 0)
  it.stress(oval(32, 49, 14, 12), times: 3)
  it.stress(oval(33, 48.5, 6, 8), times: 8)
}
