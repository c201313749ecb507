fn Sketch.at(self, x: Int, y: Int) -> Cell {
  @drawing()[y * columns / 100 * columns + x * columns / 100]
}

test "a figure is painted inside its edge, and only within its mask" {
  var sketch = Sketch(1)
  sketch.paint(polygon([(10, 10), (60, 10), (10, 60)]), 0)
  sketch.paint(disc(80, 80, 10), 0.5, within: oval(90, 80, 10, 30))
  expect sketch.at(30, 30).wanted == darkest_paint
  expect sketch.at(40, 40).wanted == bare
  expect sketch.at(85, 80).wanted == 530
  expect sketch.at(75, 80).wanted == bare
}

test "a mirror copies tones and weights from left to right" {
  var sketch = Sketch(1)
  sketch.paint(stroke([(20, 10), (20, 90)], 6), 0)
  sketch.stress(disc(20, 50, 8))
  sketch.mirror()
  expect sketch.at(80, 50) == Cell { wanted: darkest_paint, weight: 4 * plain_weight }
  expect sketch.at(50, 50) == Cell {}
}
