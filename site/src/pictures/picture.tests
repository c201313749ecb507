import ../frame { Frame }
import ../rules/loom { Loom }

// A picture that strands the thread early would look unfinished.
test "the thread gets well into every picture, and most of the way to it" {
  set_time_limit(120s)
  picture = each(Picture.all.filter(picture => picture != :blank))
  frame = Frame(:circle)
  var loom = Loom(frame.pegs(72), 0, frame.fit(picture.drawing()), 700, 5_000_000)
  at_first = loom.cloth.mismatch
  while loom.wind() is none {}
  expect loom.chord_count() > 300
  expect loom.cloth.mismatch < at_first / 3
}

expect Picture.blank.drawing().all(cell => cell == Cell {})
