import ../frame { Frame }
import ../pictures/picture { Picture }

test "the one ray that reaches its peg is the chord that's wound next" {
  var loom = Loom(Frame(:circle).pegs(60), 0, Picture.owl.drawing(), 300, 1_000_000)
  for _ in 0..20 {
    best = rays(loom, 1).last() else panic("some move helps")
    expect loom.wind() is none
    expect best.share == 1 and (best.to - center_of(loom.pegs[loom.tip()])).length() < 0.01
  }
}

test "there are no rays where no move helps" {
  expect rays(Loom(Frame(:circle).pegs(60), 0, Picture.blank.drawing(), 300, 1000), 1).is_empty()
}
