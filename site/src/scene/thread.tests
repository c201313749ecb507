import ../frame { Frame }
import ../pictures/picture { Picture }

test "while it's winding, the strands join the route's pegs, and the last ends at the needle" {
  var loom = Loom(Frame(:circle).pegs(30), 4, Picture.cat.drawing(), 300, 1_000_000)
  var winder = Winder()
  winder.work(edit loom, :fast, 0, 0.0326)
  (drawn, visits) =
    (strands(loom, winder, :soot, 0), loom.route.map(peg => center_of(loom.pegs[peg])))
  expect drawn.map(strand => strand.from) == visits[..10]
  expect drawn.map(strand => strand.to) == visits[1..10] + [winder.needle(loom)]
  expect winder.needle(loom) != visits[10]
  winder.coast(1)
  expect strands(loom, winder, :soot, 0).map(strand => strand.to) == visits[1..]
}
