import ../frame { Frame }
import ../helpers/samples { full_size_loom }
import ../pictures/picture { Picture }

test "while it's winding, the strands join the route's pegs, and the last ends at the needle" {
  var loom = Loom(Frame(:circle).pegs(30), 4, Picture.cat.drawing(), 300, 1_000_000)
  var winder = Winder()
  winder.work(edit loom, :fast, 0, 0.0326)
  (drawn, visits) =
    (strands(loom, winder, :soot, 0), loom.route.map(peg => center_of(loom.pegs[peg])))
  expect drawn.map(strand => strand.from) == visits[..10]
  expect drawn.map(strand => strand.to) == visits[1..10] + [winder.needle(loom)]
  expect winder.needle(loom) != visits[10]
  winder.coast(1)
  expect strands(loom, winder, :soot, 0).map(strand => strand.to) == visits[1..]
}

test "a full-size piece has a strand for every chord, in the studio and at any step of the guide" {
  set_time_limit(120s)
  var loom = full_size_loom(), winder = Winder()
  winder.work(edit loom, :fast, 0, 60)
  expect winder.halt == :nothing_helps and loom.chord_count() > 6500
  visits = loom.route.map(peg => center_of(loom.pegs[peg]))
  chords = List.filled_by(loom.chord_count(), k => (visits[k], visits[k + 1]))
  expect strands(loom, winder, :soot, 0).map(strand => (strand.from, strand.to)) == chords
  for step in [0, 1, 2500, chords.size] {
    shown = strands_up_to(step, loom, :soot)
    expect shown.map(strand => (strand.from, strand.to)) == chords[..step]
  }
}
