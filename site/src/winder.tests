import ./frame { Frame }
import ./rules/board { cell_count }
import ./rules/cell { Cell }

fn dark_loom(spool: Size) -> Loom {
  Loom(Frame(:circle).pegs(40), 0, List.filled(cell_count, Cell { wanted: 0 }), 200, spool)
}

test "the pace is the same at any frame rate" {
  frames = each(15, 60, 144)
  var loom = dark_loom(1_000_000), winder = Winder()
  for _ in 0..frames * 6 { winder.work(edit loom, :slow, 0, 1 / F32(frames)) }
  expect loom.chord_count() == 5
  expect winder.wound_at.size == 5
}

test "the needle leaves the last peg, and arrives at the next" {
  var loom = dark_loom(1_000_000), winder = Winder()
  winder.work(edit loom, :slow, 0, 0.76)
  expect loom.chord_count() == 1
  expect (winder.needle(loom) - center_of(loom.pegs[0])).length() < 2
  winder.work(edit loom, :slow, 1, 1)
  expect winder.needle(loom) == center_of(loom.pegs[loom.route[1]])
}

test "a halted winder stays still until it's woken" {
  var loom = dark_loom(600), winder = Winder()
  winder.work(edit loom, :fast, 0, 1)
  expect (winder.halt, loom.chord_count()) == (some(:spool_short), 1)
  loom.add_thread(600)
  winder.work(edit loom, :fast, 1, 1)
  expect loom.chord_count() == 1
  winder.wake()
  winder.work(edit loom, :fast, 2, 1)
  expect loom.chord_count() == 2
}
