import ./helpers/samples { traced_cat }
import ./rules/brush { Dab }

fn wind_for(edit piece: Piece, seconds: F32) {
  piece.winder.work(edit piece.loom, :fast, 0, seconds)
}

test "a piece reads back whole, and winds on as it would have" {
  var kept = traced_cat(each(Reel.tiny, Reel.large))
  wind_for(edit kept, each(F32(0), 0.1, 10))
  kept.loom.dab(Dab { brush: :paint, x: 150, y: 200, radius: 40 })
  kept.loom.add_thread(1234)
  kept.winder.wake()
  wind_for(edit kept, each(F32(0), 10))
  kept.place = each(none, some(0), some(kept.loom.chord_count()))

  var opened = read(write(kept))
  expect Piece { ..opened, winder: kept.winder } == kept
  expect opened.winder.halt == kept.winder.halt
  expect opened.winder.wound_at.size == kept.loom.chord_count()
  wind_for(edit kept, 10)
  wind_for(edit opened, 10)
  expect opened.loom == kept.loom and opened.winder.halt == kept.winder.halt
}

test "every ready-made frame reads back" {
  piece = traced_cat(:tiny)
  shape = each(Shape.all)
  expect read(write(piece.with_frame(shape, Frame(shape)))).frame == Frame(shape)
}

// Its chords are 300 mm and 20 mm long, and the last two pegs are 10 mm apart.
fn small_file() -> Written {
  Written {
    ..written(traced_cat(:tiny)),
    pegs: [(100, 100), (400, 100), (400, 120), (400, 130)],
    sequence: [1, 2, 3],
    supplied: 320,
    place: 2,
  }
}

fn text_of(file: Written) -> Text { sealed(json.encode(file)) }

fn refusal_of(file: Written) -> Refusal? {
  _ = read(text_of(file)) catch refusal { return refusal }
  none
}

test "a file is read up to each rule's limit, and refused past it" {
  file = small_file()
  expect refusal_of(file) is none
  for peg in [(0, 0), (511, 511), (-1, 5), (5, -1), (512, 5), (5, 512)] {
    refusal = refusal_of(Written { ..file, pegs: file.pegs + [peg] })
    expect refusal == if peg.0 == peg.1 { none } else { some(Refusal.peg_off_board) }
  }

  for count in [0, 1, 2, 400, 401] {
    pegs = List.filled_by(count, k => (k, 7))
    refusal = refusal_of(Written { ..file, pegs, sequence: [1], place: none })
    expect refusal == if count is 2 | 400 { none } else { some(Refusal.peg_count) }
  }

  for sequence in [List<Int>(), [0], [1, 2, 5], [1, Int.min_value()], [Int.max_value()]] {
    expect refusal_of(Written { ..file, sequence }) == some(:no_such_peg)
  }

  expect refusal_of(Written { ..file, sequence: [2, 3, 2] }) == some(:wound_twice)
  expect refusal_of(Written { ..file, sequence: [2, 3, 4] }) == some(:too_short)
  for supplied in [319, -1] {
    expect refusal_of(Written { ..file, supplied }) == some(:overdrawn)
  }

  expect refusal_of(Written { ..file, supplied: Int.max_value() }) == some(:damaged)
  for place in [-1, 3] {
    expect refusal_of(Written { ..file, place }) == some(:no_such_chord)
  }
}

test "a file needs a whole drawing, and a frame that could have been traced" {
  file = small_file()
  expect refusal_of(Written { ..file, drawing: file.drawing[1..] }) == some(:damaged)
  expect refusal_of(Written { ..file, weights: file.weights + [8] }) == some(:damaged)
  for (field, wrong) in [("drawing", 1001), ("drawing", -1), ("weights", 7), ("weights", 65)] {
    var tree = json.parse(json.encode(file)).tree()
    expect tree.put(field, json.parse(json.encode(List.filled(cell_count, wrong))).tree())
    expect read(sealed(tree.json())) fails :damaged
  }

  for outline in [
    List<(F32, F32)>(),
    file.outline[1..],
    file.outline.map(((x, y)) => (x / 10, y / 10)),
    file.outline.map(((x, y)) => (x + 100, y)),
    file.outline.map(((x, y)) => (x, y - 100)),
  ] {
    expect refusal_of(Written { ..file, outline }) == some(:bad_frame)
  }
}

test "a file can't halt a thread that could go on" {
  file = Written { ..written(traced_cat(:large)), has_halted: true }
  expect read(text_of(file)).winder.halt is none
  expect read(text_of(Written { ..file, supplied: 0 })).winder.halt == some(:spool_short)
}

test "a file that's cut short or has a byte changed is refused" {
  text = text_of(small_file())
  expect read("") fails :not_a_piece
  expect read(text.replace("piece 1 ", "piece 2 ")) fails :other_version
  expect read(text.replace(`"supplied":320`, `"supplied":330`)) fails :damaged
  for at in List.filled_by(50, k => k)
      + List.filled_by(50, k => text.size - 1 - k * (text.size / 50)) {
    expect read(text[..at]) fails _
    expect read(text[..at] + (if text[at] == '1' { "2" } else { "1" }) + text[at + 1..]) fails _
  }
}
