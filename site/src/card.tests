import ./helpers/samples { traced_cat }

const first_moment = Moment.from_ms(0)

test "a name has 1 to 40 characters, less the spaces at its ends, and isn't in use" {
  piece = traced_cat(:tiny)
  others = [Card("Été", piece, [], first_moment)]
  expect Card("\u{a0} a  b\t", piece, others, first_moment).name == "a  b"
  for blank in ["", "   ", "\u{3000}"] {
    expect Card(blank, piece, others, first_moment) fails :empty
  }

  for letter in ["a", "é", "e\u{301}", "🧵"] {
    expect Card(" {letter.repeat(40)} ", piece, others, first_moment).name == letter.repeat(40)
    expect Card(letter.repeat(41), piece, others, first_moment) fails :too_long
  }

  for same in ["Été", " éTÉ ", "E\u{301}te\u{301}"] {
    expect Card(same, piece, others, first_moment) fails :in_use("Été")
  }

  expect Card("Ete", piece, others, first_moment).order > others[0].order
}

expect Card { name: "", order: 0, chords: 1, place: none, thumbnail: [] }.progress() == "1 chord"

expect Card { name: "", order: 0, chords: 4037, place: 0, thumbnail: [] }.progress()
  == "Chord 0 of 4,037"
