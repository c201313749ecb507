// A card says what the shelf lists of a piece, so that listing it doesn't mean winding it again.
import json { Json }
import unicode
import ./piece { Piece }
import ./thumbnail

const longest_name = 40

// `order` is higher for a piece that was kept later. `place` is the one that it was kept with.
pub data Card { name: Text, order: Int, chords: Int, place: Int?, thumbnail: List<u8> }

Card is Json { is_saved = true }

pub type BadName = empty | too_long | in_use(Text)

pub fn BadName.reason(self) -> Text {
  match self {
    :empty => "Give the piece a name."
    :too_long => "A name can have {longest_name} characters at most."
    :in_use(name) => "There's a piece called “{name}” already."
  }
}

// The card for a piece that's to go on a shelf with these others.
pub fn Card.new(typed: Str, piece: Piece, others: [Card], now: Moment) -> Card fails BadName {
  spec length = unicode.grapheme_count(unicode.trim(typed))
  spec is_free = every other in others {
    unicode.name_key(other.name) != unicode.name_key(unicode.trim(typed))
  }

  claim succeeds == (1 <= length <= 40 and is_free)
  claim if succeeds { result.name == unicode.trim(typed) }
  claim if succeeds {
    result.chords == piece.loom.route.size - 1 and result.place == piece.place
  }

  // It's listed first even if the clock has been set back.
  claim if succeeds {
    every other in others { result.order > other.order }
  }

  name = unicode.trim(typed)
  if unicode.grapheme_count(name) < 1 { fail :empty }
  if unicode.grapheme_count(name) > longest_name { fail :too_long }
  var order = now.ms()
  for other in others {
    if unicode.name_key(other.name) == unicode.name_key(name) { fail :in_use(other.name) }
    order = max(order, other.order + 1)
  }

  Card {
    name,
    order,
    chords: piece.loom.chord_count(),
    place: piece.place,
    thumbnail: thumbnail.bitmap_of(piece),
  }
}

pub fn Card.progress(self) -> Text {
  match @place {
    some(place) => "Chord {place.with_commas()} of {@chords.with_commas()}"
    none => @chords.with_noun("chord")
  }
}
