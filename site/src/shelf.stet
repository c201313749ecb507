// The shelf, where the artist keeps pieces. Each is one file in the vault, under an id of its own,
// which is written once: a line for its card, and then the piece's file.
import json
import page
import storage
import widgets/toasts
import ./card { Card }
import ./piece { Link, Piece }
import ./piece_file
import ./studio
import ./vault

const pieces = "shelf/piece/"

// A piece that can't be read is listed too, with its card if that much is left.
pub data Entry { key id: Text, card: Card?, is_readable: Bool }

pub type Listing = loading | unreadable | loaded(List<Entry>)

pub var is_showing = false
pub var listing = Listing.loading

// What's in the field for a name, and why the last try to keep a piece didn't.
pub var name = ""
pub var refusal: Text? = none

live other_tabs = storage.watch("shelf/", on.outside_change: refresh())

pub fn show() {
  (@is_showing, @listing, @refusal) = (true, :loading, none)
  refresh()
}

pub fn close() { @is_showing = false }

pub fn set_name(typed: Text) { (@name, @refusal) = (typed, none) }

// ## Listing

action refresh() {
  restart if running

  if not @is_showing { return }
  @listing = if await read_entries() is some(entries) { :loaded(entries) } else { :unreadable }
}

fn read_entries() -> List<Entry>? {
  var entries = List<Entry>()
  for id in try await vault.names_in(pieces) {
    stored = await vault.read(pieces + id)
    if stored is :missing { continue }
    (card, file) = split(stored)
    entries.push(Entry { id, is_readable: card is not none and piece_file.is_intact(file), card })
  }

  entries.sorted_by(entry => entry.card?.order else 0).reversed()
}

fn split(stored: vault.Reading) -> (Card?, Text) {
  (line, file) = stored.label_and_rest()
  (json.try_decode<Card>(line), file)
}

// ## Keeping and opening

pub action keep() {
  skip if running

  (piece, typed) = (studio.on_easel(), copy @name)

  // This is read afresh, since another tab may just have taken the name.
  entries = await read_entries() else {
    @refusal = "It wasn't kept, since the shelf can't be read."
    return
  }

  card = Card(typed, piece, entries.filter_map(entry => entry.card), Clock.now()) catch bad {
    @refusal = bad.reason()
    return
  }

  id = page.uuid()
  if await vault.add(pieces + id, vault.labeled(json.encode(card), piece_file.write(piece))) {
    studio.link_to(Link { id, chords: card.chords }, piece)
    set_name("")
    refresh()
  } else {
    @refusal = "“{card.name}” wasn't kept."
  }
}

pub action open(id: Text) {
  restart if running

  (_, file) = split(await vault.read(pieces + id))
  piece = piece_file.read(file) catch _ {
    toasts.show("That piece can't be read.", kind: :error)
    refresh()
    return
  }

  studio.open(Piece { ..piece, keeping: :on_shelf(Link { id, chords: piece.loom.chord_count() }) })
  close()
}
