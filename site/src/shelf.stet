// The shelf, where the artist keeps pieces. Each is one file in the vault, under an id of its own,
// which is written once: a line for its card, and then the piece's file. A place that's moved since
// is a file by itself, so moving one can't harm a piece, or bring back one that's been removed.
import json
import page
import storage
import widgets/toasts
import ./card { Card }
import ./piece { Link, Piece }
import ./piece_file
import ./studio
import ./vault

const pieces = "shelf/piece/"
const places = "shelf/place/"

// A piece that can't be read is listed too, with its card if that much is left.
pub data Entry { key id: Text, card: Card?, is_readable: Bool }

pub type Listing = loading | unreadable | loaded(List<Entry>)

pub var is_showing = false
pub var listing = Listing.loading

// What's in the field for a name, and why the last try to keep a piece didn't.
pub var typed_name = ""
pub var refusal: Text? = none

live other_tabs = storage.watch("shelf/", on.outside_change: refresh())

pub fn show() {
  (@is_showing, @listing, @refusal) = (true, :loading, none)
  refresh()
}

pub fn close() { @is_showing = false }

pub fn set_name(typed: Text) { (@typed_name, @refusal) = (typed, none) }

// ## Listing

action refresh() {
  restart if running

  if not @is_showing { return }
  @listing = if await read_entries() is some(entries) { :loaded(entries) } else { :unreadable }
}

fn read_entries() -> List<Entry>? {
  var entries = List<Entry>()
  for id in try await vault.names_in(pieces) {
    stored = await vault.read(pieces + id)
    if stored is :missing { continue }
    (label, file) = stored.label_and_rest()
    var card = json.try_decode<Card>(label)
    if edit card is some(found) {
      found.place = await read_place(id, found.place, found.chords) catch _ { none }
    }

    entries.push(Entry { id, is_readable: card is not none and piece_file.is_intact(file), card })
  }

  entries.sorted_by(entry => entry.card?.order else 0).reversed()
}

// ## Keeping and opening

pub action keep() {
  skip if running

  (piece, typed) = (studio.piece, copy @typed_name)

  // Tabs take turns, so that two can't both find a name free.
  await vault.in_turn(() => await add(piece, typed))
}

fn add(piece: Piece, typed: Str) {
  entries = await read_entries() else {
    @refusal = "It wasn't kept, since the shelf can't be read."
    return
  }

  card = Card(typed, piece, entries.filter_map(entry => entry.card), Clock.now()) catch bad {
    @refusal = bad.reason()
    return
  }

  id = page.uuid()
  if await vault.add(pieces + id, vault.labeled(json.encode(card), piece_file.write(piece))) {
    studio.link_to(Link { id, chords: card.chords }, piece)
    set_name("")
    refresh()
  } else {
    @refusal = "“{card.name}” wasn't kept."
  }
}

pub action open(id: Text) {
  restart if running

  (_, file) = (await vault.read(pieces + id)).label_and_rest()
  piece = piece_file.read(file) catch _ {
    toasts.show("That piece can't be read.", kind: :error)
    refresh()
    return
  }

  chords = piece.loom.chord_count()
  place = await read_place(id, piece.place, chords) catch _ {
    toasts.show("The place in that piece can't be read.", kind: :error)
    none
  }

  studio.open(Piece { ..piece, place, keeping: :on_shelf(Link { id, chords }) })
  close()
}

// ## Removing

// The piece leaves the browser's storage at once, since it may be being removed to make room.
pub action remove(id: Text, name: Text) {
  skip if running for id

  (piece, place) = (await vault.read(pieces + id), await vault.read(places + id))
  if not await vault.erase(pieces + id) {
    toasts.show("This browser wouldn't remove “{name}”.", kind: :error)
    return
  }

  _ = await vault.erase(places + id)
  refresh()
  :found(contents) = piece else return
  if not await toasts.show_with_button("“{name}” was removed.", "Undo") { return }
  if place is :found(digits) { vault.put(places + id, digits, Clock.now()) }
  await put(pieces + id, contents, Clock.now())
}

// ## Places

data UnreadablePlace {}

fn read_place(id: Str, as_kept: Int?, chords: Int) -> Int? fails UnreadablePlace {
  claim if succeeds and result is some(place) { result == as_kept or 0 <= place <= chords }

  match await vault.read(places + id) {
    :missing => as_kept
    :found(digits) if digits.utf8()?.to_int() is some(place) and 0 <= place <= chords => place
    else => fail UnreadablePlace {}
  }
}

// Has the shelf piece that the easel's is linked to take up the same place.
pub fn follow_step() {
  claim before move_place(id, place) {
    old studio.piece.place == place
      and old studio.piece.keeping is :on_shelf(link)
      and id == link.id
      and place <= link.chords
  }

  :on_shelf(link) = studio.piece.keeping else return
  if studio.piece.place is some(place) and place <= link.chords { move_place(link.id, place) }
}

action move_place(id: Text, place: Int) {
  restart if running for id

  chosen_at = Clock.now()
  if await vault.lacks(pieces + id) { return }
  await put(places + id, "{place}", chosen_at)
}

// This tab doesn't hear of its own writes, and this one may have to wait for room.
fn put(key: Str, contents: [u8], changed_at: Moment) {
  vault.put(key, contents, changed_at)
  await until not vault.put.running_for(key)
  refresh()
}
