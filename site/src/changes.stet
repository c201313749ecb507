// The kinds of change that there are, and what follows from each. Whatever changes the piece passes
// its kind to `note` in studio.stet, which does the rest. Only the thread's own winding has none.

// - A new *edition* has the drawing shown afresh, and a peg that's being held can't be put down.
// - A new *revision* is the artist's work. The browser keeps it, in place of any other tab's, so a
//   control that leaves the piece as it was mustn't make one.
// - After a *touch*, the chords that are wound count as the latest work too.
pub table Change   | is_edition: Bool | is_revision: Bool | is_touch: Bool | ends_tour: Bool {
  // The drawing or a peg has changed, or a different piece has been put up.
  reworked         | true             | true              | true           | true

  // A piece has been replaced by its like, as when Unwind finds no thread to take off.
  replaced_by_same | true             | false             | false          | true

  kept_or_opened   | false            | true              | true           | true

  // The dye, the place or the thread on the spool has changed.
  tweaked          | false            | true              | true           | false

  // The artist has pressed Wind or a pace.
  asked_to_wind    | false            | false             | true           | false
}

// To learn whether there's been such a change, compare one of these with what it was.
pub type Tally {
  pub readonly editions: Int = 0,
  pub readonly revisions: Int = 0,
  pub readonly touches: Int = 0,
}

pub fn Tally.new() -> Tally { Tally {} }

pub fn Tally.count(edit self, change: Change) {
  if change.is_edition { @editions += 1 }
  if change.is_revision { @revisions += 1 }
  if change.is_touch { @touches += 1 }
}
