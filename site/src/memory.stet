// Unasked, the browser keeps the artist's last piece, and the page comes back to it.
import json { Json }
import widgets/toasts
import ./changes { Tally }
import ./guide
import ./piece { Keeping, Link, Piece }
import ./piece_file
import ./rules/loom { Halt }
import ./studio
import ./vault

const key = "easel"

// Whether the guide is open is kept by itself, so that opening or closing it writes no piece.
const guide_key = "guide"

// What's kept is a line of this, and then the piece's file. What it says of the guide counts only
// if there's nothing under `guide_key`.
data Setting { is_guide_open: Bool, keeping: History }

Setting is Json { is_saved = true }

// What makes a piece the artist's own, and isn't in its file. Browsers hold these very names. A
// moved peg adds nothing once a piece has been kept or opened, so one case does for both.
type History = unkept | from_file | on_shelf(Link) | adjusted

fn history_of(piece: Piece) -> History {
  match piece.keeping {
    :unkept => if piece.has_moved_peg { :adjusted } else { :unkept }
    :from_file => :from_file
    :on_shelf(link) => :on_shelf(link)
  }
}

fn with_history(take piece: Piece, history: History) -> Piece {
  claim history_of(result) == history and identical(result.loom, old piece.loom)

  keeping: Keeping = match history {
    :unkept | :adjusted => :unkept
    :from_file => :from_file
    :on_shelf(link) => :on_shelf(link)
  }

  Piece { ..piece, keeping, has_moved_peg: history == :adjusted }
}

// A glance differs after any change to what's kept, and is cheap enough to take in every frame. The
// tally has what the artist has done, and `progress` has what can change without a revision.
data Glance { tally: Tally, progress: (Int, Halt?, History), is_guide_open: Bool }

// This sets out all the pegs again, so it's a live value by itself, which winding doesn't disturb.
live is_own = studio.piece.is_own()

// It's none while the easel's piece isn't the artist's own.
live glance: Glance? = if @is_own {
  Glance {
    tally: studio.tally,
    progress: (studio.piece.loom.chord_count(), studio.piece.winder.halt, history_of(studio.piece)),
    is_guide_open: guide.step() is not none,
  }
} else {
  none
}

// This holds the piece itself, which may have left the easel by the time that it's written.
type Unkept { piece: Piece, is_guide_open: Bool, touched_at: Moment }
  // Another piece never takes the place of the artist's last one.
  claim @piece.is_own()

var unkept_piece: Unkept? = none
var unkept_guide: (Bool, Moment)? = none

task notice_changes {
  // Coming back isn't a change, so a tab that's only been opened overwrites no other tab's work.
  var seen = if await come_back() { @glance } else { none }

  // Nor does a thread that winds on by itself, since its chords are dated from when the artist last
  // changed the piece or set it going.
  var touched_at = Clock.now()
  loop {
    await until @glance != seen
    before = seen
    seen = @glance
    after = seen else continue
    is_revised = after.tally.revisions != before?.tally.revisions
    if after.tally.touches != before?.tally.touches { touched_at = Clock.now() }
    if is_revised or after.progress != before?.progress {
      @unkept_piece = Unkept { piece: studio.piece, is_guide_open: after.is_guide_open, touched_at }
    }

    if is_revised or after.is_guide_open != before?.is_guide_open {
      @unkept_guide = (after.is_guide_open, Clock.now())
    }
  }
}

// A lone change is kept at once, and a run of them once a second.
task keep_changes {
  loop {
    await until @unkept_piece is not none or @unkept_guide is not none
    if @unkept_guide.take() is some((is_open, changed_at)) {
      vault.put(guide_key, if is_open { "open" } else { "closed" }, changed_at)
    }

    if @unkept_piece.take() is some(Unkept { piece, is_guide_open, touched_at }) {
      setting = Setting { is_guide_open, keeping: history_of(piece) }
      vault.put(key, vault.labeled(json.encode(setting), piece_file.write(piece)), touched_at)
    }

    await sleep(1s)
  }
}

// Returns whether there was a piece to put up.
fn come_back() -> Bool {
  stored = await vault.read(key)
  if stored is :missing { return false }
  (setting, piece) = parse(stored) else {
    toasts.show("The piece that was on the easel can't be read.", kind: :error, duration: 0s)
    return false
  }

  is_guide_open = match await vault.read(guide_key) {
    :found(word) => word.utf8() == "open"
    :missing | :unreadable => setting.is_guide_open
  }

  studio.open(with_history(piece, setting.keeping))
  if is_guide_open { guide.open() }
  true
}

fn parse(stored: vault.Reading) -> (Setting, Piece)? {
  (line, file) = stored.label_and_rest()
  piece = piece_file.read(file) catch _ { return none }
  (try json.try_decode<Setting>(line), piece)
}
