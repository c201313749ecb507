// Unasked, the browser keeps the artist's last piece, and the page comes back to it.
import json { Json }
import widgets/toasts
import ./dye { Dye }
import ./guide
import ./piece { Keeping, Piece }
import ./piece_file
import ./rules/loom { Halt }
import ./studio
import ./vault

const key = "easel"

// What's kept is a line of this, and then the piece's file.
data Setting { is_guide_open: Bool, keeping: Keeping }

Setting is Json { is_saved = true }

// This differs after any change to what's kept, and is cheap enough to compare in every frame. The
// edition covers the drawing, the pegs, and all that takes the thread off.
data Mark {
  edition: Int,
  chords: Int,
  supplied: Int,
  halt: Halt?,
  dye: Dye,
  place: Int?,
  setting: Setting,
}

// It's none while the easel's piece isn't the artist's own.
live mark: Mark? = if studio.is_own {
  Mark {
    edition: studio.edition,
    chords: studio.loom.chord_count(),
    supplied: studio.loom.supplied,
    halt: studio.winder.halt,
    dye: studio.dye,
    place: studio.place,
    setting: Setting { is_guide_open: guide.step() is not none, keeping: studio.keeping },
  }
} else {
  none
}

var unkept_change: (Setting, Moment)? = none

task notice_changes {
  // Coming back isn't a change, so a tab that's only been opened overwrites no other tab's work.
  var seen = if await come_back() { @mark } else { none }
  loop {
    await until @mark != seen
    seen = @mark
    if seen is some(changed) { @unkept_change = (changed.setting, Clock.now()) }
  }
}

// A lone change is kept at once, and a run of them once a second.
task keep_changes {
  loop {
    await until @unkept_change is not none
    (setting, changed_at) = @unkept_change.take() else continue
    piece = studio.last_own_piece() else panic("only the artist's own piece has changes to keep")
    vault.put(key, vault.labeled(json.encode(setting), piece_file.write(piece)), changed_at)
    await sleep(1s)
  }
}

// Returns whether there was a piece to put up.
fn come_back() -> Bool {
  stored = await vault.read(key)
  if stored is :missing { return false }
  (setting, piece) = parse(stored) else {
    toasts.show("The piece that was on the easel can't be read.", kind: :error, duration: 0s)
    return false
  }

  studio.open(Piece { ..piece, keeping: setting.keeping })
  if setting.is_guide_open { guide.open() }
  true
}

fn parse(stored: vault.Reading) -> (Setting, Piece)? {
  (line, file) = stored.label_and_rest()
  piece = piece_file.read(file) catch _ { return none }
  (try json.try_decode<Setting>(line), piece)
}
