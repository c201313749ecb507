// The page's state: the piece that's on the easel, and the settings that it's being wound by.
import ./frame { Frame }
import ./pictures/picture { Picture }
import ./rules/loom { Loom }
import ./winder { Pace, Winder }

const full_spool = 2_000_000

pub var frame = Frame(:circle)
pub var loom = Loom(@frame.pegs(288), 0, @frame.fit(Picture.eye.drawing()), 170, full_spool)
pub var winder = Winder()
pub var pace = Pace.steady

// The seconds for which the page has been showing.
pub var now: F32 = 0

pub fn advance(seconds: F32) {
  @now += seconds
  @winder.work(edit @loom, @pace, @now, seconds)
}
