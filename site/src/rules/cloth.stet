// The cloth is every cell of the picture. It says what a chord would be worth, and darkens under
// the chords that are wound.
import ./board { cell_count }
import ./brush { Dab }
import ./cell { Cell, bare }
import ./track { Track }

// `mismatch` is how far the thread is from the drawing, and `bare_mismatch` is how far it would be
// with no thread. They're running totals, since the page shows them in every frame.
pub type Cloth { pub readonly cells: List<Cell>, pub readonly mismatch: Int, bare_mismatch: Int }
  claim @cells.size == cell_count
  claim @mismatch == @cells.sum(Cell.mismatch)
  claim @bare_mismatch == @cells.sum(Cell.bare_mismatch)

// A cloth with this drawing on it, and no thread.
pub fn Cloth.new(drawing: [Cell]) -> Cloth {
  require drawing.size == cell_count
  claim every at, cell in result.cells { cell == Cell { ..drawing[at], light: bare } }

  cells = drawing.map(cell => Cell { ..cell, light: bare })
  Cloth { mismatch: cells.sum(Cell.mismatch), bare_mismatch: cells.sum(Cell.bare_mismatch), cells }
}

// How much of a bare cloth's mismatch the thread has made up, in percent.
pub fn Cloth.likeness(self) -> Int {
  if @bare_mismatch == 0 { 0 } else { max(@bare_mismatch - @mismatch, 0) * 100 / @bare_mismatch }
}

spec fn gain_over(cells: [Cell], track: Track, steps: Int) -> Int {
  require cells.size == cell_count and 0 <= steps <= track.size

  range_list(0, steps).sum(step => cells[track.cell(step)].gain(track.cover))
}

// The darkness that a chord would supply, less the light that it would spoil.
pub fn Cloth.score(self, track: Track) -> Int {
  claim result == gain_over(@cells, track, track.size)

  var total = 0
  for step in 0..track.size { total += @cells[track.cell(step)].gain(track.cover) }

  total
}

pub fn Cloth.lay(edit self, track: Track) {
  // A chord's score is exactly how much closer it brings the picture.
  claim @mismatch == old @mismatch - old @score(track)
  claim every at, was in old @cells {
    @cells[at] == if track.crosses(at) { was.under_thread(track.cover) } else { was }
  }

  @mismatch -= @score(track)
  for step in 0..track.size {
    invariant @cells.size == cell_count and @bare_mismatch == @cells.sum(Cell.bare_mismatch)
    invariant @cells.sum(Cell.mismatch) == old @mismatch - gain_over(old @cells, track, step)
    invariant every at, was in old @cells {
      is_done = track.crosses(at) and track.step_at(at) < step
      @cells[at] == if is_done { was.under_thread(track.cover) } else { was }
    }

    at = track.cell(step)
    @cells[at] = @cells[at].under_thread(track.cover)
  }
}

// A dab may be outside the frame, or find every cell under it at the brush's limit.
pub fn Cloth.is_changed_by(self, dab: Dab) -> Bool {
  claim result == any at, cell in @cells { dab.brush.touch(cell, dab.pressure_on(at)) != cell }

  (start, end) = dab.span()
  for at in start..end {
    if dab.brush.touch(@cells[at], dab.pressure_on(at)) != @cells[at] { return true }
  }

  false
}

pub fn Cloth.dab(edit self, dab: Dab) {
  claim every at, was in old @cells { @cells[at] == dab.brush.touch(was, dab.pressure_on(at)) }

  (start, end) = dab.span()
  for at in start..end {
    pressure = dab.pressure_on(at)
    if pressure == 0 { continue }
    touched = dab.brush.touch(@cells[at], pressure)
    @mismatch += touched.mismatch() - @cells[at].mismatch()
    @bare_mismatch += touched.bare_mismatch() - @cells[at].bare_mismatch()
    @cells[at] = touched
  }
}
