// The cloth is every cell of the picture. It says what a chord would be worth, and darkens under
// the chords that are wound.
import ./board { cell_count }
import ./brush { Dab }
import ./cell { Cell, bare }
import ./track { Track }

pub type Cloth { pub readonly cells: List<Cell> }
  claim @cells.size == cell_count

// A cloth with this drawing on it, and no thread.
pub fn Cloth.new(drawing: [Cell]) -> Cloth {
  require drawing.size == cell_count
  claim every at, cell in result.cells { cell == Cell { ..drawing[at], light: bare } }

  Cloth { cells: drawing.map(cell => Cell { ..cell, light: bare }) }
}

// How far the thread is from the drawing, over the whole picture.
pub fn Cloth.mismatch(self) -> Int { @cells.sum(Cell.mismatch) }

// How much of a bare cloth's mismatch the thread has made up, in percent.
pub fn Cloth.likeness(self) -> Int {
  at_first = @cells.sum(cell => Cell { ..cell, light: bare }.mismatch())
  if at_first == 0 { 0 } else { max(at_first - @mismatch(), 0) * 100 / at_first }
}

spec fn gain_over(cells: [Cell], track: Track, steps: Int) -> Int {
  require cells.size == cell_count and 0 <= steps <= track.size

  range_list(0, steps).sum(step => cells[track.cell(step)].gain(track.cover))
}

// The darkness that a chord would supply, less the light that it would spoil.
pub fn Cloth.score(self, track: Track) -> Int {
  claim result == gain_over(@cells, track, track.size)

  var total = 0
  for step in 0..track.size { total += @cells[track.cell(step)].gain(track.cover) }

  total
}

pub fn Cloth.lay(edit self, track: Track) {
  // A chord's score is exactly how much closer it brings the picture.
  claim @mismatch() == old @mismatch() - old @score(track)
  claim every at, was in old @cells {
    @cells[at] == if track.crosses(at) { was.under_thread(track.cover) } else { was }
  }

  for step in 0..track.size {
    invariant @cells.size == cell_count
    invariant @cells.sum(Cell.mismatch) == old @mismatch() - gain_over(old @cells, track, step)
    invariant every at, was in old @cells {
      is_done = track.crosses(at) and track.step_at(at) < step
      @cells[at] == if is_done { was.under_thread(track.cover) } else { was }
    }

    at = track.cell(step)
    @cells[at] = @cells[at].under_thread(track.cover)
  }
}

pub fn Cloth.dab(edit self, dab: Dab) {
  claim every at, was in old @cells { @cells[at] == dab.brush.touch(was, dab.pressure_on(at)) }

  (start, end) = dab.span()
  for at in start..end {
    pressure = dab.pressure_on(at)
    if pressure > 0 { @cells[at] = dab.brush.touch(@cells[at], pressure) }
  }
}
