// One cell of the picture: what the artist wants there, and what the thread has made of it.
import ./track { Cover, whole_cover }

// Light runs from 0, which is black, to that of the bare cloth.
pub const bare = 1000
pub type Light = Int where 0 <= it <= bare

// How much a cell matters.
pub const plain_weight = 8
pub const greatest_weight = 64
pub type Weight = Int where plain_weight <= it <= greatest_weight

// A cell outside the frame counts for nothing, but keeps its part of the drawing for another frame.
pub data Cell {
  wanted: Light = bare,
  weight: Weight = plain_weight,
  light: Light = bare,
  is_in_frame: Bool = true,
}

// Whether these cells have all that the artist put in a drawing, which is its darkness and weights.
pub spec fn has_drawing(cells: [Cell], drawing: [Cell]) -> Bool {
  every at, cell in cells {
    drawing.get(at)?.wanted == cell.wanted and drawing.get(at)?.weight == cell.weight
  }
}

// How far the cell is from the drawing. Too dark counts for as much as too light.
pub fn Cell.mismatch(self) -> Int {
  claim result >= 0
  claim (result == 0) == (not @is_in_frame or @light == @wanted)

  if @is_in_frame { @weight * (@light - @wanted) * (@light - @wanted) } else { 0 }
}

pub fn Cell.bare_mismatch(self) -> Int { Cell { ..self, light: bare }.mismatch() }

// A thread hides its share of whatever light is left, rounded down.
pub fn shaded(light: Light, cover: Cover) -> Light {
  claim result <= light
  claim 0 <= result * whole_cover - light * (whole_cover - cover) < whole_cover

  light - light * cover / whole_cover
}

pub fn Cell.under_thread(self, cover: Cover) -> Cell {
  Cell { ..self, light: shaded(@light, cover) }
}

// What one more thread would do for the cell. It's negative if the thread would spoil it.
pub fn Cell.gain(self, cover: Cover) -> Int {
  claim result == @mismatch() - @under_thread(cover).mismatch()
  claim if @light <= @wanted { result <= 0 }

  if not @is_in_frame { return 0 }
  after = shaded(@light, cover)
  @weight * (@light - after) * (@light + after - 2 * @wanted)
}

expect Cell { wanted: 0, weight: 10 }.gain(512) == 10 * (1000 * 1000 - 500 * 500)
expect Cell { wanted: bare, weight: 20 }.gain(512) == -20 * 500 * 500
expect Cell { wanted: 0, is_in_frame: false }.gain(512) == 0
