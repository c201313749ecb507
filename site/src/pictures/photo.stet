// Turns a photograph into a drawing that suits the thread.
import shading { abs, saturate }
import ../rules/board { cell_count, columns }
import ../rules/cell { Cell, plain_weight }
import ./sketch { light_of }

// Thread needs more contrast than most photographs have, so the tones are stretched to fill the
// range. The edges are what make a face recognizable, so they're sharpened and given extra weight.
pub fn drawing_of(rgba: [u8]) -> List<Cell> {
  require rgba.size == cell_count * 4

  tones = stretched(List.filled_by(cell_count, at => tone_of(rgba[at * 4..at * 4 + 4])))
  surroundings = blurred(tones)
  details = List.filled_by(cell_count, at => tones[at] - surroundings[at])
  busyness = blurred(details.map(abs))
  List.filled_by(cell_count, at => Cell {
    wanted: light_of(saturate(tones[at] + details[at] * 0.8).pow(1.4) * 0.9),
    weight: (F32(plain_weight) * (1 + busyness[at] * 24)).to_int_clamped(plain_weight, 40),
  })
}

// A clear pixel counts as white.
fn tone_of(pixel: [u8]) -> F32 {
  gray = (F32(pixel[0]) * 0.3 + F32(pixel[1]) * 0.59 + F32(pixel[2]) * 0.11) / 255
  shading.mix(1, gray, F32(pixel[3]) / 255)
}

// The darkest and lightest few cells are ignored, and a nearly flat picture is left as it is.
fn stretched(tones: [F32]) -> List<F32> {
  ranked = tones.sorted_by(tone => (tone * 255).to_int_clamped())
  (low, high) = (ranked[cell_count / 50], ranked[cell_count - cell_count / 50])

  // A sketch may have so little ink that `low` is only the dim side of its paper.
  black = min(low, high / 2)
  tones.map(tone => if high - low < 0.1 { tone } else { saturate((tone - black) / (high - black)) })
}

fn blurred(values: [F32]) -> List<F32> { smeared(smeared(values)) }

// Blurs along the rows, and swaps rows with columns, so that doing it twice blurs both ways.
fn smeared(values: [F32]) -> List<F32> {
  List.filled_by(cell_count, at => {
    (row, column) = (at % columns, at / columns)
    var total: F32 = 0
    for offset in -6..=6 {
      total += values[row * columns + (column + offset).clamp(0, columns - 1)]
    }

    total / 13
  })
}
