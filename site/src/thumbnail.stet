// A small picture of a piece's web, as a BMP file with one byte for each pixel.
import shading { Rgb, rgb }
import ./piece { Piece }
import ./rules/board { columns }
import ./rules/cell { Cell, bare }
import ./scene/thread

// Each pixel is four cells.
const side = columns / 2

// The palette runs from bare linen at 0 to solid thread at `darkest`, and then has the wall.
const darkest = 254
const wall = 255
const linen_color = rgb(0.98, 0.95, 0.89)
const wall_color = rgb(0.13, 0.2, 0.23)

const pixels_start = 54 + 256 * 4

pub fn bitmap_of(piece: Piece) -> List<u8> {
  var file = concat(["BM"])
  file_size = pixels_start + side * side
  for word in [file_size, 0, pixels_start, 40, side, side, 0x8_0001, 0, 0, 0, 0, 0, 0] {
    file.put_le32(u32(word))
  }

  dye = piece.dye.color_at(0)
  for shade in 0..=darkest {
    add_color(edit file, linen_color.mix(dye, F32(shade) / F32(darkest)))
  }

  add_color(edit file, wall_color)

  // As on the wall, a sparse web is drawn bolder than it is.
  boldness = thread.width_of(1000, piece.loom.chord_count())
  cells = piece.loom.cloth.cells
  for row in reverse 0..side {
    for column in 0..side {
      at = (row * columns + column) * 2
      four = [cells[at], cells[at + 1], cells[at + columns], cells[at + columns + 1]]
      file.push(u8(shade_of(four, boldness)))
    }
  }

  file
}

fn shade_of(cells: [Cell], boldness: F32) -> Int {
  if not cells.any(cell => cell.is_in_frame) { return wall }
  light = F32(cells.sum(cell => cell.light)) / F32(cells.size * bare)
  ((1 - light.pow(boldness)) * F32(darkest)).to_int_clamped(0, darkest)
}

fn add_color(edit file: List<u8>, color: Rgb) {
  for value in [color.b, color.g, color.r, 0] {
    file.push(u8((value * 255).to_int_clamped(0, 255)))
  }
}
