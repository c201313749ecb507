// Pieces and photos to test with, which need no page.
import shading { Vec2, vec2 }
import ../frame { Frame }
import ../pictures/picture { Picture }
import ../piece { Piece, strung }
import ../rules/board { Peg, cell_count, columns }
import ../rules/cell { Cell }
import ../rules/loom { Loom }
import ../silk { Reel }
import ../winder { Winder }

const triangle: List<Vec2> = [vec2(60.3, 60.1), vec2(450.7, 70.9), vec2(80.2, 450.6)]

// The cat's edges lie outside this frame.
pub fn traced_cat(reel: Reel) -> Piece {
  frame = Frame.traced(triangle) else panic("the triangle is large enough")
  pegs = frame.pegs(36) + [Peg { x: 150, y: 150 }]
  Piece {
    picture: none,
    shape: none,
    peg_count: 36,
    thickness: :bold,
    dye: :madder,
    reel,
    loom: strung(pegs, 5, frame.fit(Picture.cat.drawing()), :bold, reel),
    frame,
    winder: Winder(),
    place: none,
    keeping: :from_file,
    has_moved_peg: false,
  }
}

// This winds more chords than a real piece, which has from 2,500 to 6,500.
// Every chord helps on black, and these are about as few pegs as have room for so many.
pub fn full_size_loom() -> Loom {
  Loom(Frame(:circle).pegs(126), 5, List.filled(cell_count, Cell { wanted: 0 }), 120, 5_000_000)
}

// The grays are in rows from the bottom.
pub fn bitmap(width: Int, grays: [u8]) -> List<u8> {
  var file = concat(["BM"])
  for word in [
    54 + grays.size * 3,
    0,
    54,
    40,
    width,
    grays.size / width,
    0x18_0001,
    0,
    0,
    0,
    0,
    0,
    0,
  ] {
    file.put_le32(u32(word))
  }

  for gray in grays { file.extend([gray; 3]) }
  file
}

// A BMP file that's twice as wide as it's high, with a dark band left of the middle.
pub fn banded_photo() -> List<u8> {
  bitmap(128, List.filled_by(128 * 64, at => u8(if 40 <= at % 128 < 56 { 20 } else { 230 })))
}

// Whether this cell is on a ring about the middle, whose radius is 80 cells.
pub fn is_on_ring(at: Int, width: F32) -> Bool {
  ((vec2(F32(at % columns), F32(at / columns)) - 127.5).length() - 80).abs() < width / 2
}

// The grays of a ring that's drawn on paper, which shades evenly from left to right.
pub fn sketched_ring(width: F32, left: Int, right: Int) -> List<u8> {
  List.filled_by(cell_count, at => {
    u8(
      if is_on_ring(at, width) {
        30
      } else {
        left + (right - left) * (at % columns) / (columns - 1)
      }
    )
  })
}
