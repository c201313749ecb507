import ./frame { Frame }
import ./helpers/samples { traced_cat }
import ./rules/board { Peg }
import ./rules/loom { Loom }

// Its red, green and blue at a spot on the board. A BMP file has its bottom row first.
fn color_at(file: [u8], x: Int, y: Int) -> (Int, Int, Int) {
  (start, width) = (Int(file.le32(10) else 0), Int(file.le32(18) else 0))
  entry = 54 + Int(file[start + (511 - y) / 4 * width + x / 4]) * 4
  (file[entry + 2], file[entry + 1], file[entry])
}

test "the picture has the chords in their dye, on linen in the frame's shape, and not the drawing" {
  cat = traced_cat(:large).with_frame(:circle, Frame(:circle))
  pegs = [Peg { x: 100, y: 121 }, Peg { x: 300, y: 121 }]
  loom = Loom.rewound(pegs, [0, 1], cat.loom.cloth.cells, 320, 999)
  file = bitmap_of(Piece { ..cat, loom })
  expect file.le32(2) == u32(file.size)
  (red, green, _) = color_at(file, 200, 121)
  expect green < 215 and red > green + 12
  for (x, y) in [(200, 390), (350, 121), (121, 200), (256, 256)] {
    expect color_at(file, x, y) == (249, 242, 226)
  }

  expect color_at(file, 10, 10) == (33, 51, 58)
}
