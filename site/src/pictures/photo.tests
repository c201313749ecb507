import crc
import json
import ../helpers/samples { sketched_ring }

fn photo(pixel_at: fn(Int) -> [u8; 4]) -> List<u8> {
  var rgba = List<u8>()
  for at in 0..cell_count { rgba.extend(pixel_at(at % columns)) }
  rgba
}

test "a dull photograph is stretched from dark to light, and its edge gets weight" {
  drawing =
    drawing_of(photo(column => if column < 100 { [70, 70, 70, 255] } else { [150, 150, 150, 255] }))
  row = drawing[10 * columns..11 * columns]
  expect row[20] == Cell { wanted: 60 }
  expect row[200] == Cell { wanted: 906 }
  expect row[100].weight == 40
}

test "a pale photograph is stretched only from half of its lightest tone" {
  drawing =
    drawing_of(photo(column => if column < 100 { [90, 90, 90, 255] } else { [150, 150, 150, 255] }))
  row = drawing[10 * columns..11 * columns]
  expect row[20] == Cell { wanted: 148 }
  expect row[200] == Cell { wanted: 906 }
  expect row[100].weight == 40
}

test "a photograph of nothing is light all over" {
  expect drawing_of(photo(_ => [0, 0, 0, 0])).all(cell => cell == Cell { wanted: 906 })
}

fn drawing_of_grays(grays: [u8]) -> List<Cell> {
  drawing_of(grays.flat_map(gray => [gray, gray, gray, 255]))
}

fn checksum(drawing: [Cell]) -> u32 {
  crc.crc32(0, json.encode(drawing.map(cell => (cell.wanted, cell.weight))))
}

// These are from before there was a limit on the stretch.
test "a sketch that has plenty of ink, or is on even paper, is stretched as it always was" {
  expect checksum(drawing_of_grays(sketched_ring(8, 240, 208))) == 3973740101
  expect checksum(drawing_of_grays(sketched_ring(2, 224, 224))) == 3744647760
}

// The light that a broad patch should want, in a photo whose tones run from `dark` to `light`.
fn light_for(gray: F64, dark: F64, light: F64) -> F64 {
  black = if dark > light / 2.0 { light / 2.0 } else { dark }
  tone = if light - dark < 25.5 { gray / 255.0 } else { (gray - black) / (light - black) }
  60.0 + 940.0 * 0.9 * tone.pow(1.4)
}

test "what becomes black is at most half as light as what becomes white" (grays: [u8; 3]) {
  set_time_limit(2m)
  drawing = drawing_of_grays(List.filled_by(cell_count, at => grays[at % columns / 86]))
  ranked = grays.sorted().map(gray => F64(gray))
  for band, gray in grays {
    wanted = drawing[band * 86 + 43].wanted
    expect (F64(wanted) - light_for(F64(gray), ranked[0], ranked[2])).abs() < 1.1

    // Whatever the rule, a tone that's nearly as light as bright paper is never taken for ink.
    if ranked[2] > 200.0 and F64(gray) > ranked[2] * 0.8 { expect wanted > 400 }
  }
}
