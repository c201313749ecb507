fn photo(pixel_at: fn(Int) -> [u8; 4]) -> List<u8> {
  var rgba = List<u8>()
  for at in 0..cell_count { rgba.extend(pixel_at(at % columns)) }
  rgba
}

test "a dull photograph is stretched from dark to light, and its edge gets weight" {
  drawing =
    drawing_of(photo(column => if column < 100 { [90, 90, 90, 255] } else { [150, 150, 150, 255] }))
  row = drawing[10 * columns..11 * columns]
  expect row[20] == Cell { wanted: 60 }
  expect row[200] == Cell { wanted: 906 }
  expect row[100].weight == 40
}

test "a photograph of nothing is light all over" {
  expect drawing_of(photo(_ => [0, 0, 0, 0])).all(cell => cell == Cell { wanted: 906 })
}
