test "a color above its alpha is found in any channel and any place" {
  var row = List.filled(4 * 19, u8(100))
  expect find_invalid(row) is none
  x = each(0..19)
  row[4 * x + each(0..3)] = 101
  expect find_invalid(row) == x
}

test "straight alpha converts to premultiplied and back" {
  var row = [u8(255), 100, 0, 128, 9, 8, 7, 255, 9, 8, 7, 0]
  premultiply(edit row)
  expect row == [128, 50, 0, 128, 9, 8, 7, 255, 0, 0, 0, 0]
  unpremultiply(edit row)
  expect row == [255, 100, 0, 128, 9, 8, 7, 255, 0, 0, 0, 0]
}

test "every premultiplied pixel survives a trip through straight alpha" {
  for alpha in 0..=255 {
    original = List.filled_by(4 * (alpha + 1), i => u8(if i % 4 == 3 { alpha } else { i / 4 }))
    var row = copy original
    unpremultiply(edit row)
    premultiply(edit row)
    expect row == original
  }
}
