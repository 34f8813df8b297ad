test "a color above its alpha is found in any channel and any place" {
  var row = List.filled(4 * 19, u8(100))
  expect find_invalid(row) is none
  x = each(0..19)
  row[4 * x + each(0..3)] = 101
  expect find_invalid(row) == x
}

test "straight alpha converts to premultiplied and back" {
  var row = [u8(255), 100, 0, 128, 9, 8, 7, 255, 9, 8, 7, 0]
  premultiply(edit row)
  expect row == [128, 50, 0, 128, 9, 8, 7, 255, 0, 0, 0, 0]
  unpremultiply(edit row)
  expect row == [255, 100, 0, 128, 9, 8, 7, 255, 0, 0, 0, 0]
}

test "every premultiplied pixel survives a trip through straight alpha" {
  for alpha in 0..=255 {
    original = List.filled_by(4 * (alpha + 1), i => u8(if i % 4 == 3 { alpha } else { i / 4 }))
    var row = copy original
    unpremultiply(edit row)
    premultiply(edit row)
    expect row == original
  }
}

// The two conversions, a byte at a time.
fn plain_premultiply(row: [u8]) -> List<u8> {
  List.filled_by(row.size, i => {
    if i % 4 == 3 { row[i] } else { u8((Int(row[i]) * row[i | 3] + 127) / 255) }
  })
}

fn plain_unpremultiply(row: [u8]) -> List<u8> {
  List.filled_by(row.size, i => {
    alpha = Int(row[i | 3])
    if i % 4 == 3 or alpha == 0 { row[i] } else { u8((Int(row[i]) * 255 + alpha / 2) / alpha) }
  })
}

fn expect_plain_conversions(straight: [u8]) {
  var row = copy straight
  premultiply(edit row)
  expect row == plain_premultiply(straight)

  expected = plain_unpremultiply(row)
  unpremultiply(edit row)
  expect row == expected
}

test "every color converts at every alpha as it does a byte at a time" {
  for alpha in 0..=255 {
    expect_plain_conversions(List.filled_by(4 * 259, i => {
      u8.wrap(if i % 4 == 3 { alpha } else { i / 4 + 85 * (i % 4) })
    }))
  }
}

test "one soft pixel is converted wherever it is in a clear or an opaque row" (color: [u8; 4]) {
  for alpha in [u8(0), 255] {
    for x in 0..35 {
      var row = [u8(200), 100, 50, alpha].repeat(35)
      row[4 * x..4 * x + 4].copy_from(color)
      expect_plain_conversions(row)
    }
  }
}
