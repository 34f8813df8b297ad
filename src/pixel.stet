// A pixel is four bytes: red, green, blue and alpha. The colors are premultiplied by the alpha, so
// none of them is above it. Every filter relies on that, and keeps it true.

// Converts a row from straight alpha, as PNG files have it. Opaque pixels are the same in both.
pub fn premultiply(edit row: [u8]) {
  require row.size % 4 == 0

  for at in 0..row.size by 4 {
    alpha = Int(row[at + 3])
    for i in at..at + 3 { row[i] = u8((Int(row[i]) * alpha + 127) / 255) }
  }
}

// Converts a premultiplied row back to straight alpha. A clear pixel stays black.
pub fn unpremultiply(edit row: [u8]) {
  require row.size % 4 == 0

  for at in 0..row.size by 4 {
    alpha = Int(row[at + 3])
    if alpha == 0 or alpha == 255 { continue }
    for i in at..at + 3 { row[i] = u8((Int(row[i]) * 255 + alpha / 2) / alpha) }
  }
}

// Returns the first pixel of a row that has a color above its alpha.
pub fn find_invalid(row: [u8]) -> Size? {
  if is_valid_row(row) { return none }
  for x in 0..row.size / 4 {
    if not is_valid(row.load_le32(4 * x)) { return x }
  }

  none
}

// This has no early exit, so that it's vectorized.
simd fn is_valid_row(row: [u8]) -> Bool {
  var any_invalid: u32 = 0
  for x in 0..row.size / 4 { any_invalid |= u32(not is_valid(row.load_le32(4 * x))) }
  any_invalid == 0
}

inline fn is_valid(pixel: u32) -> Bool {
  max(pixel & 255, max((pixel >> 8) & 255, (pixel >> 16) & 255)) <= pixel >> 24
}
