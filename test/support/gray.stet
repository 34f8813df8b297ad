// Flat rows, which are quick enough to draw for pictures of full size.

pub const clear = -1

// The level is that of an opaque gray, or `clear`.
pub simd fn fill_gray(edit row: [u8], level: Int) {
  pixel: u32 = if level == clear { 0 } else { 0xff00_0000 | (u32(level) * 0x01_0101) }
  for x in 0..row.size / 4 { row.store_le32(4 * x, pixel) }
}
