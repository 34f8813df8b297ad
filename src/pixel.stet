// A pixel is four bytes: red, green, blue and alpha. The colors are premultiplied by the alpha, so
// none of them is above it. Every filter relies on that, and keeps it true.

import ./block { Block, block_bytes, scale }

// Converts a row from straight alpha, as PNG files have it. Opaque pixels are the same in both.
pub simd fn premultiply(edit row: [u8]) {
  require row.size % 4 == 0

  var at: Size = 0
  while at + block_bytes <= row.size {
    if block.is_clear(row, at) {
      block.store(edit row, at, [0; block_bytes])
    } else {
      pixels = block.load(row, at)
      var even = block.alternate_bytes(pixels, 0), odd = block.alternate_bytes(pixels, 1)
      var alphas = [u16(0); 32]
      for k in 0..32 { alphas[k] = odd[k | 1] }
      for k in 0..32 { even[k] = scale(even[k], alphas[k]) }
      for k in 0..32 {
        odd[k] = scale(odd[k] | (if k & 1 == 1 { 255 } else { 0 }), alphas[k])
      }

      block.store(edit row, at, block.weave_bytes(even, odd))
    }

    at += block_bytes
  }

  for i in at..row.size {
    if i & 3 != 3 { row[i] = u8(scale(row[i], row[i | 3])) }
  }
}

// Converts a premultiplied row back to straight alpha. A clear pixel stays black.
pub simd fn unpremultiply(edit row: [u8]) {
  require row.size % 4 == 0

  var at: Size = 0
  while at + block_bytes <= row.size {
    if not block.is_opaque(row, at) and not block.is_clear(row, at) {
      divide_by_alpha(edit row[at..at + block_bytes])
    }

    at += block_bytes
  }

  divide_by_alpha(edit row[at..])
}

fn divide_by_alpha(edit pixels: [u8]) {
  for at in 0..pixels.size by 4 {
    alpha = Int(pixels[at + 3])
    if alpha == 0 or alpha == 255 { continue }
    for i in at..at + 3 { pixels[i] = u8((Int(pixels[i]) * 255 + alpha / 2) / alpha) }
  }
}

// Returns the first pixel of a row that has a color above its alpha.
pub fn find_invalid(row: [u8]) -> Size? {
  if is_valid_row(row) { return none }
  for x in 0..row.size / 4 {
    if not is_valid(row.load_le32(4 * x)) { return x }
  }

  none
}

// This has no early exit, so that it's vectorized.
simd fn is_valid_row(row: [u8]) -> Bool {
  var excess = [u8(0); block_bytes], at: Size = 0
  while at + block_bytes <= row.size {
    note_excess(block.load(row, at), edit excess)
    at += block_bytes
  }

  note_excess(block.load_padded(row, at), edit excess)
  block.is_zero(excess, 0)
}

// Sets some bits of `excess` if any color is above its alpha.
pub inline fn note_excess(pixels: Block, edit excess: Block) {
  for k in 0..block_bytes { excess[k] |= pixels[k].saturating_sub(pixels[k | 3]) }
}

inline fn is_valid(pixel: u32) -> Bool {
  max(pixel & 255, max((pixel >> 8) & 255, (pixel >> 16) & 255)) <= pixel >> 24
}
