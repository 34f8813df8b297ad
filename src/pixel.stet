// A pixel is four bytes: red, green, blue and alpha. The colors are premultiplied by the alpha, so
// none of them is above it. Every filter relies on that, and keeps it true.

import ./block { Block, block_bytes, scale }
import ./exact { alpha_of, is_blank, is_premultiplied, nearest, scaled }

// Converts a row from straight alpha, as PNG files have it. Opaque pixels are the same in both.
pub simd fn premultiply(edit row: [u8]) {
  require row.size % 4 == 0
  claim never panics
  claim every i in 0..row.size { row[i] == premultiplied(old row, i) }
  claim is_premultiplied(row)

  var at: Size = 0
  while at + block_bytes <= row.size {
    invariant at % 4 == 0 and at <= row.size
    invariant every i in 0..row.size {
      row[i] == if i < at { premultiplied(old row, i) } else { (old row)[i] }
    }

    if block.is_clear(row, at) {
      block.store(edit row, at, [0; block_bytes])
    } else {
      block.store(edit row, at, multiply_by_alpha(block.load(row, at)))
    }

    at += block_bytes
  }

  for i in at..row.size {
    invariant every j in 0..row.size {
      row[j] == if j < i { premultiplied(old row, j) } else { (old row)[j] }
    }

    if i & 3 != 3 { row[i] = u8(scale(row[i], row[i | 3])) }
  }
}

inline fn multiply_by_alpha(pixels: Block) -> Block {
  claim every k in 0..block_bytes { result[k] == premultiplied(pixels, k) }

  var even = block.alternate_bytes(pixels, 0), odd = block.alternate_bytes(pixels, 1)
  var alphas = [u16(0); 32]
  for k in 0..32 { alphas[k] = odd[k | 1] }
  prove every k in 0..32 { alphas[k] == pixels[alpha_of(2 * k)] }
  for k in 0..32 { even[k] = scale(even[k], alphas[k]) }
  for k in 0..32 {
    odd[k] = scale(odd[k] | (if k & 1 == 1 { 255 } else { 0 }), alphas[k])
  }

  prove every k in 0..32 { odd[k] == premultiplied(pixels, 2 * k + 1) }
  block.weave_bytes(even, odd)
}

pub spec fn premultiplied(straight: [u8], i: Int) -> Int {
  require straight.size % 4 == 0, 0 <= i < straight.size
  claim 0 <= result <= straight[alpha_of(i)]

  if i % 4 == 3 { straight[i] } else { scaled(straight[i], straight[alpha_of(i)]) }
}

// Converts a premultiplied row back to straight alpha. A clear pixel stays black.
pub simd fn unpremultiply(edit row: [u8]) {
  require row.size % 4 == 0
  claim every i in 0..row.size { row[i] == unpremultiplied(old row, i) }

  var at: Size = 0
  while at + block_bytes <= row.size {
    invariant at % 4 == 0 and at <= row.size
    invariant every i in 0..row.size {
      row[i] == if i < at { unpremultiplied(old row, i) } else { (old row)[i] }
    }

    if not block.is_opaque(row, at) and not block.is_clear(row, at) {
      divide_by_alpha(edit row[at..at + block_bytes])
    }

    at += block_bytes
  }

  divide_by_alpha(edit row[at..])
}

pub spec fn unpremultiplied(row: [u8], i: Int) -> Int {
  require row.size % 4 == 0, 0 <= i < row.size
  claim if row[alpha_of(i)] == 255 { result == row[i] }

  alpha = row[alpha_of(i)]
  if i % 4 == 3 or alpha == 0 { row[i] } else { nearest(row[i] * 255, alpha) }
}

fn divide_by_alpha(edit pixels: [u8]) {
  proved require pixels.size % 4 == 0
  claim every i in 0..pixels.size { pixels[i] == unpremultiplied(old pixels, i) }

  for at in 0..pixels.size by 4 {
    invariant every i in 0..pixels.size {
      pixels[i] == if i < at { unpremultiplied(old pixels, i) } else { (old pixels)[i] }
    }

    alpha = Int(pixels[at + 3])
    if alpha == 0 or alpha == 255 { continue }
    for i in at..at + 3 {
      invariant every j in 0..pixels.size {
        pixels[j] == if j < i { unpremultiplied(old pixels, j) } else { (old pixels)[j] }
      }

      pixels[i] = u8((Int(pixels[i]) * 255 + alpha / 2) / alpha)
    }
  }
}

// Returns the first pixel of a row that has a color above its alpha.
pub fn find_invalid(row: [u8]) -> Size? {
  require row.size % 4 == 0
  claim never panics
  claim (result is none) == is_premultiplied(row)

  if is_valid_row(row) { return none }
  for x in 0..row.size / 4 {
    if not is_valid(row.load_le32(4 * x)) { return x }
  }

  none
}

// This has no early exit, so that it's vectorized.
simd fn is_valid_row(row: [u8]) -> Bool {
  proved require row.size % 4 == 0
  claim if result { is_premultiplied(row) }

  var excess = [u8(0); block_bytes], at: Size = 0
  while at + block_bytes <= row.size {
    invariant at % 4 == 0 and at <= row.size
    invariant if is_blank(excess) {
      every i in 0..at { row[i] <= row[alpha_of(i)] }
    }

    note_excess(block.load(row, at), edit excess)
    at += block_bytes
  }

  note_excess(block.load_padded(row, at), edit excess)
  block.is_zero(excess, 0)
}

// Sets some bits of `excess` if any color is above its alpha.
pub inline fn note_excess(pixels: Block, edit excess: Block) {
  claim if is_blank(excess) { is_blank(old excess) and is_premultiplied(pixels) }

  for k in 0..block_bytes { excess[k] |= pixels[k].saturating_sub(pixels[k | 3]) }
}

inline fn is_valid(pixel: u32) -> Bool {
  max(pixel & 255, max((pixel >> 8) & 255, (pixel >> 16) & 255)) <= pixel >> 24
}
