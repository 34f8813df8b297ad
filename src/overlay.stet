// Laying one picture over another: the top is faded by its opacity, and the bottom shows through
// what it leaves uncovered.

import ./block { Block, block_bytes, scale }

pub simd fn make_row(top: [u8], bottom: [u8], opacity: u8, edit out: [u8]) {
  require top.size == out.size, bottom.size == out.size

  if opacity == 255 {
    lay_over(top, bottom, value => value, edit out)
  } else {
    lay_over(top, bottom, value => scale(value, opacity), edit out)
  }
}

inline fn lay_over(top: [u8], bottom: [u8], fade: fn(u16) -> u16, edit out: [u8]) {
  require top.size == out.size, bottom.size == out.size

  var at: Size = 0
  while at + block_bytes <= out.size {
    // No color is above its alpha, so a clear top adds nothing.
    if block.is_clear(top, at) {
      block.store(edit out, at, block.load(bottom, at))
    } else {
      block.store(edit out, at, blend(block.load(top, at), block.load(bottom, at), fade))
    }

    at += block_bytes
  }

  for i in at..out.size {
    out[i] = u8(fade(top[i]) + scale(bottom[i], 255 - fade(top[i | 3])))
  }
}

inline fn blend(top: Block, bottom: Block, fade: fn(u16) -> u16) -> Block {
  var even = block.alternate_bytes(top, 0), odd = block.alternate_bytes(top, 1)
  for k in 0..32 { even[k] = fade(even[k]) }
  for k in 0..32 { odd[k] = fade(odd[k]) }

  var uncovered = [u16(0); 32]
  for k in 0..32 { uncovered[k] = odd[k | 1] ^ 255 }

  // No color is above its alpha, so these stay within a byte.
  (even_below, odd_below) = (block.alternate_bytes(bottom, 0), block.alternate_bytes(bottom, 1))
  for k in 0..32 { even[k] +%= scale(even_below[k], uncovered[k]) }
  for k in 0..32 { odd[k] +%= scale(odd_below[k], uncovered[k]) }
  block.weave_bytes(even, odd)
}
