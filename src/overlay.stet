// Laying one picture over another: the top is faded by its opacity, and the bottom shows through
// what it leaves uncovered.

import ./block { Block, block_bytes, scale }
import ./exact { alpha_of, is_premultiplied, overlaid, scaled, stays_under_alpha }

internal simd fn make_row(top: [u8], bottom: [u8], opacity: u8, edit out: [u8]) {
  require top.size == out.size, bottom.size == out.size
  proved require is_premultiplied(top)
  claim never panics
  claim is_overlay(out, top, bottom, opacity)

  // The first call is compiled without any fading.
  if opacity == 255 {
    lay_over(top, bottom, 255, edit out)
  } else {
    lay_over(top, bottom, opacity, edit out)
  }
}

// The same, for a top that covers only the bottom's bytes from `at` on, or none of them.
internal fn place(top: [u8], at: Size, bottom: [u8], opacity: u8, edit out: [u8]) {
  require at + top.size <= out.size, bottom.size == out.size
  proved require is_premultiplied(top)
  claim never panics
  claim every i in 0..out.size {
    out[i]
      == if at <= i < at + top.size {
        overlaid(top[i - at], top[alpha_of(i - at)], bottom[i], opacity)
      } else {
        bottom[i]
      }
  }

  end = at + top.size
  out[..at].copy_from(bottom[..at])
  make_row(top, bottom[at..end], opacity, edit out[at..end])
  out[end..].copy_from(bottom[end..])
}

pub spec fn is_overlay(out: [u8], top: [u8], bottom: [u8], opacity: Int) -> Bool {
  out.size % 4 == 0
    and top.size == out.size
    and bottom.size == out.size
    and every i in 0..out.size {
      out[i] == overlaid(top[i], top[alpha_of(i)], bottom[i], opacity)
    }
}

inline fn lay_over(top: [u8], bottom: [u8], opacity: u8, edit out: [u8]) {
  require top.size == out.size, bottom.size == out.size
  proved require is_premultiplied(top)
  claim never panics
  claim is_overlay(out, top, bottom, opacity)

  var at: Size = 0
  while at + block_bytes <= out.size {
    invariant at % 4 == 0 and at <= out.size
    invariant every i in 0..at {
      out[i] == overlaid(top[i], top[alpha_of(i)], bottom[i], opacity)
    }

    // No color is above its alpha, so a clear top adds nothing.
    if block.is_clear(top, at) {
      block.store(edit out, at, block.load(bottom, at))
    } else {
      block.store(edit out, at, blend(block.load(top, at), block.load(bottom, at), opacity))
    }

    at += block_bytes
  }

  for i in at..out.size {
    invariant every j in 0..i {
      out[j] == overlaid(top[j], top[alpha_of(j)], bottom[j], opacity)
    }

    prove i | 3 == alpha_of(i)
    out[i] = u8(fade(top[i], opacity) + scale(bottom[i], 255 - fade(top[i | 3], opacity)))
  }
}

inline fn blend(top: Block, bottom: Block, opacity: u8) -> Block {
  proved require is_premultiplied(top)
  claim is_overlay(result, top, bottom, opacity)

  var even = block.alternate_bytes(top, 0), odd = block.alternate_bytes(top, 1)
  for k in 0..32 { even[k] = fade(even[k], opacity) }
  for k in 0..32 { odd[k] = fade(odd[k], opacity) }

  var uncovered = [u16(0); 32]
  for k in 0..32 { uncovered[k] = odd[k | 1] ^ 255 }
  prove every k in 0..32 { uncovered[k] == 255 - scaled(top[alpha_of(2 * k)], opacity) }

  // No color is above its alpha, so these stay within a byte.
  prove every i in 0..block_bytes {
    0 <= overlaid(top[i], top[alpha_of(i)], bottom[i], opacity) <= 255
  } by {
    stays_under_alpha(top[i], top[alpha_of(i)], bottom[i], 255, opacity)
  }

  (even_below, odd_below) = (block.alternate_bytes(bottom, 0), block.alternate_bytes(bottom, 1))
  for k in 0..32 { even[k] +%= scale(even_below[k], uncovered[k]) }
  for k in 0..32 { odd[k] +%= scale(odd_below[k], uncovered[k]) }
  prove every k in 0..32 {
    even[k] == overlaid(top[2 * k], top[alpha_of(2 * k)], bottom[2 * k], opacity)
  }

  prove every k in 0..32 {
    odd[k] == overlaid(top[2 * k + 1], top[alpha_of(2 * k)], bottom[2 * k + 1], opacity)
  }

  block.weave_bytes(even, odd)
}

inline fn fade(value: u16, opacity: u8) -> u16 {
  proved require value <= 255
  claim result == scaled(value, opacity)

  if opacity == 255 { value } else { scale(value, opacity) }
}
