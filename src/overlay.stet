// Laying one picture over another: the top is faded by its opacity, and the bottom shows through
// what it leaves uncovered.

pub simd fn make_row(top: [u8], bottom: [u8], opacity: u8, edit out: [u8]) {
  require top.size == out.size, bottom.size == out.size

  var at: Size = 0
  while at + 32 <= out.size {
    var faded = [u8(0); 32], uncovered = [u8(0); 32]
    for k in 0..32 { faded[k] = scale(top[at + k], opacity) }
    for k in 0..32 { uncovered[k] = 255 - faded[k | 3] }

    // No color is above its alpha, so this never wraps.
    for k in 0..32 {
      out[at + k] = faded[k] +% scale(bottom[at + k], uncovered[k])
    }

    at += 32
  }

  for i in at..out.size {
    out[i] = scale(top[i], opacity) + scale(bottom[i], 255 - scale(top[i | 3], opacity))
  }
}

// Returns value * fraction / 255, to the nearest whole number.
inline fn scale(value: u8, fraction: u8) -> u8 {
  claim result == (Int(value) * fraction + 127) / 255

  product = u16(value) * u16(fraction) + 128
  u8((product + (product >> 8)) >> 8)
}
