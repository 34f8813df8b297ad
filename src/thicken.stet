// Line thickening: each pixel takes the most ink, and the most alpha, in the square around it.
//
// A channel's ink is its alpha minus its color, which is how much it would darken white paper. So
// dark lines spread over an opaque picture, and lines of any color spread over a clear one.

import ./link { Radius }
import ./ring { Ring }

// There are two rows, with margins of no ink for the window to hang over.
pub fn scratch_size(row_bytes: Size, radius: Radius) -> Int { 2 * (row_bytes + 2 * 4 * radius) }

pub fn make_row(
  input: Ring,
  height: Size,
  radius: Radius,
  y: Size,
  edit scratch: [u8],
  edit out: [u8],
) {
  require scratch.size == scratch_size(out.size, radius)

  half = scratch.size / 2
  scratch[..half].fill(0)
  for input_y in max(y - radius, 0)..min(y + radius + 1, height) {
    keep_most_ink(edit scratch[4 * radius..4 * radius + out.size], input.row(input_y))
  }

  spread(edit scratch[..half], edit scratch[half..], 2 * radius + 1, edit out)
}

// Widens each pixel of `ink` to the most of the `side` pixels that start there. A pass can double
// that span, so a wide window takes few of them.
fn spread(edit ink: [u8], edit spare: [u8], side: Int, edit out: [u8]) {
  var span = 1, size = ink.size, is_in_spare = false
  while span < side {
    step = min(span, side - span)
    size -= 4 * step
    if is_in_spare {
      larger(spare[..size], spare[4 * step..4 * step + size], edit ink[..size])
    } else {
      larger(ink[..size], ink[4 * step..4 * step + size], edit spare[..size])
    }

    span += step
    is_in_spare = not is_in_spare
  }

  to_colors(if is_in_spare { spare[..size] } else { ink[..size] }, edit out)
}

simd fn keep_most_ink(edit ink: [u8], row: [u8]) {
  require ink.size == row.size

  var at: Size = 0
  while at + 32 <= row.size {
    var pixels = [u8(0); 32], inks = [u8(0); 32]
    for k in 0..32 { pixels[k] = row[at + k] }
    for k in 0..32 {
      inks[k] = pixels[k | 3] -% (if k & 3 == 3 { 0 } else { pixels[k] })
    }

    for k in 0..32 { ink[at + k] = max(ink[at + k], inks[k]) }
    at += 32
  }

  for i in at..row.size {
    ink[i] = max(ink[i], if i & 3 == 3 { row[i] } else { row[i | 3] - row[i] })
  }
}

simd fn larger(left: [u8], right: [u8], edit out: [u8]) {
  require left.size == out.size, right.size == out.size

  for i in 0..out.size { out[i] = max(left[i], right[i]) }
}

simd fn to_colors(ink: [u8], edit out: [u8]) {
  require ink.size == out.size

  // No ink is above its alpha, so one subtraction does all three channels without borrowing.
  for x in 0..out.size / 4 {
    pixel = ink.load_le32(4 * x)
    out.store_le32(4 * x, (pixel >> 24) *% 0x0101_0101 -% (pixel & 0xff_ffff))
  }
}
