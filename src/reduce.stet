// Shrinking by a whole factor. Each pixel is the average of a square block, or of the part of that
// block that's inside the picture.

import ./link { Factor }
import ./ring { Ring }
import ./sums { Divisor, add_row, average, batch_size }

// There's a sum for each byte of an input row, except that halving needs none.
pub fn sum_count(row_bytes: Size, factor: Factor) -> Size {
  if factor == 2 { 0 } else { row_bytes }
}

pub fn make_row(
  input: Ring,
  height: Size,
  factor: Factor,
  y: Size,
  edit sums: [u32],
  edit out: [u8],
) {
  top = y * factor
  rows = min(factor, height - top)
  if factor == 2 {
    return halve(input.row(top), input.row(top + rows - 1), edit out)
  }

  sums.fill(0)
  for input_y in top..top + rows { add_row(edit sums, input.row(input_y)) }

  var done = 0
  if Divisor.of(rows * factor) is some(divisor) {
    done = sums.size / 4 / factor
    average_whole_blocks(sums, factor, divisor, edit out[..4 * done])
  }

  // This leaves a narrow block at the right edge, or all of them if they have no Divisor.
  for x in done..out.size / 4 {
    block = sums[4 * x * factor..].first_items(4 * factor)
    var totals = [0; 4]
    for i, sum in block { totals[i % 4] += sum }
    for k in 0..4 { out[4 * x + k] = average(totals[k], rows * block.size / 4) }
  }
}

// The commonest reduction. A block at an edge repeats its row or its column, which leaves its
// average the same.
simd fn halve(upper: [u8], lower: [u8], edit out: [u8]) {
  require lower.size == upper.size

  var at: Size = 0
  while 2 * at + 32 <= upper.size and at + 16 <= out.size {
    var columns = [u16(0); 32]
    for k in 0..32 { columns[k] = u16(upper[2 * at + k]) + u16(lower[2 * at + k]) }
    for k in 0..16 {
      out[at + k] = u8.wrap((columns[k + (k & 12)] +% columns[k + (k & 12) + 4] +% 2) >> 2)
    }

    at += 16
  }

  for i in at..out.size {
    left = 2 * i - i % 4
    right = if left + 4 < upper.size { left + 4 } else { left }
    out[i] = average(Int(upper[left]) + upper[right] + lower[left] + lower[right], 4)
  }
}

simd fn average_whole_blocks(sums: [u32], factor: Factor, divisor: Divisor, edit out: [u8]) {
  var totals = [u32(0); batch_size]
  for start in 0..out.size by batch_size {
    count = min(batch_size, out.size - start)
    for x in 0..count / 4 {
      block = sums[(start + 4 * x) * factor..][..4 * factor]
      var total = [u32(0); 4]
      for column in 0..factor {
        for k in 0..4 { total[k] = total[k] +% block[4 * column + k] }
      }

      for k in 0..4 { totals[4 * x + k] = total[k] }
    }

    divisor.average_all(totals[..count], edit out[start..start + count])
  }
}
