// A box blur, whose time for each pixel doesn't depend on its radius.

import ./link { Radius }
import ./ring { Band }
import ./sums { Divisor, add_row, average, batch_size, subtract_row }

// A blur keeps the sum of each column of its window from one row to the next. They have a margin
// of radius + 1 columns on the left and radius on the right, where the edge's sums are repeated.
pub fn sum_count(row_bytes: Size, radius: Radius) -> Int { row_bytes + 4 * (2 * radius + 1) }

// Rows have to be made in order, with the same sums, which start as zeros.
pub fn make_row(
  input: Band,
  height: Size,
  radius: Radius,
  y: Size,
  edit sums: [u32],
  edit out: [u8],
) {
  require sums.size == sum_count(out.size, radius)
  proved require y < height,
    input.has_rows(y - radius, y + radius + 1, height),
    input.row_bytes == out.size

  (left, right) = (4 * (radius + 1), sums.size - 4 * radius)
  if y == 0 {
    for above in -radius..radius {
      add_row(edit sums[left..right], input.row(above.clamp(0, height - 1)))
    }
  }

  add_row(edit sums[left..right], input.row(min(y + radius, height - 1)))
  for i in 0..left { sums[i] = sums[left + i % 4] }
  for i in right..sums.size { sums[i] = sums[i - 4] }

  side = 2 * radius + 1
  if Divisor.of(side * side) is some(divisor) {
    slide_fast(sums, divisor, edit out)
  } else {
    slide_wide(sums, side, edit out)
  }

  // Taking the top row out now, and not on the next turn, saves a row in the input's ring.
  subtract_row(edit sums[left..right], input.row(max(y - radius, 0)))
}

// Slides the window along the columns, starting one to the left of the first pixel.
simd fn slide_fast(sums: [u32], divisor: Divisor, edit out: [u8]) {
  require sums.size > out.size

  span = sums.size - out.size
  var window = [u32(0); 4], totals = [u32(0); batch_size]
  for x in 0..span / 4 {
    for k in 0..4 { window[k] = window[k] +% sums[4 * x + k] }
  }

  for start in 0..out.size by batch_size {
    count = min(batch_size, out.size - start)
    (leaving, entering) = (sums[start..start + count], sums[start + span..start + span + count])
    for x in 0..count / 4 {
      for k in 0..4 {
        window[k] = window[k] +% (entering[4 * x + k] -% leaving[4 * x + k])
      }

      for k in 0..4 { totals[4 * x + k] = window[k] }
    }

    divisor.average_all(totals[..count], edit out[start..start + count])
  }
}

// The same, for the windows that have no Divisor.
fn slide_wide(sums: [u32], side: Int, edit out: [u8]) {
  var window = [0; 4]
  for i in 0..4 * side { window[i % 4] += sums[i] }
  for i in 0..out.size {
    window[i % 4] += Int(sums[i + 4 * side]) - sums[i]
    out[i] = average(window[i % 4], side * side)
  }
}
