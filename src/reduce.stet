// Shrinking by a whole factor. Each pixel is the average of a square block, or of the part of that
// block that's inside the picture.

import ./block { Block, Words, block_bytes }
import ./link { Factor }
import ./ring { Band }
import ./sums { WordDivisor, average }

// Up to this factor, a block's rounded total is under 2^15, as a WordDivisor needs.
const max_small_factor = 11

// How many columns' sums are collected at once. It's few enough to stay in the nearest cache.
const batch_size = 2048

// This much of a row takes less time to average than a batch does to set up.
const few_bytes = 32

pub fn make_row(input: Band, height: Size, factor: Factor, y: Size, edit out: [u8]) {
  proved require y * factor < height, input.has_rows(y * factor, (y + 1) * factor, height)

  top = y * factor
  bottom = min(top + factor, height)
  if factor == 1 { return out.copy_from(input.row(y)) }
  if factor == 2 {
    return halve(input.row(top), input.row(bottom - 1), edit out)
  }

  if input.row_bytes <= few_bytes {
    return average_plainly(input, top, bottom, factor, 0, edit out)
  }

  var done = 0
  if factor <= max_small_factor and WordDivisor.of((bottom - top) * factor) is some(divisor) {
    done = input.row_bytes / 4 / factor
    average_small_blocks(input, top, bottom, factor, divisor, edit out[..4 * done])
  }

  // This leaves a narrow block at the right edge, or all of them if they're large.
  if input.row_bytes - 4 * done * factor <= few_bytes {
    average_plainly(input, top, bottom, factor, done, edit out)
  } else {
    average_any_blocks(input, top, bottom, factor, done, edit out)
  }
}

// Averages the blocks from number `first` on, a pixel at a time.
fn average_plainly(
  input: Band,
  top: Size,
  bottom: Size,
  factor: Factor,
  first: Size,
  edit out: [u8],
) {
  proved require top < bottom <= input.sheet().height,
    input.has_rows(top, bottom, input.sheet().height)

  for x in first..out.size / 4 {
    (left, right) = (4 * x * factor, min(4 * (x + 1) * factor, input.row_bytes))
    var totals = [0; 4]
    for input_y in top..bottom {
      pixels = input.row(input_y)[left..right]
      for column in 0..pixels.size / 4 {
        for k in 0..4 { totals[k] += pixels[4 * column + k] }
      }
    }

    for k in 0..4 {
      out[4 * x + k] = average(totals[k], (bottom - top) * (right - left) / 4)
    }
  }
}

// The commonest reduction. A block at an edge repeats its row or its column, which leaves its
// average the same.
simd fn halve(upper: [u8], lower: [u8], edit out: [u8]) {
  require lower.size == upper.size

  var at: Size = 0
  while 2 * at + block_bytes <= upper.size and at + 32 <= out.size {
    var totals = [u16(2); 32]
    add_pairs(edit totals, block.load(upper, 2 * at))
    add_pairs(edit totals, block.load(lower, 2 * at))
    for k in 0..32 { out[at + k] = u8.wrap(totals[k] >> 2) }
    at += 32
  }

  for i in at..out.size {
    left = 2 * i - i % 4
    right = if left + 4 < upper.size { left + 4 } else { left }
    out[i] = average(Int(upper[left]) + upper[right] + lower[left] + lower[right], 4)
  }
}

inline fn add_pairs(edit totals: Words, pixels: Block) {
  (even, odd) = (block.alternate_pixels(pixels, 0), block.alternate_pixels(pixels, 1))
  for k in 0..32 { totals[k] +%= even[k] +% odd[k] }
}

simd fn average_small_blocks(
  input: Band,
  top: Size,
  bottom: Size,
  factor: Factor,
  divisor: WordDivisor,
  edit out: [u8],
) {
  proved require top < bottom <= input.sheet().height,
    input.has_rows(top, bottom, input.sheet().height)

  half = u16((bottom - top) * factor / 2)
  step = (batch_size / factor).round_down(32)
  var columns = [u16(0); batch_size], totals = [u16(0); batch_size / 3]
  for start in 0..out.size by step {
    edit averages = out[start..].first_items(step)
    edit sums = columns[..averages.size * factor]
    first_row = input.row(top)[start * factor..][..sums.size]
    for i in 0..sums.size { sums[i] = u16(first_row[i]) }
    for input_y in top + 1..bottom {
      row = input.row(input_y)[start * factor..][..sums.size]
      for i in 0..sums.size { sums[i] +%= u16(row[i]) }
    }

    edit blocks = totals[..averages.size]
    if factor == 3 {
      add_across(sums, 3, edit blocks)
    } else {
      add_across(sums, factor, edit blocks)
    }

    for i in 0..averages.size { averages[i] = u8.wrap(divisor.divide(blocks[i] +% half)) }
  }
}

inline fn add_across(columns: [u16], factor: Factor, edit totals: [u16]) {
  for x in 0..totals.size / 4 {
    block_columns = columns[4 * x * factor..][..4 * factor]
    var total = [u16(0); 4]
    for column in 0..factor {
      for k in 0..4 { total[k] +%= block_columns[4 * column + k] }
    }

    for k in 0..4 { totals[4 * x + k] = total[k] }
  }
}

// Averages the blocks from number `first` on. One may be wider than a batch, so it carries its
// totals from each batch to the next. A column has at most `max_window_rows` bytes, so its sum
// doesn't wrap.
simd fn average_any_blocks(
  input: Band,
  top: Size,
  bottom: Size,
  factor: Factor,
  first: Size,
  edit out: [u8],
) {
  proved require top < bottom <= input.sheet().height,
    input.has_rows(top, bottom, input.sheet().height)

  var columns = [u32(0); batch_size], totals = [0; 4], x = first, gathered = 0
  for start in 4 * first * factor..input.row_bytes by batch_size {
    edit sums = columns[..min(batch_size, input.row_bytes - start)]
    sums.fill(0)
    for input_y in top..bottom {
      row = input.row(input_y)[start..][..sums.size]
      for i in 0..sums.size { sums[i] +%= u32(row[i]) }
    }

    for column in 0..sums.size / 4 {
      for k in 0..4 { totals[k] +%= Int(sums[4 * column + k]) }
      gathered += 1
      if gathered == factor or start + 4 * column + 4 == input.row_bytes {
        for k in 0..4 {
          out[4 * x + k] = average(totals[k], (bottom - top) * gathered)
        }

        (totals, x, gathered) = ([0; 4], x + 1, 0)
      }
    }
  }
}
