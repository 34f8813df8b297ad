// Shrinking by a whole factor. Each pixel is the average of a square block, or of the part of that
// block that's inside the picture.

import ./block { Block, Words, block_bytes }
import ./exact { Rows, adds_row, column_ends, nearest, rounds_by_half, total_ends, total_is_small }
import ./graph { is_reduced }
import ./link { Factor, max_window_rows }
import ./ring { Band }
import ./sums { WordDivisor, average }

// Up to this factor, a block's rounded total is under 2^15, as a WordDivisor needs.
const max_small_factor = 11

// How many columns' sums are collected at once. It's few enough to stay in the nearest cache.
const chunk_size = 2048

// This much of a row takes less time to average than a chunk does to set up.
const few_bytes = 32

internal fn make_row(input: Band, height: Size, factor: Factor, y: Size, edit out: [u8]) {
  proved require y * factor < height, input.has_rows(y * factor, (y + 1) * factor, height)
  proved require out.size % 4 == 0, is_reduced(input.row_bytes / 4, factor, out.size / 4)
  claim never panics
  claim every i in 0..out.size { out[i] == input.grid().reduced(factor, i / 4, y, i % 4) }

  top = y * factor
  bottom = min(top + factor, height)
  spec rows = input.grid().rows(top, bottom)
  if factor == 1 {
    prove every i in 0..out.size {
      block_average(rows, 1, i) == input.grid().at(i / 4, y, i % 4)
    } by {
      total_ends(rows, i / 4, i / 4 + 1, i % 4)
      column_ends(rows, i / 4, i % 4)
    }

    return out.copy_from(input.row(y))
  }

  if factor == 2 {
    return halve(input.row(top), input.row(bottom - 1), proof_only(rows), edit out)
  }

  if input.row_bytes <= few_bytes {
    return average_plainly(input, top, bottom, factor, 0, edit out)
  }

  var done = 0
  if factor <= max_small_factor and WordDivisor.of((bottom - top) * factor) is some(divisor) {
    done = input.row_bytes / 4 / factor
    average_small_blocks(input, top, bottom, factor, divisor, edit out[..4 * done])
  }

  prove every i in 0..4 * done { out[i] == block_average(rows, factor, i) }

  // This leaves a narrow block at the right edge, or all of them if they're large.
  if input.row_bytes - 4 * done * factor <= few_bytes {
    average_plainly(input, top, bottom, factor, done, edit out)
  } else {
    average_any_blocks(input, top, bottom, factor, done, edit out)
  }
}

// Byte i of the reduced row.
spec fn block_average(rows: Rows, factor: Int, i: Int) -> Int {
  rows.average(i / 4 * factor, min((i / 4 + 1) * factor, rows.grid.width), i % 4)
}

spec fn can_read(input: Band, top: Int, bottom: Int, factor: Int) -> Bool {
  top < bottom <= min(top + factor, input.grid().height)
    and input.has_rows(top, bottom, input.grid().height)
}

// Averages the blocks from number `first` on, a pixel at a time.
fn average_plainly(
  input: Band,
  top: Size,
  bottom: Size,
  factor: Factor,
  first: Size,
  edit out: [u8],
) {
  spec rows = input.grid().rows(top, bottom)
  proved require can_read(input, top, bottom, factor), first <= out.size / 4
  proved require out.size % 4 == 0, is_reduced(input.row_bytes / 4, factor, out.size / 4)
  claim never panics
  claim every i in 0..out.size {
    out[i] == if i < 4 * first { (old out)[i] } else { block_average(rows, factor, i) }
  }

  for x in first..out.size / 4 {
    (left, right) = (x * factor, min((x + 1) * factor, input.row_bytes / 4))
    totals = add_block(input, top, bottom, left, right)
    for k in 0..4 {
      out[4 * x + k] = average(totals[k], (bottom - top) * (right - left))
    }
  }
}

proof fn area_is_small(height: Int, width: Int) {
  require 0 < height <= max_window_rows, 0 < width <= max_window_rows
  claim 0 < height * width <= 1 << 48
}

inline fn add_block(input: Band, top: Size, bottom: Size, left: Size, right: Size) -> [Int; 4] {
  proved require can_read(input, top, bottom, max_window_rows),
    left < right <= min(left + max_window_rows, input.row_bytes / 4)
  claim never panics
  claim every k in 0..4 {
    result[k] == input.grid().rows(top, bottom).total(left, right, k)
  }

  spec grid = input.grid()
  var totals = [0; 4]
  for input_y in top..bottom {
    pixels = input.row(input_y)[4 * left..4 * right]
    spec above = grid.rows(top, input_y)
    spec with_row = grid.rows(top, input_y + 1)
    for column in 0..pixels.size / 4 {
      invariant every k in 0..4 {
        totals[k] == with_row.total(left, left + column, k) + above.total(left + column, right, k)
      }

      prove every k in 0..4 {
        totals[k] + pixels[4 * column + k]
          == with_row.total(left, left + column + 1, k) + above.total(left + column + 1, right, k)
      } by {
        total_ends(with_row, left, left + column + 1, k)
        total_ends(above, left + column, right, k)
        column_ends(with_row, left + column, k)
      }

      prove every k in 0..4 { 0 <= totals[k] <= 1 << 58 } by {
        total_is_small(with_row, left, left + column, k)
      }

      for k in 0..4 { totals[k] += pixels[4 * column + k] }
    }
  }

  totals
}

// The commonest reduction. A block at an edge repeats its row or its column, which leaves its
// average the same.
simd fn halve(upper: [u8], lower: [u8], rows: ProofOnly<Rows>, edit out: [u8]) {
  require lower.size == upper.size
  proved require rows.grid.has_row(rows.top, upper), rows.grid.has_row(rows.bottom - 1, lower)
  proved require 1 <= rows.bottom - rows.top <= 2,
    out.size % 4 == 0,
    is_reduced(upper.size / 4, 2, out.size / 4)
  claim never panics
  claim every i in 0..out.size { out[i] == block_average(rows, 2, i) }

  var at: Size = 0
  while 2 * at + block_bytes <= upper.size and at + 32 <= out.size {
    invariant at % 4 == 0
      and at <= out.size
      and every i in 0..at { out[i] == halved(upper, lower, i) }

    var totals = [u16(2); 32]
    add_pairs(edit totals, block.load(upper, 2 * at))
    add_pairs(edit totals, block.load(lower, 2 * at))
    for k in 0..32 { out[at + k] = u8.wrap(totals[k] >> 2) }
    at += 32
  }

  for i in at..out.size {
    invariant every done in 0..i { out[done] == halved(upper, lower, done) }

    left = 2 * i - i % 4
    right = if left + 4 < upper.size { left + 4 } else { left }
    out[i] = average(Int(upper[left]) + upper[right] + lower[left] + lower[right], 4)
  }

  prove every i in 0..out.size { halved(upper, lower, i) == block_average(rows, 2, i) } by {
    x = 2 * (i / 4)
    total_ends(rows, x, x + 2, i % 4)
    total_ends(rows, x, x + 1, i % 4)
    column_ends(rows, x, i % 4)
    column_ends(rows, x + 1, i % 4)
    column_ends(rows.grid.rows(rows.top, rows.top + 1), x, i % 4)
    column_ends(rows.grid.rows(rows.top, rows.top + 1), x + 1, i % 4)
    cases rows.bottom - rows.top == 1, x + 1 == rows.grid.width
  }
}

spec fn halved(upper: [u8], lower: [u8], i: Int) -> Int {
  require i >= 0, 2 * i - i % 4 < upper.size, lower.size == upper.size
  claim 0 <= result <= 255

  left = 2 * i - i % 4
  right = if left + 4 < upper.size { left + 4 } else { left }
  (Int(upper[left]) + upper[right] + lower[left] + lower[right] + 2) / 4
}

inline fn add_pairs(edit totals: Words, pixels: Block) {
  proved require every total in totals { total < 1000 }
  claim every k in 0..32 {
    totals[k] == Int((old totals)[k]) + pixels[2 * k - k % 4] + pixels[2 * k - k % 4 + 4]
  }

  (even, odd) = (block.alternate_pixels(pixels, 0), block.alternate_pixels(pixels, 1))
  for k in 0..32 { totals[k] +%= even[k] +% odd[k] }
}

simd fn average_small_blocks(
  input: Band,
  top: Size,
  bottom: Size,
  factor: Factor,
  divisor: WordDivisor,
  edit out: [u8],
) {
  spec rows = input.grid().rows(top, bottom)
  proved require can_read(input, top, bottom, factor), 3 <= factor <= max_small_factor
  proved require divisor.divisor == (bottom - top) * factor
  proved require out.size % 4 == 0, out.size * factor <= input.row_bytes
  claim never panics
  claim every i in 0..out.size { out[i] == block_average(rows, factor, i) }

  half = u16((bottom - top) * factor / 2)
  step = (chunk_size / factor).round_down(32)
  var columns = [u16(0); chunk_size], totals = [u16(0); chunk_size / 3]
  for start in 0..out.size by step {
    invariant start % 4 == 0
    invariant every i in 0..min(start, out.size) { out[i] == block_average(rows, factor, i) }

    edit averages = out[start..].first_items(step)

    edit sums = columns[..averages.size * factor]
    spec left = start / 4 * factor
    add_columns(input, top, bottom, start * factor, edit sums)
    edit blocks = totals[..averages.size]
    if factor == 3 {
      add_across(sums, 3, proof_only(rows), proof_only(left), edit blocks)
    } else {
      add_across(sums, factor, proof_only(rows), proof_only(left), edit blocks)
    }

    prove every i in 0..blocks.size {
      Int(blocks[i]) + half < 1 << 15
        and (Int(blocks[i]) + half) / divisor.divisor == block_average(rows, factor, start + i)
        and block_average(rows, factor, start + i) <= 255
    } by {
      small_block_fits(rows, factor, start, i)
    }

    for i in 0..averages.size { averages[i] = u8.wrap(divisor.divide(blocks[i] +% half)) }
  }
}

proof fn small_block_fits(rows: Rows, factor: Int, start: Int, i: Int) {
  spec area = (rows.bottom - rows.top) * factor
  spec left = start / 4 * factor + i / 4 * factor
  spec total = rows.total(left, left + factor, i % 4)

  require 0 < area <= 121, factor > 0, start >= 0, start % 4 == 0, i >= 0
  require ((start + i) / 4 + 1) * factor <= rows.grid.width

  claim total + area / 2 < 1 << 15
  claim (total + area / 2) / area == block_average(rows, factor, start + i)
  claim block_average(rows, factor, start + i) <= 255

  rounds_by_half(total, area)
}

// Adds up the columns from byte `start` on.
inline fn add_columns(input: Band, top: Size, bottom: Size, start: Size, edit sums: [u16]) {
  proved require can_read(input, top, bottom, max_small_factor),
    start % 4 == 0,
    start + sums.size <= input.row_bytes
  claim never panics
  claim input.grid().rows(top, bottom).has_columns(sums, start / 4)

  spec grid = input.grid()
  first_row = input.row(top)[start..][..sums.size]
  for i in 0..sums.size { sums[i] = u16(first_row[i]) }
  for input_y in top + 1..bottom {
    invariant grid.rows(top, input_y).has_columns(sums, start / 4)

    row = input.row(input_y)[start..][..sums.size]
    proof adds_row(grid.rows(top, input_y), row, start / 4)
    for i in 0..sums.size { sums[i] +%= u16(row[i]) }
  }
}

inline fn add_across(
  columns: [u16],
  factor: Factor,
  rows: ProofOnly<Rows>,
  left: ProofOnly<Int>,
  edit totals: [u16],
) {
  proved require rows.has_columns(columns, left),
    totals.size % 4 == 0,
    columns.size == totals.size * factor
  proved require 0 < rows.bottom - rows.top <= max_small_factor, factor <= max_small_factor
  claim never panics
  claim every i in 0..totals.size {
    totals[i] == rows.total(left + i / 4 * factor, left + i / 4 * factor + factor, i % 4)
  }

  for x in 0..totals.size / 4 {
    block_columns = columns[4 * x * factor..][..4 * factor]
    spec first = left + x * factor
    var total = [u16(0); 4]
    for column in 0..factor {
      invariant every k in 0..4 {
        total[k] == rows.total(first, first + column, k)
          and total[k] <= 255 * max_small_factor * column
      }

      prove every k in 0..4 {
        block_columns[4 * column + k] <= 255 * max_small_factor
          and Int(total[k]) + block_columns[4 * column + k]
            == rows.total(first, first + column + 1, k)
      } by {
        total_ends(rows, first, first + column + 1, k)
      }

      for k in 0..4 { total[k] +%= block_columns[4 * column + k] }
    }

    for k in 0..4 { totals[4 * x + k] = total[k] }
  }
}

// Averages the blocks from number `first` on. One may be wider than a chunk, so it carries its
// totals from each chunk to the next.
simd fn average_any_blocks(
  input: Band,
  top: Size,
  bottom: Size,
  factor: Factor,
  first: Size,
  edit out: [u8],
) {
  spec rows = input.grid().rows(top, bottom)
  proved require can_read(input, top, bottom, factor), first * factor < input.row_bytes / 4
  proved require out.size % 4 == 0, is_reduced(input.row_bytes / 4, factor, out.size / 4)
  claim never panics
  claim every i in 0..out.size {
    out[i] == if i < 4 * first { (old out)[i] } else { block_average(rows, factor, i) }
  }

  var columns = [u32(0); chunk_size], totals = [0; 4], x = first, gathered = 0
  for start in 4 * first * factor..input.row_bytes by chunk_size {
    edit sums = columns[..min(chunk_size, input.row_bytes - start)]
    add_tall_columns(input, top, bottom, start, edit sums)
    for column in 0..sums.size / 4 {
      invariant has_gathered(totals, rows, factor, x, gathered, start / 4 + column)
      invariant every i in 0..out.size {
        out[i] == if 4 * first <= i < 4 * x { block_average(rows, factor, i) } else { (old out)[i] }
      }

      spec left = x * factor
      prove every k in 0..4 {
        totals[k] + sums[4 * column + k] == rows.total(left, left + gathered + 1, k)
          and 0 <= totals[k] <= 1 << 56
      } by {
        total_ends(rows, left, left + gathered + 1, k)
        total_is_small(rows, left, left + gathered, k)
      }

      for k in 0..4 { totals[k] +%= Int(sums[4 * column + k]) }
      gathered += 1
      prove every k in 0..4 { totals[k] == rows.total(left, left + gathered, k) }
      if gathered == factor or start + 4 * column + 4 == input.row_bytes {
        proof area_is_small(bottom - top, gathered)

        for k in 0..4 {
          out[4 * x + k] = average(totals[k], (bottom - top) * gathered)
        }

        (totals, x, gathered) = ([0; 4], x + 1, 0)
      }
    }
  }
}

// The totals are of block x's columns, up to the one that's `next`.
spec fn has_gathered(
  totals: [Int; 4],
  rows: Rows,
  factor: Int,
  x: Int,
  gathered: Int,
  next: Int,
) -> Bool {
  if next == rows.grid.width { return x * factor >= next }
  0 <= gathered < factor
    and next == x * factor + gathered
    and every k in 0..4 { totals[k] == rows.total(x * factor, next, k) }
}

// A column has at most `max_window_rows` bytes, so its sum doesn't wrap.
inline fn add_tall_columns(input: Band, top: Size, bottom: Size, start: Size, edit sums: [u32]) {
  proved require can_read(input, top, bottom, max_window_rows),
    start % 4 == 0,
    start + sums.size <= input.row_bytes
  claim never panics
  claim input.grid().rows(top, bottom).has_columns(sums, start / 4)

  sums.fill(0)
  for input_y in top..bottom {
    row = input.row(input_y)[start..][..sums.size]
    proof adds_row(input.grid().rows(top, input_y), row, start / 4)
    for i in 0..sums.size { sums[i] +%= u32(row[i]) }
  }
}
