// A box blur, whose time for each pixel doesn't depend on its radius.

import ./exact {
  Rows, Grid, adds_row, column_ends, edge_repeats, nearest, total_ends, total_is_small,
}
import ./link { Radius, max_window_rows }
import ./ring { Band }
import ./sums { Divisor, add_row, average, chunk_size, subtract_row }

// A blur keeps the sum of each column of its window from one row to the next. They have a margin
// of radius + 1 columns on the left and radius on the right, where the edge's sums are repeated.
pub fn sum_count(row_bytes: Size, radius: Radius) -> Int { row_bytes + 4 * (2 * radius + 1) }

// The sums are as the rows before y have left them.
pub spec fn is_ready(sums: [u32], grid: Grid, radius: Radius, y: Int) -> Bool {
  grid.width > 0
    and sums.size == 4 * (grid.width + 2 * radius + 1)
    and grid.kept_rows(radius, y).has_columns(sums[4 * (radius + 1)..][..4 * grid.width], 0)
}

pub proof fn stays_ready(sums: [u32], grid: Grid, later: Grid, radius: Radius, y: Int) {
  require is_ready(sums, grid, radius, y), later.extends(grid), y == 0 or grid.reaches(y + radius)
  claim is_ready(sums, later, radius, y)

  exact.columns_stay(grid.kept_rows(radius, y), later)
}

// A radius of 0 changes nothing, and needs no sums.
internal fn copy_row(input: Band, y: Size, edit out: [u8]) {
  spec grid = input.grid()
  proved require y < grid.height, input.has_rows(y, y + 1, grid.height), input.row_bytes == out.size
  claim never panics
  claim every i in 0..out.size { out[i] == grid.blurred(0, i / 4, y, i % 4) }

  prove every i in 0..out.size { grid.blurred(0, i / 4, y, i % 4) == grid.at(i / 4, y, i % 4) } by {
    total_ends(grid.rows(y, y + 1), i / 4, i / 4 + 1, i % 4)
  }

  out.copy_from(input.row(y))
}

// Rows have to be made in order, with the same sums, which start as zeros.
internal fn make_row(
  input: Band,
  height: Size,
  radius: Radius,
  y: Size,
  edit sums: [u32],
  edit out: [u8],
) {
  require sums.size == sum_count(out.size, radius)
  proved require radius >= 1,
    y < height,
    input.has_rows(y - radius, y + radius + 1, height),
    input.row_bytes == out.size
  proved require is_ready(sums, input.grid(), radius, y)
  claim never panics
  claim every i in 0..out.size { out[i] == input.grid().blurred(radius, i / 4, y, i % 4) }
  claim is_ready(sums, input.grid(), radius, y + 1)

  spec grid = input.grid()
  (left, right) = (4 * (radius + 1), sums.size - 4 * radius)
  if y == 0 {
    for above in -radius..radius {
      add_below(
        edit sums[left..right],
        input.nearest_row(above, height),
        proof_only(grid.rows(-radius, above)),
      )
    }
  }

  add_below(
    edit sums[left..right],
    input.nearest_row(y + radius, height),
    proof_only(grid.rows(y - radius, y + radius)),
  )
  spec window = grid.rows(y - radius, y + radius + 1)
  repeat_edges(edit sums, radius, proof_only(window))

  side = 2 * radius + 1
  if Divisor.of(side * side) is some(divisor) {
    slide_fast(sums, divisor, proof_only(window), edit out)
  } else {
    slide_wide(sums, side, proof_only(window), edit out)
  }

  // Taking the top row out now, and not on the next turn, saves a row in the input's ring.
  subtract_top(edit sums[left..right], input.nearest_row(y - radius, height), proof_only(window))
}

// A column has at most `max_window_rows` bytes, so its sum never wraps.
inline fn add_below(edit sums: [u32], row: [u8], rows: ProofOnly<Rows>) {
  proved require sums.size == row.size, 0 <= rows.bottom - rows.top < max_window_rows
  proved require rows.has_columns(sums, 0), rows.grid.has_row(rows.bottom, row)
  claim rows.grid.rows(rows.top, rows.bottom + 1).has_columns(sums, 0)

  add_row(edit sums, row)
}

inline fn subtract_top(edit sums: [u32], row: [u8], rows: ProofOnly<Rows>) {
  proved require sums.size == row.size, rows.top < rows.bottom
  proved require rows.has_columns(sums, 0), rows.grid.has_row(rows.top, row)
  claim rows.grid.rows(rows.top + 1, rows.bottom).has_columns(sums, 0)

  prove every i in 0..row.size {
    sums[i] == row[i] + rows.grid.rows(rows.top + 1, rows.bottom).column(i / 4, i % 4)
  } by {
    column_ends(rows, i / 4, i % 4)
  }

  subtract_row(edit sums, row)
}

inline fn repeat_edges(edit sums: [u32], radius: Radius, rows: ProofOnly<Rows>) {
  proved require rows.grid.width > 0, sums.size == 4 * (rows.grid.width + 2 * radius + 1)
  proved require rows.has_columns(sums[4 * (radius + 1)..][..4 * rows.grid.width], 0)
  claim never panics
  claim rows.has_columns(sums, -radius - 1)

  (left, right) = (4 * (radius + 1), sums.size - 4 * radius)
  for i in 0..left {
    invariant every j in 0..right {
      if j < i or j >= left { sums[j] == rows.column(j / 4 - radius - 1, j % 4) }
    }

    proof edge_repeats(rows, i / 4 - radius - 1, i % 4)
    sums[i] = sums[left + i % 4]
  }

  for i in right..sums.size {
    invariant every j in 0..i { sums[j] == rows.column(j / 4 - radius - 1, j % 4) }

    sums[i] = sums[i - 4]
  }
}

// The sums are of a square window's columns, for a row of this size and both margins.
spec fn can_slide(sums: [u32], rows: Rows, row_bytes: Int) -> Bool {
  side = rows.bottom - rows.top
  0 < side < max_window_rows
    and side % 2 == 1
    and row_bytes % 4 == 0
    and sums.size == row_bytes + 4 * side
    and rows.has_columns(sums, -(side / 2) - 1)
}

// The total of the square window around pixel x.
spec fn square_total(rows: Rows, x: Int, channel: Int) -> Int {
  radius = (rows.bottom - rows.top) / 2
  rows.total(x - radius, x + radius + 1, channel)
}

spec fn square_average(rows: Rows, i: Int) -> Int {
  nearest(square_total(rows, i / 4, i % 4), (rows.bottom - rows.top) * (rows.bottom - rows.top))
}

proof fn square_slides(sums: [u32], rows: Rows, row_bytes: Int, i: Int) {
  spec side = rows.bottom - rows.top

  require can_slide(sums, rows, row_bytes), 0 <= i < row_bytes

  claim square_total(rows, i / 4, i % 4)
    == square_total(rows, i / 4 - 1, i % 4) + sums[i + 4 * side] - sums[i]
  claim 0 <= square_total(rows, i / 4, i % 4) <= 255 * (side * side)
  claim 0 <= square_total(rows, i / 4 - 1, i % 4) <= 255 * (side * side)
}

// Slides the window along the columns, starting one to the left of the first pixel.
simd fn slide_fast(sums: [u32], divisor: Divisor, rows: ProofOnly<Rows>, edit out: [u8]) {
  require sums.size > out.size
  spec side = rows.bottom - rows.top
  proved require can_slide(sums, rows, out.size), divisor.area == side * side
  claim never panics
  claim every i in 0..out.size { out[i] == square_average(rows, i) }

  span = sums.size - out.size
  var window = [u32(0); 4], totals = [u32(0); chunk_size]
  spec first = -(side / 2) - 1
  for x in 0..span / 4 {
    invariant every k in 0..4 { window[k] == rows.total(first, first + x, k) }

    proof mul_monotonic(x + 1, side, 255 * side)
    prove every k in 0..4 {
      Int(window[k]) + sums[4 * x + k] == rows.total(first, first + x + 1, k)
        and rows.total(first, first + x + 1, k) <= 255 * divisor.area
    } by {
      total_ends(rows, first, first + x + 1, k)
    }

    for k in 0..4 { window[k] = window[k] +% sums[4 * x + k] }
  }

  for start in 0..out.size by chunk_size {
    invariant start % 4 == 0

    count = min(chunk_size, out.size - start)
    (leaving, entering) = (sums[start..start + count], sums[start + span..start + span + count])
    for x in 0..count / 4 {
      invariant every k in 0..4 { window[k] == square_total(rows, start / 4 + x - 1, k) }
      invariant every i in 0..4 * x {
        totals[i] == square_total(rows, start / 4 + i / 4, i % 4)
          and totals[i] <= 255 * divisor.area
      }

      prove every k in 0..4 {
        total = square_total(rows, start / 4 + x, k)
        total <= 255 * divisor.area
          and total == window[k] +% (entering[4 * x + k] -% leaving[4 * x + k])
      } by {
        square_slides(sums, rows, out.size, start + 4 * x + k)
      }

      for k in 0..4 {
        window[k] = window[k] +% (entering[4 * x + k] -% leaving[4 * x + k])
      }

      for k in 0..4 { totals[4 * x + k] = window[k] }
    }

    divisor.average_all(totals[..count], edit out[start..start + count])
  }
}

// The same, for the windows that have no Divisor. It divides for each byte, which is many times as
// slow, so it's only for the radii that README.md warns of.
fn slide_wide(sums: [u32], side: Int, rows: ProofOnly<Rows>, edit out: [u8]) {
  proved require side / 2 >= 1448
  proved require can_slide(sums, rows, out.size), side == rows.bottom - rows.top
  claim never panics
  claim every i in 0..out.size { out[i] == square_average(rows, i) }

  var window = [0; 4]
  spec first = -(side / 2) - 1
  for i in 0..4 * side {
    invariant every k in 0..4 { window[k] == rows.total(first, first + (i + 3 - k) / 4, k) }

    proof total_ends(rows, first, first + i / 4 + 1, i % 4)
    window[i % 4] += sums[i]
  }

  for i in 0..out.size {
    invariant every k in 0..4 { window[k] == square_total(rows, (i + 3 - k) / 4 - 1, k) }

    proof square_slides(sums, rows, out.size, i)
    window[i % 4] += Int(sums[i + 4 * side]) - sums[i]
    out[i] = average(window[i % 4], side * side)
  }
}
