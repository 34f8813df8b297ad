// Facts about the definitions of the pixels.

part of exact

// A column is its first row and the rest, or its last row and the rest.
pub proof fn column_ends(rows: Rows, x: Int, channel: Int) {
  require rows.top < rows.bottom
  claim rows.column(x, channel)
    == rows.grid.at(x, rows.top, channel)
      + rows.grid.rows(rows.top + 1, rows.bottom).column(x, channel)
  claim rows.column(x, channel)
    == rows.grid.rows(rows.top, rows.bottom - 1).column(x, channel)
      + rows.grid.at(x, rows.bottom - 1, channel)

  prove range_list(rows.top, rows.bottom) == [rows.top] + range_list(rows.top + 1, rows.bottom)
}

pub proof fn total_ends(rows: Rows, left: Int, right: Int, channel: Int) {
  require left < right
  claim rows.total(left, right, channel)
    == rows.column(left, channel) + rows.total(left + 1, right, channel)
  claim rows.total(left, right, channel)
    == rows.total(left, right - 1, channel) + rows.column(right - 1, channel)
}

// The numbers are the sums of the columns from `left` on.
pub spec fn Rows.has_columns(self, sums: [Int], left: Int) -> Bool {
  every i in 0..sums.size { sums[i] == @column(left + i / 4, i % 4) }
}

// Adding the next row's pixels, from `left` on, gives the sums of columns that are one taller.
pub proof fn adds_row(rows: Rows, pixels: [u8], left: Int) {
  require rows.top <= rows.bottom
  require every i in 0..pixels.size { pixels[i] == rows.grid.at(left + i / 4, rows.bottom, i % 4) }
  claim every i in 0..pixels.size {
    rows.grid.rows(rows.top, rows.bottom + 1).column(left + i / 4, i % 4)
      == rows.column(left + i / 4, i % 4) + pixels[i]
  }
}

pub proof fn total_is_small(rows: Rows, left: Int, right: Int, channel: Int) {
  require 0 <= rows.bottom - rows.top <= 1 << 24, 0 <= right - left <= 1 << 24
  claim 0 <= rows.total(left, right, channel) <= 1 << 56
}

pub proof fn rounds_by_half(total: Int, area: Int) {
  require 0 <= total <= 255 * area, area > 0
  claim (total + area / 2) / area == nearest(total, area)
  claim 0 <= nearest(total, area) <= 255
}

// A column beyond an edge is the same as the one at that edge.
pub proof fn edge_repeats(rows: Rows, x: Int, channel: Int) {
  claim rows.column(x, channel) == rows.column(within(x, rows.grid.width), channel)
}

// The rows whose sums a blur keeps from one turn to the next: all but the last of row y's window.
pub spec fn Grid.kept_rows(self, radius: Int, y: Int) -> Rows {
  if y == 0 { @rows(-radius, -radius) } else { @rows(y - radius, y + radius) }
}

pub proof fn color_is_under_alpha(grid: Grid, x: Int, y: Int, channel: Int) {
  require grid.is_premultiplied(), 0 <= channel < 4
  claim grid.at(x, y, channel) <= grid.at(x, y, 3)
}

pub proof fn row_is_premultiplied(grid: Grid, y: Int, row: [u8]) {
  require grid.is_premultiplied(), grid.has_row(y, row)
  claim is_premultiplied(row)
}

// The two parts may overlap.
pub proof fn darkest_joins(
  grid: Grid,
  top: Int,
  start: Int,
  end: Int,
  bottom: Int,
  x: Int,
  channel: Int,
) {
  require top <= start <= end <= bottom
  claim grid.rows(top, bottom).darkest(x, channel)
    == max(grid.rows(top, end).darkest(x, channel), grid.rows(start, bottom).darkest(x, channel))
  decreases bottom - start

  if start < bottom {
    darkest_joins(grid, top, start, min(end, bottom - 1), bottom - 1, x, channel)
  }
}

pub proof fn most_ink_joins(rows: Rows, left: Int, start: Int, end: Int, right: Int, channel: Int) {
  require left <= start <= end <= right
  claim rows.most_ink(left, right, channel)
    == max(rows.most_ink(left, end, channel), rows.most_ink(start, right, channel))
  decreases right - start

  if start < right {
    most_ink_joins(rows, left, start, min(end, right - 1), right - 1, channel)
  }
}

pub proof fn darkest_is_under_alpha(rows: Rows, x: Int, channel: Int) {
  claim rows.darkest(x, channel) <= rows.darkest(x, 3)
  decreases max(rows.bottom - rows.top, 0)

  if rows.top < rows.bottom {
    darkest_is_under_alpha(rows.grid.rows(rows.top, rows.bottom - 1), x, channel)
  }
}

pub proof fn most_ink_is_under_alpha(rows: Rows, left: Int, right: Int, channel: Int) {
  claim rows.most_ink(left, right, channel) <= rows.most_ink(left, right, 3)
  decreases max(right - left, 0)

  if left < right { most_ink_is_under_alpha(rows, left, right - 1, channel) }
  darkest_is_under_alpha(rows, right - 1, channel)
}

pub proof fn clear_has_no_ink(rows: Rows, left: Int, right: Int, channel: Int) {
  require every x in left..right { rows.darkest(x, 3) == 0 }
  claim rows.most_ink(left, right, channel) == 0
  decreases max(right - left, 0)

  if left < right { clear_has_no_ink(rows, left, right - 1, channel) }
  darkest_is_under_alpha(rows, right - 1, channel)
}

pub proof fn stays_under_alpha(top: u8, top_alpha: u8, bottom: u8, bottom_alpha: u8, opacity: u8) {
  require top <= top_alpha, bottom <= bottom_alpha
  claim 0
    <= overlaid(top, top_alpha, bottom, opacity)
    <= overlaid(top_alpha, top_alpha, bottom_alpha, opacity)
    <= 255
}

proof fn column_is_under_alpha(rows: Rows, x: Int, channel: Int) {
  require rows.grid.is_premultiplied(), 0 <= channel < 4
  claim rows.column(x, channel) <= rows.column(x, 3)
  decreases max(rows.bottom - rows.top, 0)

  if rows.top < rows.bottom {
    column_is_under_alpha(rows.grid.rows(rows.top, rows.bottom - 1), x, channel)
    column_ends(rows, x, channel)
    column_ends(rows, x, 3)
  }
}

proof fn average_is_under_alpha(rows: Rows, left: Int, right: Int, channel: Int) {
  require rows.grid.is_premultiplied(), 0 <= channel < 4
  claim rows.average(left, right, channel) <= rows.average(left, right, 3)

  prove every x in left..right { rows.column(x, channel) <= rows.column(x, 3) } by {
    column_is_under_alpha(rows, x, channel)
  }
}

// No filter puts a color above its alpha.
pub proof fn filters_stay_premultiplied(
  row: [u8],
  operation: Operation,
  first: Grid,
  last: Grid,
  y: Int,
) {
  require is_filtered(row, operation, first, last, y),
    row.size % 4 == 0,
    first.is_premultiplied(),
    last.is_premultiplied()
  claim is_premultiplied(row)

  prove every i in 0..row.size { row[i] <= row[alpha_of(i)] } by {
    filtered_is_under_alpha(operation, first, last, i / 4, y, i % 4)
  }
}

proof fn filtered_is_under_alpha(
  operation: Operation,
  first: Grid,
  last: Grid,
  x: Int,
  y: Int,
  channel: Int,
) {
  require first.is_premultiplied(), last.is_premultiplied(), 0 <= channel < 4
  claim filtered(operation, first, last, x, y, channel) <= filtered(operation, first, last, x, y, 3)

  color_is_under_alpha(first, x, y, channel)
  if operation is :blur(_, radius) {
    average_is_under_alpha(
      first.rows(y - radius, y + radius + 1),
      x - radius,
      x + radius + 1,
      channel,
    )
  }
}
