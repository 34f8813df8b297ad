// A filter's pixel depends on nothing outside the window that its operation declares.

part of exact

// In these rows and columns, the other grid has the same pixels, `shift` further to the right.
pub spec fn Rows.agree(self, other: Grid, shift: Int, left: Int, right: Int) -> Bool {
  every x in left..right {
    every y in @top..@bottom {
      every k in 0..4 { @grid.at(x, y, k) == other.at(x + shift, y, k) }
    }
  }
}

proof fn column_agrees(rows: Rows, other: Grid, shift: Int, x: Int, k: Int) {
  spec others = other.rows(rows.top, rows.bottom)

  require rows.agree(other, shift, x, x + 1), 0 <= k < 4

  claim rows.column(x, k) == others.column(x + shift, k)
    and rows.darkest(x, k) == others.darkest(x + shift, k)

  decreases max(rows.bottom - rows.top, 0)

  if rows.top < rows.bottom {
    column_agrees(rows.grid.rows(rows.top, rows.bottom - 1), other, shift, x, k)
  }
}

proof fn block_agrees(rows: Rows, other: Grid, shift: Int, left: Int, right: Int, k: Int) {
  spec others = other.rows(rows.top, rows.bottom)

  require rows.agree(other, shift, left, right), 0 <= k < 4

  claim rows.total(left, right, k) == others.total(left + shift, right + shift, k)
  claim rows.most_ink(left, right, k) == others.most_ink(left + shift, right + shift, k)

  decreases max(right - left, 0)

  if left < right {
    block_agrees(rows, other, shift, left, right - 1, k)
    column_agrees(rows, other, shift, right - 1, k)
  }
}

// The grids agree on pixel (x, y)'s window, and any edge that cuts it short is the same in both.
pub spec fn Grid.shares_window(
  self,
  other: Grid,
  shift: Int,
  window: Window,
  x: Int,
  y: Int,
) -> Bool {
  (left, right) = (x * window.step - window.above, x * window.step + window.below + 1)
  @height == other.height
    and shift >= 0
    and @width + shift <= other.width
    and (shift == 0 or left >= 0)
    and (@width + shift == other.width or right <= @width)
    and @rows(y * window.step - window.above, y * window.step + window.below + 1)
      .agree(other, shift, left, right)
}

pub proof fn only_the_window_counts(
  operation: Operation,
  first: Grid,
  last: Grid,
  other_first: Grid,
  other_last: Grid,
  shift: Int,
  x: Int,
  y: Int,
  k: Int,
) {
  spec window = operation.window(:first)

  require not operation.moves(:first)
  require first.shares_window(other_first, shift * window.step, window, x, y), 0 <= k < 4
  require last.shares_window(other_last, shift * window.step, window, x, y)

  claim filtered(operation, first, last, x, y, k)
    == filtered(operation, other_first, other_last, x + shift, y, k)

  if operation is :blur(_, radius) {
    block_agrees(
      first.rows(y - radius, y + radius + 1),
      other_first,
      shift,
      x - radius,
      x + radius + 1,
      k,
    )
  }

  if operation is :thicken(_, radius) {
    rows = first.rows(max(y - radius, 0), min(y + radius + 1, first.height))
    block_agrees(rows, other_first, shift, max(x - radius, 0), min(x + radius + 1, first.width), k)
    block_agrees(rows, other_first, shift, max(x - radius, 0), min(x + radius + 1, first.width), 3)
  }

  if operation is :reduce(_, factor) {
    rows = first.rows(y * factor, min((y + 1) * factor, first.height))
    block_agrees(
      rows,
      other_first,
      shift * factor,
      x * factor,
      min((x + 1) * factor, first.width),
      k,
    )
  }
}

// It's the same grid, perhaps with more rows.
pub spec fn Grid.extends(self, earlier: Grid) -> Bool {
  @start == earlier.start
    and @width == earlier.width
    and @height == earlier.height
    and earlier.picture.is_prefix_of(@picture)
}

// It has the rows above `bottom`, or else all of its rows.
pub spec fn Grid.reaches(self, bottom: Int) -> Bool { 0 < min(bottom, @height) <= @picture.size }

// It has the rows of row y's window, unless that's above the picture.
pub spec fn Grid.has_window(self, window: Window, y: Int) -> Bool {
  window.bottom(y) <= 0 or @reaches(window.bottom(y))
}

pub proof fn columns_stay(rows: Rows, later: Grid) {
  spec others = later.rows(rows.top, rows.bottom)

  require later.extends(rows.grid), rows.bottom <= rows.top or rows.grid.reaches(rows.bottom)

  claim every x in 0..later.width {
    every k in 0..4 {
      rows.column(x, k) == others.column(x, k) and rows.darkest(x, k) == others.darkest(x, k)
    }
  } by {
    column_agrees(rows, later, 0, x, k)
  }
}

// Rows that arrive below its window don't change what a row should be.
pub proof fn row_stays(
  row: [u8],
  operation: Operation,
  first: Grid,
  last: Grid,
  later_first: Grid,
  later_last: Grid,
  y: Int,
) {
  require is_filtered(row, operation, first, last, y), y >= 0
  require first.has_window(operation.window(:first), y), last.has_window(operation.window(:last), y)
  require later_first.extends(first), later_last.extends(last)

  claim is_filtered(row, operation, later_first, later_last, y)

  prove every i in 0..row.size {
    row[i] == filtered(operation, later_first, later_last, i / 4, y, i % 4)
  } by {
    if not operation.moves(:first) {
      only_the_window_counts(operation, first, last, later_first, later_last, 0, i / 4, y, i % 4)
    }
  }
}
