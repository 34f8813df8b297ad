// Why thickening may skip blocks, keep a core and gather in a few passes.

part of thicken

spec fn has_window(input: Band, height: Int, radius: Int, y: Int) -> Bool {
  y < height
    and input.has_rows(y - radius, y + radius + 1, height)
    and input.grid().is_premultiplied()
}

spec fn window_of(grid: Grid, radius: Int, y: Int) -> Rows {
  grid.rows(max(y - radius, 0), min(y + radius + 1, grid.height))
}

proof fn lone_pixel_stays(grid: Grid, x: Int, y: Int, channel: Int) {
  require grid.is_premultiplied(), 0 <= x < grid.width, 0 <= y < grid.height, 0 <= channel < 4
  claim grid.thickened(0, x, y, channel) == grid.at(x, y, channel)
}

proof fn counts_on(y: Int, period: Int) {
  require y >= 0, period > 0
  claim (y + 1) % period == if y % period == period - 1 { 0 } else { y % period + 1 }
}

// The marks

// Any block that isn't marked is clear in all of these rows.
spec fn covers(marked: [Marks], kind: Kind, rows: Rows) -> Bool {
  every x in 0..rows.grid.width { rows.darkest(x, 3) == 0 or is_marked(marked, kind, x / 16) }
}

// The marks cover the last row's window, and the recent ones each row since they were last aged.
spec fn marks_are_ready(marked: [Marks], grid: Grid, radius: Radius, y: Int) -> Bool {
  if not marks.fit(marked, :drawn, 4 * grid.width) { return false }
  if y <= 0 { return true }
  window = window_of(grid, radius, y - 1)
  aged = y - 1 - (y - 1) % (2 * radius + 1)
  covers(marked, :drawn, window)
    and covers(marked, :recent, grid.rows(min(aged + radius, grid.height), window.bottom))
}

proof fn covers_fewer(marked: [Marks], kind: Kind, rows: Rows, top: Int) {
  require covers(marked, kind, rows), rows.top <= top <= rows.bottom
  claim covers(marked, kind, rows.grid.rows(top, rows.bottom))

  prove every x in 0..rows.grid.width {
    rows.grid.rows(top, rows.bottom).darkest(x, 3) <= rows.darkest(x, 3)
  } by {
    darkest_joins(rows.grid, rows.top, top, top, rows.bottom, x, 3)
  }
}

// By the time the marks are aged, the recent ones cover the whole window.
proof fn keeps_marks(before: [Marks], marked: [Marks], grid: Grid, radius: Radius, y: Int) {
  spec place = y % (2 * radius + 1)
  spec bottom = min(y + radius, grid.height)

  require 0 < y < grid.height, marks_are_ready(before, grid, radius, y)
  require if place == 0 { marks.has_all(marked, :drawn, before, :recent) } else { marked == before }

  claim covers(marked, :drawn, grid.rows(max(y - radius, 0), bottom))
  claim covers(marked, :recent, grid.rows(min(y - place + radius, grid.height), bottom))

  if place == 0 {
    covers_fewer(before, :recent, grid.rows(y - radius - 1, bottom), y - radius)
  } else {
    covers_fewer(before, :drawn, window_of(grid, radius, y - 1), max(y - radius, 0))
  }
}

proof fn covers_row(before: [Marks], marked: [Marks], kind: Kind, rows: Rows, row: [u8]) {
  require covers(before, kind, rows),
    marks.has_all(marked, kind, before, kind),
    kind is not :within_reach
  require rows.grid.has_row(rows.bottom, row)
  require every x in 0..row.size / 4 { row[4 * x + 3] == 0 or is_marked(marked, :recent, x / 16) }
  claim covers(marked, kind, rows.grid.rows(rows.top, rows.bottom + 1))
}

proof fn skipped_blocks_are_clear(marked: [Marks], window: Rows, y: Int, row: [u8]) {
  spec grid = window.grid

  require covers(marked, :drawn, window),
    window.top <= y < window.bottom,
    grid.has_row(y, row),
    grid.is_premultiplied()

  claim every i in 0..row.size { flipped(row, i) == grid.ink(i / 4, y, i % 4) }

  claim every i in 0..row.size {
    is_marked(marked, :drawn, i / block_bytes) or flipped(row, i) == 0
  } by {
    color_is_under_alpha(grid, i / 4, y, i % 4)
    darkest_joins(grid, window.top, y + 1, y + 1, window.bottom, i / 4, 3)
  }
}

// A block that isn't within reach has only clear pixels in its windows.
spec fn skips_only_clear(marked: [Marks], window: Rows, radius: Int) -> Bool {
  width = window.grid.width
  width > 0 and marks.fit(marked, :within_reach, 4 * width) and every x in 0..width {
    is_marked(marked, :within_reach, x / 16) or most_around(window, radius, x, 3) == 0
  }
}

proof fn rest_stays_clear(drawn: [Marks], marked: [Marks], window: Rows, radius: Radius) {
  spec width = window.grid.width

  require width > 0, marks.fit(marked, :within_reach, 4 * width), covers(drawn, :drawn, window)
  require every block in 0..(4 * width + block_bytes - 1) / block_bytes {
    every other in block - (radius + 15) / 16..=block + (radius + 15) / 16 {
      if is_marked(drawn, :drawn, other) { is_marked(marked, :within_reach, block) }
    }
  }

  claim skips_only_clear(marked, window, radius)
}

proof fn skipped_has_no_ink(
  marked: [Marks],
  window: Rows,
  radius: Int,
  x: Int,
  count: Int,
  channel: Int,
) {
  spec width = window.grid.width

  require skips_only_clear(marked, window, radius),
    0 <= x < width,
    0 <= count <= radius + 1,
    radius >= 0
  require not is_marked(marked, :within_reach, x / 16)

  claim most_around(window, radius, x, channel) == 0 and gathered(window, x, count, channel) == 0

  (left, right, end) = (max(x - radius, 0), min(x + radius + 1, width), min(x + count, width))
  most_ink_is_under_alpha(window, left, right, channel)
  most_ink_joins(window, left, x, x, right, channel)
  most_ink_joins(window, x, end, end, right, channel)
}

// The columns

spec fn flipped(row: [u8], i: Int) -> u8 {
  require row.size % 4 == 0, 0 <= i < row.size

  row[alpha_of(i)] -% if i % 4 == 3 { 0 } else { row[i] }
}

spec fn has_inks(ink: [u8], rows: Rows) -> Bool {
  ink.size == 4 * rows.grid.width
    and every i in 0..ink.size { ink[i] == rows.darkest(i / 4, i % 4) }
}

spec fn has_more_ink(ink: [u8], before: [u8], rows: Rows) -> Bool {
  ink.size == before.size
    and every i in 0..ink.size { ink[i] == max(Int(before[i]), rows.darkest(i / 4, i % 4)) }
}

// Partway through a group, the core has the rows that all of its windows share, and those since.
spec fn core_is_ready(core: [u8], grid: Grid, radius: Radius, y: Int) -> Bool {
  place = y % group_size(radius)
  top = max(y - place + group_size(radius) - 1 - radius, 0)
  core.is_empty() or place == 0 or has_inks(core, grid.rows(top, min(y + radius, grid.height)))
}

proof fn no_rows_no_ink(ink: [u8], grid: Grid, y: Int) {
  require is_blank(ink), ink.size == 4 * grid.width
  claim has_inks(ink, grid.rows(y, y))
}

proof fn inks_join(ink: [u8], before: [u8], had: Rows, added: Rows) {
  require has_inks(before, had), has_more_ink(ink, before, added), had.grid == added.grid
  require had.top <= had.bottom,
    added.top <= added.bottom,
    had.bottom == added.top or added.bottom == had.top
  claim has_inks(ink, had.grid.rows(min(had.top, added.top), max(had.bottom, added.bottom)))

  (top, middle, bottom) =
    (min(had.top, added.top), max(had.top, added.top), max(had.bottom, added.bottom))
  prove every i in 0..ink.size { ink[i] == had.grid.rows(top, bottom).darkest(i / 4, i % 4) } by {
    darkest_joins(had.grid, top, middle, middle, bottom, i / 4, i % 4)
  }
}

// The rows

// The most ink in `count` columns from x on.
spec fn gathered(window: Rows, x: Int, count: Int, channel: Int) -> Int {
  window.most_ink(min(x, window.grid.width), min(x + count, window.grid.width), channel)
}

spec fn has_gathered(ink: [u8], window: Rows, count: Int) -> Bool {
  ink.size == 4 * window.grid.width
    and every i in 0..ink.size { ink[i] == gathered(window, i / 4, count, i % 4) }
}

spec fn most_of_three(ink: [u8], i: Int, near: Int, far: Int) -> u8 {
  max(ink.get(i) else 0, max(ink.get(i + near) else 0, ink.get(i + far) else 0))
}

proof fn spans_join(
  ink: [u8],
  marked: [Marks],
  window: Rows,
  radius: Int,
  span: Int,
  near: Int,
  far: Int,
) {
  spec width = window.grid.width

  require has_gathered(ink, window, span), skips_only_clear(marked, window, radius)
  require 0 < near <= span, near <= far <= near + span, span + far <= radius + 1

  claim every i in 0..ink.size {
    gathered(window, i / 4, span + far, i % 4)
      == if is_marked(marked, :within_reach, i / block_bytes) {
        most_of_three(ink, i, 4 * near, 4 * far)
      } else {
        ink[i]
      }
  } by {
    (x, k) = (i / 4, i % 4)
    if is_marked(marked, :within_reach, x / 16) {
      most_ink_joins(
        window,
        x,
        min(x + near, width),
        min(x + span, width),
        min(x + near + span, width),
        k,
      )
      most_ink_joins(
        window,
        x,
        min(x + far, width),
        min(x + near + span, width),
        min(x + far + span, width),
        k,
      )
    } else {
      skipped_has_no_ink(marked, window, radius, x, span, k)
      skipped_has_no_ink(marked, window, radius, x, span + far, k)
    }
  }
}

spec fn most_around(window: Rows, radius: Int, x: Int, channel: Int) -> Int {
  window.most_ink(max(x - radius, 0), min(x + radius + 1, window.grid.width), channel)
}

spec fn finished(window: Rows, radius: Int, i: Int) -> Int {
  claim 0 <= result <= 255 by {
    most_ink_is_under_alpha(
      window,
      max(i / 4 - radius, 0),
      min(i / 4 + radius + 1, window.grid.width),
      i % 4,
    )
  }

  most_around(window, radius, i / 4, 3)
    - if i % 4 == 3 { 0 } else { most_around(window, radius, i / 4, i % 4) }
}

// From one turn to the next

pub proof fn stays_ready(
  core: [u8],
  marked: [Marks],
  grid: Grid,
  later: Grid,
  radius: Radius,
  y: Size,
) {
  require is_ready(core, marked, grid, radius, y),
    later.extends(grid),
    y == 0 or grid.reaches(y + radius)
  claim is_ready(core, marked, later, radius, y)

  if y > 0 {
    bottom = min(y + radius, grid.height)
    exact.columns_stay(window_of(grid, radius, y - 1), later)
    exact.columns_stay(
      grid.rows(min(y - 1 - (y - 1) % (2 * radius + 1) + radius, grid.height), bottom),
      later,
    )
    exact.columns_stay(
      grid.rows(max(y - y % group_size(radius) + group_size(radius) - 1 - radius, 0), bottom),
      later,
    )
  }
}
