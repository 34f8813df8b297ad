// Why strips leave no seams. A strip's picture is the whole one's, except within the filters' reach
// of a cut, and its own columns are beyond that. Only the rows that are used are compared, since
// the others may have been made from rows that were skipped.

part of strip

// Pixel x of the slat is at least `pixels` from any edge that was cut.
spec fn is_clean(slat: Slat, pixels: Int, width: Int, x: Int) -> Bool {
  0 <= x < slat.size / 4
    and (slat.start == 0 or x >= pixels)
    and (slat.start + slat.size == 4 * width or x < slat.size / 4 - pixels)
}

// Those of the rows that the strip's grid has so far are the whole one's, in each clean column.
spec fn matches(grid: Grid, whole: Grid, slat: Slat, pixels: Int, rows: RowRange) -> Bool {
  grid.width == slat.size / 4
    and grid.height == whole.height
    and slat.has_margins(0, 4 * whole.width)
    and every x in 0..grid.width {
      every y in rows.top..min(rows.bottom, min(grid.picture.size, grid.height)) {
        every k in 0..4 {
          if is_clean(slat, pixels, whole.width, x) {
            grid.at(x, y, k) == whole.at(x + slat.start / 4, y, k)
          }
        }
      }
    }
}

spec fn Strip.grid(self, stage: Stage, sources: [Source]) -> Grid {
  number = stage.number
  if number >= min(sources.size, min(@rings.size, @slats.size)) {
    return Grid { picture: [], start: 0, width: 0, height: 0 }
  }

  is_source = sources[number].ring.height > 0
  Grid {
    picture: if is_source { sources[number].ring.picture } else { @rings[number].picture },
    start: if is_source { @slats[number].start } else { 0 },
    width: @slats[number].size / 4,
    height: stage.height,
  }
}

// What's clean in some of a slat's columns, taken as a slat of their own, is clean in all of them.
proof fn view_matches(
  grid: Grid,
  part: Grid,
  whole: Grid,
  slat: Slat,
  view: Slat,
  pixels: Int,
  margin: Int,
  rows: RowRange,
) {
  require matches(grid, whole, slat, pixels, rows), 0 <= margin <= pixels
  require view.has_margins(0, 4 * whole.width),
    slat.surrounds(view.start, view.size, margin, 4 * whole.width)
  require part
    == Grid { ..grid, start: grid.start + max(view.start - slat.start, 0), width: view.size / 4 }
  claim matches(part, whole, view, pixels - margin, rows)
}

spec fn has_clean_window(input: Slat, pixels: Int, width: Int, window: Window, x: Int) -> Bool {
  (left, right) = (x * window.step - window.above, x * window.step + window.below + 1)
  0 <= x * window.step < input.size / 4
    and (input.start == 0 or left >= pixels)
    and (input.start + input.size == 4 * width or right <= input.size / 4 - pixels)
}

// The overlap covers the reach: a clean pixel's window is clean in its input.
proof fn window_is_clean(
  slat: Slat,
  input: Slat,
  pixels: Int,
  input_pixels: Int,
  width: Int,
  input_width: Int,
  window: Window,
  x: Int,
) {
  require is_clean(slat, pixels, width, x),
    slat.is_made_from(input, window.step, width, input_width)
  require slat.has_margins(0, 4 * width),
    input.has_margins(0, 4 * input_width),
    is_reduced(input_width, window.step, width)
  require input_pixels >= 0,
    pixels * window.step >= input_pixels + window.above,
    window.below == window.above + window.step - 1
  claim has_clean_window(input, input_pixels, input_width, window, x)
  claim input.start / 4 == slat.start / 4 * window.step
}

proof fn window_matches(
  grid: Grid,
  whole: Grid,
  slat: Slat,
  pixels: Int,
  rows: RowRange,
  window: Window,
  x: Int,
  y: Int,
) {
  spec bottom = y * window.step + window.below + 1

  require window.down == 0,
    0 <= y * window.step < grid.height,
    has_window(rows, window, y, grid.height)
  require matches(grid, whole, slat, pixels, rows),
    has_clean_window(slat, pixels, whole.width, window, x),
    grid.reaches(bottom),
    pixels >= 0

  claim grid.shares_window(whole, slat.start / 4, window, x, y)

  prove every column in x * window.step - window.above..x * window.step + window.below + 1 {
    every row in y * window.step - window.above..bottom {
      every k in 0..4 {
        grid.at(column, row, k) == whole.at(column + slat.start / 4, row, k)
      }
    }
  } by {
    (near_x, near_y) = (exact.within(column, grid.width), exact.within(row, grid.height))
    prove is_clean(slat, pixels, whole.width, near_x)
  }
}

// Each source's whole picture has those of its ring's rows that are used, and each filter has
// processed the whole of its inputs.
pub spec fn share_used_rows(
  nodes: [Node],
  sources: [Source],
  wholes: Wholes,
  used: [RowRange],
) -> Bool {
  are_enough(used, nodes)
    and wholes.pictures.size == nodes.size
    and sources.size == nodes.size
    and every number, node in nodes {
      (picture, whole) = (sources[number].ring.picture, wholes.pictures[number])
      if node.operation is :source {
        every y in used[number].top..min(used[number].bottom, picture.size) {
          y < whole.size and whole[y] == picture[y]
        }
      } else {
        not node.operation.is_filter() or wholes.has_filtered(node)
      }
    }
}

spec fn Strip.can_compare(
  self,
  batch: Batch,
  sources: [Source],
  wholes: Wholes,
  used: [RowRange],
) -> Bool {
  @follows(batch, sources, [])
    and has_sources(sources, batch)
    and share_used_rows(batch.nodes, sources, wholes, used)
}

spec fn Strip.matches_whole(
  self,
  batch: Batch,
  sources: [Source],
  wholes: Wholes,
  used: [RowRange],
  number: Int,
) -> Bool {
  0 <= number < min(batch.nodes.size, @slats.size)
    and matches(
      @grid(batch.nodes[number].stage, sources),
      wholes.grid(batch.nodes[number].stage),
      @slats[number],
      reach(batch.nodes, number),
      used[number],
    )
}

proof fn strip_matches(
  strip: Strip,
  batch: Batch,
  sources: [Source],
  wholes: Wholes,
  used: [RowRange],
  number: Int,
) {
  spec node = batch.nodes[number]

  require strip.can_compare(batch, sources, wholes, used), 0 <= number < batch.nodes.size
  require batch.schedule.timetable.timings[number].ring_rows > 0, node.operation is not :output(_)

  claim strip.matches_whole(batch, sources, wholes, used, number)

  decreases number

  (grid, whole, slat) =
    (strip.grid(node.stage, sources), wholes.grid(node.stage), strip.slats[number])
  rows = used[number]
  if node.operation.is_filter() {
    (first, last) = (node.operation.input(:first), node.operation.input(:last))
    input_has_ring(batch, number, first)
    input_has_ring(batch, number, last)
    strip_matches(strip, batch, sources, wholes, used, first.number)
    strip_matches(strip, batch, sources, wholes, used, last.number)
  }

  prove every x in 0..grid.width {
    every y in rows.top..min(rows.bottom, min(grid.picture.size, grid.height)) {
      every k in 0..4 {
        if is_clean(slat, reach(batch.nodes, number), whole.width, x) {
          grid.at(x, y, k) == whole.at(x + slat.start / 4, y, k)
        }
      }
    }
  } by {
    if node.operation.is_filter() {
      pixel_matches(strip, batch, sources, wholes, used, number, x, y, k)
    } else {
      prove y < whole.picture.size and grid.picture[y] == whole.picture[y]
      unfold grid.at(x, y, k)
      unfold whole.at(x + slat.start / 4, y, k)
    }
  }
}

pub proof fn input_has_ring(batch: Batch, number: Int, input: Stage) {
  spec operation = batch.nodes[number].operation

  require 0 <= number < batch.nodes.size,
    operation is not :source,
    input == operation.input(:first) or input == operation.input(:last)

  claim input.number < number
    and operation.reads(input.number)
    and batch.nodes[input.number].stage == input
  claim batch.nodes[input.number].operation is not :output(_)
    and batch.schedule.timetable.timings[input.number].ring_rows > 0
  claim batch.schedule.stages[input.number].height == input.height
}

proof fn pixel_matches(
  strip: Strip,
  batch: Batch,
  sources: [Source],
  wholes: Wholes,
  used: [RowRange],
  number: Int,
  x: Int,
  y: Int,
  k: Int,
) {
  spec node = batch.nodes[number]
  spec operation = node.operation
  spec grid = strip.grid(node.stage, sources)
  spec shift = strip.slats[number].start / 4

  require strip.can_compare(batch, sources, wholes, used),
    0 <= number < batch.nodes.size,
    operation.is_filter()
  require strip.matches_whole(batch, sources, wholes, used, operation.input(:first).number),
    strip.matches_whole(batch, sources, wholes, used, operation.input(:last).number)
  require is_clean(strip.slats[number], reach(batch.nodes, number), node.stage.width, x),
    0 <= y < min(grid.picture.size, grid.height),
    used[number].top <= y < used[number].bottom,
    0 <= k < 4

  claim grid.at(x, y, k) == wholes.grid(node.stage).at(x + shift, y, k)

  (first, last) = (operation.input(:first), operation.input(:last))
  input_has_ring(batch, number, first)
  input_has_ring(batch, number, last)
  task = strip.task(number, operation, sources)
  prove grid.picture == strip.rings[number].picture and grid.start == 0
  filter.made_row_is_filtered(strip.workspaces[number], grid.picture, task, y)
  if operation is not :crop(_, _, _) {
    input_matches(strip, batch, sources, wholes, used, number, :last, x, y)
  }

  if operation.moves(:first) {
    moved_input_matches(strip, batch, sources, wholes, used, number, x, y)
    moves_alike(operation, task, wholes.grid(first), wholes.grid(last), shift, x, y, k)
  } else {
    input_matches(strip, batch, sources, wholes, used, number, :first, x, y)
    exact.only_the_window_counts(
      operation,
      task.first,
      task.last,
      wholes.grid(first),
      wholes.grid(last),
      shift,
      x,
      y,
      k,
    )
  }

  pixel_is_filtered(grid, task.operation, task.first, task.last, x, y, k)
  prove wholes.has_filtered(node) and strip.slats[number].has_margins(0, node.stage.row_bytes())
  pixel_is_filtered(
    wholes.grid(node.stage),
    operation,
    wholes.grid(first),
    wholes.grid(last),
    x + shift,
    y,
    k,
  )
}

proof fn pixel_is_filtered(
  grid: Grid,
  operation: Operation,
  first: Grid,
  last: Grid,
  x: Int,
  y: Int,
  k: Int,
) {
  require grid.start == 0,
    0 <= x < grid.width,
    0 <= y < min(grid.picture.size, grid.height),
    0 <= k < 4
  require grid.picture[y].size == 4 * grid.width,
    exact.is_filtered(grid.picture[y], operation, first, last, y)
  claim grid.at(x, y, k) == exact.filtered(operation, first, last, x, y, k)
}

proof fn input_matches(
  strip: Strip,
  batch: Batch,
  sources: [Source],
  wholes: Wholes,
  used: [RowRange],
  number: Int,
  side: Side,
  x: Int,
  y: Int,
) {
  spec node = batch.nodes[number]
  spec input = node.operation.input(side)
  spec window = node.operation.window(side)
  spec grid = strip.inputs(number, sources).grid(input, window)
  spec slat = strip.slats[number]

  require strip.suits(batch.nodes, batch.schedule.timetable.timings),
    0 <= number < batch.nodes.size,
    node.operation.is_filter()
  require sources.size == batch.nodes.size, not node.operation.moves(side)
  require are_enough(used, batch.nodes), used[number].top <= y < used[number].bottom
  require strip.matches_whole(batch, sources, wholes, used, input.number),
    grid.has_window(window, y)
  require is_clean(slat, reach(batch.nodes, number), node.stage.width, x)

  claim grid.shares_window(wholes.grid(input), slat.start / 4 * window.step, window, x, y)

  input_has_ring(batch, number, input)
  usage.window_is_used(used, batch.nodes, number, side, y)
  prove is_reduced(input.height, window.step, node.stage.height)
  mul_monotonic(y, node.stage.height - 1, window.step)
  prove lines_up(batch.nodes, strip.slats, number, side)
  (pixels, input_pixels) = (reach(batch.nodes, number), reach(batch.nodes, input.number))
  (view, whole) = (slat.view(window, input.width), wholes.grid(input))
  view_lines_up(slat, window, node.stage.width, input.width)
  view_matches(
    strip.grid(input, sources),
    grid,
    whole,
    strip.slats[input.number],
    view,
    input_pixels,
    0,
    used[input.number],
  )
  window_is_clean(slat, view, pixels, input_pixels, node.stage.width, input.width, window, x)
  window_matches(grid, whole, view, input_pixels, used[input.number], window, x, y)
}

// Both grids have the same pixel in these columns of row y, or neither has one.
spec fn shares_pixel(grid: Grid, x: Int, whole: Grid, whole_x: Int, y: Int) -> Bool {
  grid.has_pixel(x, y) == whole.has_pixel(whole_x, y)
    and (not grid.has_pixel(x, y)
      or every k in 0..4 { grid.at(x, y, k) == whole.at(whole_x, y, k) })
}

// A strip sees just what lands on its slat of an input that's moved, and all of that is clean.
proof fn moved_input_matches(
  strip: Strip,
  batch: Batch,
  sources: [Source],
  wholes: Wholes,
  used: [RowRange],
  number: Int,
  x: Int,
  y: Int,
) {
  spec node = batch.nodes[number]
  spec input = node.operation.input(:first)
  spec window = node.operation.window(:first)
  spec grid = strip.inputs(number, sources).grid(input, window)
  spec slat = strip.slats[number]
  spec right = slat.start / 4 + window.right

  require strip.suits(batch.nodes, batch.schedule.timetable.timings),
    0 <= number < batch.nodes.size,
    node.operation.moves(:first)
  require sources.size == batch.nodes.size, 0 <= x < slat.size / 4
  require are_enough(used, batch.nodes), used[number].top <= y < used[number].bottom
  require strip.matches_whole(batch, sources, wholes, used, input.number),
    grid.has_window(window, y)

  claim shares_pixel(grid, x + min(right, 0), wholes.grid(input), x + right, y + window.down)

  input_has_ring(batch, number, input)
  usage.window_is_used(used, batch.nodes, number, :first, y)
  (view, whole, pixels) =
    (slat.view(window, input.width), wholes.grid(input), reach(batch.nodes, input.number))
  view_lines_up(slat, window, node.stage.width, input.width)
  view_matches(
    strip.grid(input, sources),
    grid,
    whole,
    strip.slats[input.number],
    view,
    pixels,
    pixels,
    used[input.number],
  )
  moved_pixel_matches(grid, whole, slat, used[input.number], window, input.width, x, y)
}

proof fn moved_pixel_matches(
  grid: Grid,
  whole: Grid,
  slat: Slat,
  rows: RowRange,
  window: Window,
  width: Width,
  x: Int,
  y: Int,
) {
  spec right = slat.start / 4 + window.right

  require window.step == 1, whole.width == width, grid.has_window(window, y)
  require matches(grid, whole, slat.view(window, width), 0, rows),
    has_window(rows, window, y, grid.height)
  require slat.start % 4 == 0, slat.size % 4 == 0, 0 <= x < slat.size / 4

  claim shares_pixel(grid, x + min(right, 0), whole, x + right, y + window.down)
}

proof fn moves_alike(
  operation: Operation,
  task: Task,
  first: Grid,
  last: Grid,
  shift: Size,
  x: Int,
  y: Int,
  k: Int,
) {
  spec window = operation.window(:first)
  spec right = shift + window.right

  require operation.moves(:first),
    task.operation == filter.as_seen_from(operation, shift),
    0 <= k < 4
  require shares_pixel(task.first, x + min(right, 0), first, x + right, y + window.down)
  require operation is :crop(_, _, _) or task.last.shares_window(last, shift, Window {}, x, y)

  claim exact.filtered(task.operation, task.first, task.last, x, y, k)
    == exact.filtered(operation, first, last, x + shift, y, k)
}

pub spec fn can_join(strips: Strips, batch: Batch, sources: [Source], stage: Stage) -> Bool {
  strips.follow(batch, sources)
    and has_sources(sources, batch)
    and batch.filters.waiting().is_empty()
    and is_cut(batch.nodes, strips.cuts)
    and stage.number < batch.nodes.size
    and batch.nodes[stage.number].stage == stage
    and batch.nodes[stage.number].operation.is_filter()
}

pub proof fn finds_row(strips: Strips, batch: Batch, sources: [Source], stage: Stage, y: Size) {
  spec made = batch.schedule.stages[stage.number].made

  require can_join(strips, batch, sources, stage),
    made - batch.schedule.timetable.timings[stage.number].ring_rows <= y < made

  claim strips.have_row(stage, y)

  prove every number in 0..strips.cuts.size { strips.has_segment(number, stage, y) } by {
    prove is_ready(strips.places[number * spacing], batch, sources)
  }
}

// A row that's put together from the strips is the whole picture's.
pub proof fn leaves_no_seam(
  strips: Strips,
  batch: Batch,
  sources: [Source],
  wholes: Wholes,
  used: [RowRange],
  stage: Stage,
  y: Size,
  row: [u8],
) {
  require can_join(strips, batch, sources, stage),
    share_used_rows(batch.nodes, sources, wholes, used)
  require strips.have_row(stage, y), strips.is_joined(row, stage, y), y < stage.height
  require used[stage.number].has(y)
  claim row == wholes.pictures[stage.number][y]

  segments_match(strips, batch, sources, wholes, used, stage, y, row, strips.cuts.size)
}

proof fn segments_match(
  strips: Strips,
  batch: Batch,
  sources: [Source],
  wholes: Wholes,
  used: [RowRange],
  stage: Stage,
  y: Size,
  row: [u8],
  count: Int,
) {
  require can_join(strips, batch, sources, stage),
    share_used_rows(batch.nodes, sources, wholes, used)
  require strips.have_row(stage, y),
    strips.is_joined(row, stage, y),
    y < stage.height,
    used[stage.number].has(y),
    0 <= count <= strips.cuts.size
  require row.size == stage.row_bytes(), wholes.has_filtered(batch.nodes[stage.number])
  claim every i in 0..min(strips.own_start(count, stage), row.size) {
    row[i] == wholes.pictures[stage.number][y][i]
  }

  decreases count

  prove strips.has_segment(max(count - 1, 0), stage, y)

  if count > 0 and strips.places[(count - 1) * spacing] is some(strip) {
    segments_match(strips, batch, sources, wholes, used, stage, y, row, count - 1)
    prove is_ready(strips.places[(count - 1) * spacing], batch, sources)
      and strips.has_joined(row, count - 1, stage, y)
    strip_matches(strip, batch, sources, wholes, used, stage.number)
    (grid, whole, slat) =
      (strip.grid(stage, sources), wholes.grid(stage), strip.slats[stage.number])
    prove slat.has_margins(reach(batch.nodes, stage.number), stage.row_bytes())
    prove grid.picture == strip.rings[stage.number].picture and grid.start == 0
    prove every i in slat.own_start..slat.own_start + slat.own_size {
      row[i] == wholes.pictures[stage.number][y][i]
    } by {
      x = (i - slat.start) / 4
      prove is_clean(slat, reach(batch.nodes, stage.number), stage.width, x)
      prove grid.at(x, y, i % 4) == whole.at(x + slat.start / 4, y, i % 4)
      unfold grid.at(x, y, i % 4)
      unfold whole.at(x + slat.start / 4, y, i % 4)
    }
  }
}
