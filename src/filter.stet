// Connects each operation to the code that makes its rows, and to the memory that this needs.

import ./blur
import ./crop
import ./slat { Slat }
import ./exact { Picture, Grid, is_blank, is_filtered, is_premultiplied }
import ./graph { Operation, RowBytes, Side, Stage, is_reduced }
import ./link { Radius, Window }
import ./marks { Marks, marks_bytes }
import ./overlay
import ./reduce
import ./ring { Band, Ring, Span }
import ./short_blur
import ./source { Source }
import ./thicken

// The three ways to blur: by copying the row, with short_blur.stet's 16-bit sums, or with
// blur.stet's 32-bit ones.
type BlurMethod = no_sums | short_sums | long_sums

fn blur_method(radius: Radius, row_bytes: RowBytes) -> BlurMethod {
  if radius == 0 or row_bytes == 0 { return :no_sums }

  // On a very narrow picture, a short blur's margins would take more memory than its 16 bits save.
  if radius <= short_blur.max_radius and row_bytes >= 4 * 80 { :short_sums } else { :long_sums }
}

// What a filter works in, apart from the rings. Its size depends on the size of the rows it makes.
pub type Workspace { sums: List<u32>, short_sums: List<u16>, core: List<u8>, marks: List<Marks> }

pub fn Workspace.new(operation: Operation, row_bytes: RowBytes) -> Workspace {
  claim result.size() == workspace_bytes(operation, row_bytes)
  claim result.suits(operation, row_bytes) and result.is_unused()

  Workspace {
    sums: List.filled(sum_count(operation, row_bytes), u32(0)),
    short_sums: List.filled(short_sum_count(operation, row_bytes), u16(0)),
    core: List.filled(core_size(operation, row_bytes), u8(0)),
    marks: marks.blank(marks_count(operation, row_bytes)),
  }
}

pub spec fn Workspace.size(self) -> Int {
  4 * @sums.size + 2 * @short_sums.size + @core.size + marks_bytes * @marks.size
}

pub spec fn Workspace.suits(self, operation: Operation, row_bytes: RowBytes) -> Bool {
  @sums.size == sum_count(operation, row_bytes)
    and @short_sums.size == short_sum_count(operation, row_bytes)
    and @core.size == core_size(operation, row_bytes)
    and @marks.size == marks_count(operation, row_bytes)
}

pub spec fn Workspace.is_unused(self) -> Bool {
  (every sum in @sums { sum == 0 })
    and (every sum in @short_sums { sum == 0 })
    and every block in 0..64 * @marks.size { not marks.is_marked(@marks, :drawn, block) }
}

// A filter's inputs, and the size of the rows that it makes of them.
pub spec data Task { operation: Operation, row_bytes: RowBytes, first: Grid, last: Grid }

pub spec fn Task.has_windows(self, y: Int) -> Bool {
  @first.has_window(@operation.window(:first), y) and @last.has_window(@operation.window(:last), y)
}

// The picture's rows are just what the operation defines, and the workspace is ready for the next.
pub spec fn Workspace.has_made(self, picture: Picture, task: Task) -> Bool {
  opaque

  picture.size <= 1 << 56
    and (picture.is_empty() or task.has_windows(picture.size - 1))
    and (every y, row in picture {
      row.size == task.row_bytes and is_filtered(row, task.operation, task.first, task.last, y)
    })
    and (task.row_bytes == 0 or @is_ready(task, picture.size))
}

pub proof fn made_row_is_filtered(workspace: Workspace, picture: Picture, task: Task, y: Int) {
  require workspace.has_made(picture, task), 0 <= y < picture.size

  claim is_filtered(picture[y], task.operation, task.first, task.last, y)
  claim task.has_windows(y)
}

spec fn Workspace.is_ready(self, task: Task, y: Int) -> Bool {
  match task.operation {
    :blur(_, radius) => match blur_method(radius, task.row_bytes) {
      :no_sums => true
      :short_sums => short_blur.is_ready(@short_sums, task.first, radius, y)
      :long_sums => blur.is_ready(@sums, task.first, radius, y)
    }
    :thicken(_, radius) => thicken.is_ready(@core, @marks, task.first, radius, y)
    else => true
  }
}

pub fn workspace_bytes(operation: Operation, row_bytes: RowBytes) -> Size {
  4 * sum_count(operation, row_bytes)
    + 2 * short_sum_count(operation, row_bytes)
    + core_size(operation, row_bytes)
    + marks_bytes * marks_count(operation, row_bytes)
}

fn sum_count(operation: Operation, row_bytes: RowBytes) -> Size {
  :blur(_, radius) = operation else return 0
  if blur_method(radius, row_bytes) is :long_sums { blur.sum_count(row_bytes, radius) } else { 0 }
}

fn short_sum_count(operation: Operation, row_bytes: RowBytes) -> Size {
  :blur(_, radius) = operation else return 0
  if blur_method(radius, row_bytes) is :short_sums { short_blur.sum_count(row_bytes) } else { 0 }
}

fn core_size(operation: Operation, row_bytes: RowBytes) -> Size {
  :thicken(_, radius) = operation else return 0
  thicken.core_size(row_bytes, radius)
}

fn marks_count(operation: Operation, row_bytes: RowBytes) -> Size {
  :thicken(_, radius) = operation else return 0
  thicken.marks_count(row_bytes, radius)
}

// Makes a filter's row y from the rows of the stages before it. `above` is its last row, or none if
// that's still in `out`.
internal fn Workspace.make_row(
  edit self,
  operation: Operation,
  y: Size,
  inputs: Inputs,
  made: ProofOnly<Picture>,
  above: [u8]?,
  edit out: [u8],
) {
  spec task = inputs.task(operation, old out.size)
  proved require operation.is_filter(),
    out.size <= 1 << 48,
    inputs.serve(operation, y, out.size),
    @suits(operation, out.size)
  proved require made.size == y,
    @has_made(made, task),
    if y == 0 { is_blank(out) } else { (above else out) == made[y - 1] }
  claim never panics
  claim @has_made(made + [out], task) and is_premultiplied(out)

  proof {
    unfold @has_made(made, task)
    prove task.first.is_premultiplied() and task.last.is_premultiplied()
    prove y == 0 or is_filtered(above else out, task.operation, task.first, task.last, y - 1)
  }

  if out.is_empty() {
    prove task.has_windows(y)
    proof { unfold @has_made(made + [out], task) }
    return
  }

  match operation {
    :blur(input, radius) => {
      band = inputs.of(operation, :first, y)
      match blur_method(radius, out.size) {
        :no_sums => blur.copy_row(band, y, edit out)
        :short_sums =>
          short_blur.make_row(band, input.height, radius, y, edit @short_sums, above, edit out)
        :long_sums => blur.make_row(band, input.height, radius, y, edit @sums, edit out)
      }
    }
    :thicken(input, radius) => thicken.make_row(
      inputs.of(operation, :first, y),
      input.height,
      radius,
      y,
      edit @core,
      edit @marks,
      edit out,
    )
    :reduce(input, factor) =>
      reduce.make_row(inputs.of(operation, :first, y), input.height, factor, y, edit out)
    :overlay(_, _, opacity) => {
      (upper, lower) =
        (inputs.of(operation, :first, y).row(y), inputs.of(operation, :last, y).row(y))
      proof exact.row_is_premultiplied(task.first, y, upper)
      overlay.make_row(upper, lower, opacity, edit out)
    }
    :place(_, _, _, _, opacity) => inputs.place(operation, opacity, y, edit out)
    :crop(_, _, _) => inputs.crop(operation, y, edit out)
    :source | :output(_) => panic("sources and outputs are left to the caller")
  }

  prove is_filtered(out, task.operation, task.first, task.last, y) and @is_ready(task, y + 1)
  proof {
    exact.filters_stay_premultiplied(out, task.operation, task.first, task.last, y)
    unfold @has_made(made + [out], task)
  }
}

// Where one of a strip's filters finds its rows. Each stage has a ring in just one of the two
// lists. `reader` is that filter's own slat.
pub data Inputs { sources: [Source], filters: [Ring], slats: [Slat], reader: Slat }

pub spec fn Inputs.ring_of(self, number: Int) -> Ring {
  require 0 <= number < min(@sources.size, @filters.size)

  if @sources[number].ring.height > 0 { @sources[number].ring } else { @filters[number] }
}

// The rings hold all that the operation declares that it reads, to make a row y of this size.
pub spec fn Inputs.serve(self, operation: Operation, y: Int, row_bytes: Int) -> Bool {
  operation.is_filter()
    and y < 1 << 56
    and @feed(operation, :first, y, row_bytes)
    and @feed(operation, :last, y, row_bytes)
}

pub spec fn Inputs.feed(self, operation: Operation, side: Side, y: Int, row_bytes: Int) -> Bool {
  require operation.is_filter()

  (input, window) = (operation.input(side), operation.window(side))
  @have_window(input, window, y)
    and row_bytes % 4 == 0
    and row_bytes == @reader.size
    and @reader.start % 4 == 0
    and (operation.moves(side)
      or (0 <= y * window.step < input.height
        and is_reduced(@reader.view(window, input.width).size / 4, window.step, row_bytes / 4)))
}

spec fn Inputs.have_window(self, input: Stage, window: Window, y: Int) -> Bool {
  number = input.number
  if number >= min(@sources.size, min(@filters.size, @slats.size)) { return false }
  (ring, slat) = (@ring_of(number), @slats[number])
  view = @reader.view(window, input.width)
  window.is_in_ring(y, ring.height, ring.written, input.height)
    and not ring.is_spoiled
    and view.size % 4 == 0
    and slat.surrounds(view.start, view.size, 0, input.row_bytes())
    and @start_of(number) + slat.size <= ring.row_bytes
    and @grid(input, window).is_premultiplied()
}

// A source's ring has whole rows, and a filter's has just the strip's columns.
pub spec fn Inputs.start_of(self, number: Int) -> Int {
  require 0 <= number < min(@sources.size, @slats.size)

  if @sources[number].ring.height > 0 { @slats[number].start } else { 0 }
}

// A stage's picture, as the reader sees it in this strip.
pub spec fn Inputs.grid(self, stage: Stage, window: Window) -> Grid {
  number = stage.number
  if number >= min(@sources.size, min(@filters.size, @slats.size)) {
    return Grid { picture: [], start: 0, width: 0, height: 0 }
  }

  view = @reader.view(window, stage.width)
  Grid {
    picture: @ring_of(number).picture,
    start: @start_of(number) + max(view.start - @slats[number].start, 0),
    width: view.size / 4,
    height: stage.height,
  }
}

pub spec fn Inputs.task(self, operation: Operation, row_bytes: RowBytes) -> Task {
  require operation is not :source

  Task {
    operation: as_seen_from(operation, @reader.start / 4),
    row_bytes,
    first: @grid(operation.input(:first), operation.window(:first)),
    last: @grid(operation.input(:last), operation.window(:last)),
  }
}

// In a slat that starts at this column, an offset is between the slat's left edge and its view's.
pub spec fn as_seen_from(operation: Operation, left: Size) -> Operation {
  match operation {
    :place(top, bottom, x, y, opacity) => :place(top, bottom, max(x - left, 0), y, opacity)
    :crop(input, x, y) => :crop(input, min(x + left, 0), y)
    else => operation
  }
}

// The band only has the rows that the operation has declared to the planner.
inline fn Inputs.of(self, operation: Operation, side: Side, y: Size) -> Band {
  spec stage = operation.input(side)
  spec window = operation.window(side)
  spec size = @reader.view(window, stage.width).size
  proved require operation.is_filter(), @have_window(stage, window, y)
  proved require size > 0, window.bottom(y) > 0, window.top(y) < stage.height
  claim never panics
  claim result.has_rows(window.top(y), window.bottom(y), stage.height)
  claim result.row_bytes == size and result.grid() == @grid(stage, window)

  span: ProofOnly<Span> = proof_only(
    Span {
      top: max(window.top(y), 0),
      bottom: min(window.bottom(y), stage.height),
      height: stage.height,
    }
  )

  input = operation.input(side)
  view = @reader.view(operation.window(side), input.width)
  source = @sources[input.number].ring
  if source.height > 0 {
    source.band(view.start, view.size, span)
  } else {
    @filters[input.number].band(view.start - @slats[input.number].start, view.size, span)
  }
}

fn Inputs.place(self, operation: Operation, opacity: u8, y: Size, edit out: [u8]) {
  spec task = @task(operation, @reader.size)
  proved require operation is :place(_, _, _, _, given) and given == opacity,
    @serve(operation, y, out.size),
    out.size > 0
  claim never panics
  claim is_filtered(out, task.operation, task.first, task.last, y)

  (upper, lower) = (@moved_row(operation, y), @of(operation, :last, y).row(y))
  overlay.place(upper, @reader.indent(operation.window(:first)), lower, opacity, edit out)
}

fn Inputs.crop(self, operation: Operation, y: Size, edit out: [u8]) {
  spec task = @task(operation, @reader.size)
  proved require operation is :crop(_, _, _), @serve(operation, y, out.size)
  claim never panics
  claim is_filtered(out, task.operation, task.first, task.last, y)

  crop.make_row(@moved_row(operation, y), @reader.indent(operation.window(:first)), edit out)
}

// What the reader's row y has of an input that's moved, which may be nothing.
fn Inputs.moved_row(self, operation: Operation, y: Size) -> [u8] {
  spec grid = @grid(operation.input(:first), operation.window(:first))
  spec input_y = y + operation.window(:first).down
  proved require operation.moves(:first),
    @have_window(operation.input(:first), operation.window(:first), y)
  claim never panics
  claim is_premultiplied(result)
  claim if 0 <= input_y < grid.height { grid.has_row(input_y, result) } else { result.is_empty() }

  (input, window) = (operation.input(:first), operation.window(:first))
  if not 0 <= y + window.down < input.height or @reader.view(window, input.width).size == 0 {
    return []
  }

  row = @of(operation, :first, y).row(y + window.down)
  proof exact.row_is_premultiplied(grid, input_y, row)
  row
}

pub proof fn starts_ready(workspace: Workspace, task: Task) {
  require workspace.is_unused(), workspace.suits(task.operation, task.row_bytes)
  require task.operation.moves(:first)
    or task.operation.window(:first).step > 1
    or task.row_bytes == 4 * task.first.width
  claim workspace.has_made([], task)

  if task.operation is :blur(_, radius) and blur_method(radius, task.row_bytes) is :short_sums {
    short_blur.starts_ready(workspace.short_sums, task.first, radius)
  }
}

// Nothing that a filter has done is undone when its inputs get more rows.
pub proof fn stays_ready(workspace: Workspace, picture: Picture, task: Task, later: Task) {
  require workspace.has_made(picture, task),
    later.operation == task.operation,
    later.row_bytes == task.row_bytes
  require later.first.extends(task.first), later.last.extends(task.last)
  claim workspace.has_made(picture, later)

  prove every y, row in picture {
    is_filtered(row, task.operation, later.first, later.last, y)
  } by {
    exact.row_stays(row, task.operation, task.first, task.last, later.first, later.last, y)
  }

  if task.operation is :blur(_, radius) {
    match blur_method(radius, task.row_bytes) {
      :no_sums => {}
      :short_sums =>
        short_blur.stays_ready(workspace.short_sums, task.first, later.first, radius, picture.size)
      :long_sums => blur.stays_ready(workspace.sums, task.first, later.first, radius, picture.size)
    }
  }

  if task.row_bytes > 0 and task.operation is :thicken(_, radius) {
    thicken.stays_ready(
      workspace.core, workspace.marks, task.first, later.first, radius, picture.size,
    )
  }
}
