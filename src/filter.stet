// Connects each operation to the code that makes its rows, and to the memory that this needs.

import ./blur
import ./crop { Crop }
import ./graph { Operation, RowBytes, Stage, is_reduced }
import ./link { Radius, Window }
import ./marks { Marks, marks_bytes }
import ./overlay
import ./reduce
import ./ring { Band, Ring, Span }
import ./short_blur
import ./source { Source }
import ./thicken

// What a filter works in, apart from the rings. Its size depends on the size of the rows it makes.
pub type Workspace { sums: List<u32>, short_sums: List<u16>, core: List<u8>, marks: List<Marks> }

pub fn Workspace.new(operation: Operation, row_bytes: RowBytes) -> Workspace {
  claim result.size() == workspace_bytes(operation, row_bytes)

  Workspace {
    sums: List.filled(sum_count(operation, row_bytes), u32(0)),
    short_sums: List.filled(short_sum_count(operation, row_bytes), u16(0)),
    core: List.filled(core_size(operation, row_bytes), u8(0)),
    marks: marks.blank(marks_count(operation, row_bytes)),
  }
}

pub spec fn Workspace.size(self) -> Int {
  4 * @sums.size + 2 * @short_sums.size + @core.size + marks_bytes * @marks.size
}

pub fn workspace_bytes(operation: Operation, row_bytes: RowBytes) -> Size {
  4 * sum_count(operation, row_bytes)
    + 2 * short_sum_count(operation, row_bytes)
    + core_size(operation, row_bytes)
    + marks_bytes * marks_count(operation, row_bytes)
}

fn sum_count(operation: Operation, row_bytes: RowBytes) -> Size {
  :blur(_, radius) = operation else return 0
  if is_short_blur(radius, row_bytes) { 0 } else { blur.sum_count(row_bytes, radius) }
}

fn short_sum_count(operation: Operation, row_bytes: RowBytes) -> Size {
  :blur(_, radius) = operation else return 0
  if is_short_blur(radius, row_bytes) { short_blur.sum_count(row_bytes) } else { 0 }
}

// On a very narrow picture, a short blur's margins would take more memory than its 16 bits save.
fn is_short_blur(radius: Radius, row_bytes: RowBytes) -> Bool {
  1 <= radius <= short_blur.max_radius and row_bytes >= 4 * 80
}

fn core_size(operation: Operation, row_bytes: RowBytes) -> Size {
  :thicken(_, radius) = operation else return 0
  thicken.core_size(row_bytes, radius)
}

fn marks_count(operation: Operation, row_bytes: RowBytes) -> Size {
  :thicken(_, radius) = operation else return 0
  thicken.marks_count(row_bytes, radius)
}

// Makes a filter's row y from the rows of the stages before it. `above` is its last row, or none if
// that's still in `out`.
pub fn Workspace.make_row(
  edit self,
  operation: Operation,
  y: Size,
  inputs: Inputs,
  above: [u8]?,
  edit out: [u8],
) {
  proved require inputs.serve(operation, y, out.size)

  match operation {
    :blur(input, radius) if is_short_blur(radius, out.size) => short_blur.make_row(
      inputs.of(input, operation, y),
      input.height,
      radius,
      y,
      edit @short_sums,
      above,
      edit out,
    )
    :blur(input, radius) =>
      blur.make_row(inputs.of(input, operation, y), input.height, radius, y, edit @sums, edit out)
    :thicken(input, radius) => thicken.make_row(
      inputs.of(input, operation, y),
      input.height,
      radius,
      y,
      edit @core,
      edit @marks,
      edit out,
    )
    :reduce(input, factor) =>
      reduce.make_row(inputs.of(input, operation, y), input.height, factor, y, edit out)
    :overlay(top, bottom, opacity) => overlay.make_row(
      inputs.of(top, operation, y).row(y),
      inputs.of(bottom, operation, y).row(y),
      opacity,
      edit out,
    )
    :source | :output(_) => panic("sources and outputs are left to the caller")
  }
}

// Where a strip's filters find their rows. Each stage has a ring in just one of the two lists.
pub data Inputs { sources: [Source], filters: [Ring], crops: [Crop] }

pub spec fn Inputs.ring_of(self, number: Int) -> Ring {
  require 0 <= number < min(@sources.size, @filters.size)

  if @sources[number].ring.height > 0 { @sources[number].ring } else { @filters[number] }
}

// The rings hold all that the operation declares that it reads, to make a row y of this size.
pub spec fn Inputs.serve(self, operation: Operation, y: Int, row_bytes: Int) -> Bool {
  window = operation.window()
  match operation {
    :blur(input, _) | :thicken(input, _) | :reduce(input, _) => @feed(input, window, y, row_bytes)
    :overlay(top, bottom, _) =>
      @feed(top, window, y, row_bytes) and @feed(bottom, window, y, row_bytes)
    :source | :output(_) => false
  }
}

pub spec fn Inputs.feed(self, input: Stage, window: Window, y: Int, row_bytes: Int) -> Bool {
  @have_window(input, window, y)
    and row_bytes % 4 == 0
    and is_reduced(@crops[input.number].size / 4, window.step, row_bytes / 4)
}

spec fn Inputs.have_window(self, input: Stage, window: Window, y: Int) -> Bool {
  number = input.number
  if number >= min(@sources.size, min(@filters.size, @crops.size)) { return false }
  (ring, crop) = (@ring_of(number), @crops[number])
  0 <= y * window.step < input.height
    and window.is_in_ring(y, ring.height, ring.written, input.height)
    and not ring.is_spoiled
    and crop.size % 4 == 0
    and crop.size > 0
    and @start_of(number) + crop.size <= ring.row_bytes
}

// A source's ring has whole rows, and a filter's has just the strip's columns.
pub spec fn Inputs.start_of(self, number: Int) -> Int {
  require 0 <= number < min(@sources.size, @crops.size)

  if @sources[number].ring.height > 0 { @crops[number].start } else { 0 }
}

// The band only has the rows that the operation has declared to the planner.
fn Inputs.of(self, stage: Stage, operation: Operation, y: Size) -> Band {
  spec window = operation.window()
  proved require @have_window(stage, window, y)
  claim never panics
  claim result.has_rows(
    y * window.step - window.above,
    y * window.step + window.below + 1,
    stage.height,
  )
  claim result.row_bytes == @crops[stage.number].size

  span: ProofOnly<Span> = proof_only(
    Span {
      top: max(y * window.step - window.above, 0),
      bottom: min(y * window.step + window.below + 1, stage.height),
      height: stage.height,
    }
  )

  crop = @crops[stage.number]
  source = @sources[stage.number].ring
  if source.height > 0 {
    source.band(crop.start, crop.size, span)
  } else {
    @filters[stage.number].band(0, crop.size, span)
  }
}
