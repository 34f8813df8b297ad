// Connects each operation to the code that makes its rows, and to the memory that this needs.

import ./blur
import ./crop { Crop }
import ./graph { Operation, RowBytes, Stage }
import ./link { Radius }
import ./marks { Marks, marks_bytes }
import ./overlay
import ./reduce
import ./ring { Band, Ring }
import ./short_blur
import ./source { Source }
import ./thicken

// What a filter works in, apart from the rings. Its size depends on the size of the rows it makes.
pub type Workspace { sums: List<u32>, short_sums: List<u16>, core: List<u8>, marks: List<Marks> }

pub fn Workspace.new(operation: Operation, row_bytes: RowBytes) -> Workspace {
  claim result.size() == workspace_bytes(operation, row_bytes)

  Workspace {
    sums: List.filled(sum_count(operation, row_bytes), u32(0)),
    short_sums: List.filled(short_sum_count(operation, row_bytes), u16(0)),
    core: List.filled(core_size(operation, row_bytes), u8(0)),
    marks: marks.blank(marks_count(operation, row_bytes)),
  }
}

pub spec fn Workspace.size(self) -> Int {
  4 * @sums.size + 2 * @short_sums.size + @core.size + marks_bytes * @marks.size
}

pub fn workspace_bytes(operation: Operation, row_bytes: RowBytes) -> Size {
  4 * sum_count(operation, row_bytes)
    + 2 * short_sum_count(operation, row_bytes)
    + core_size(operation, row_bytes)
    + marks_bytes * marks_count(operation, row_bytes)
}

fn sum_count(operation: Operation, row_bytes: RowBytes) -> Size {
  :blur(_, radius) = operation else return 0
  if is_short_blur(radius, row_bytes) { 0 } else { blur.sum_count(row_bytes, radius) }
}

fn short_sum_count(operation: Operation, row_bytes: RowBytes) -> Size {
  :blur(_, radius) = operation else return 0
  if is_short_blur(radius, row_bytes) { short_blur.sum_count(row_bytes) } else { 0 }
}

// On a very narrow picture, a short blur's margins would take more memory than its 16 bits save.
fn is_short_blur(radius: Radius, row_bytes: RowBytes) -> Bool {
  1 <= radius <= short_blur.max_radius and row_bytes >= 4 * 80
}

fn core_size(operation: Operation, row_bytes: RowBytes) -> Size {
  :thicken(_, radius) = operation else return 0
  thicken.core_size(row_bytes, radius)
}

fn marks_count(operation: Operation, row_bytes: RowBytes) -> Size {
  :thicken(_, radius) = operation else return 0
  thicken.marks_count(row_bytes, radius)
}

// Makes a filter's row y from the rows of the stages before it. `above` is its last row, or none if
// that's still in `out`.
pub fn Workspace.make_row(
  edit self,
  operation: Operation,
  y: Size,
  inputs: Inputs,
  above: [u8]?,
  edit out: [u8],
) {
  match operation {
    :blur(input, radius) if is_short_blur(radius, out.size) => short_blur.make_row(
      inputs.of(input),
      input.height,
      radius,
      y,
      edit @short_sums,
      above,
      edit out,
    )
    :blur(input, radius) =>
      blur.make_row(inputs.of(input), input.height, radius, y, edit @sums, edit out)
    :thicken(input, radius) =>
      thicken.make_row(inputs.of(input), input.height, radius, y, edit @core, edit @marks, edit out)
    :reduce(input, factor) => reduce.make_row(inputs.of(input), input.height, factor, y, edit out)
    :overlay(top, bottom, opacity) =>
      overlay.make_row(inputs.of(top).row(y), inputs.of(bottom).row(y), opacity, edit out)
    :source | :output(_) => panic("sources and outputs are left to the caller")
  }
}

// Where a strip's filters find their rows. Each stage has a ring in just one of the two lists.
pub data Inputs { sources: [Source], filters: [Ring], crops: [Crop] }

fn Inputs.of(self, stage: Stage) -> Band {
  crop = @crops[stage.number]
  source = @sources[stage.number].ring
  if source.height > 0 {
    source.band(crop.start, crop.size)
  } else {
    @filters[stage.number].band(0, crop.size)
  }
}
