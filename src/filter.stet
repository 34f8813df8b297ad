// Connects each operation to the code that makes its rows, and to the memory that this needs.

import ./blur
import ./graph { Operation, Stage }
import ./link { Radius }
import ./marks { Marks, marks_bytes }
import ./overlay
import ./reduce
import ./ring { Ring }
import ./short_blur
import ./thicken

// What a filter works in, apart from the rings.
pub type Workspace { sums: List<u32>, short_sums: List<u16>, core: List<u8>, marks: List<Marks> }

pub fn Workspace.new(operation: Operation) -> Workspace {
  claim result.size() == workspace_bytes(operation)

  Workspace {
    sums: List.filled(sum_count(operation), u32(0)),
    short_sums: List.filled(short_sum_count(operation), u16(0)),
    core: List.filled(core_size(operation), u8(0)),
    marks: List.filled(marks_count(operation), Marks.new()),
  }
}

pub spec fn Workspace.size(self) -> Int {
  4 * @sums.size + 2 * @short_sums.size + @core.size + marks_bytes * @marks.size
}

pub fn workspace_bytes(operation: Operation) -> Size {
  4 * sum_count(operation)
    + 2 * short_sum_count(operation)
    + core_size(operation)
    + marks_bytes * marks_count(operation)
}

fn sum_count(operation: Operation) -> Size {
  match operation {
    :blur(input, radius) if is_short_blur(input, radius) => 0
    :blur(input, radius) => blur.sum_count(input.row_bytes(), radius)
    :source | :thicken(_, _) | :reduce(_, _) | :overlay(_, _, _) | :output(_) => 0
  }
}

fn short_sum_count(operation: Operation) -> Size {
  if operation is :blur(input, radius) and is_short_blur(input, radius) {
    short_blur.sum_count(input.row_bytes())
  } else {
    0
  }
}

// On a very narrow picture, a short blur's margins would take more memory than its 16 bits save.
fn is_short_blur(input: Stage, radius: Radius) -> Bool {
  1 <= radius <= short_blur.max_radius and input.width >= 80
}

fn core_size(operation: Operation) -> Size {
  if operation is :thicken(input, radius) {
    thicken.core_size(input.row_bytes(), radius)
  } else {
    0
  }
}

fn marks_count(operation: Operation) -> Size {
  if operation is :thicken(input, radius) {
    thicken.marks_count(input.row_bytes(), radius)
  } else {
    0
  }
}

// Makes a filter's row y from the rings of the stages before it. `above` is its last row, or
// none if that's still in `out`.
pub fn Workspace.make_row(
  edit self,
  operation: Operation,
  y: Size,
  rings: [Ring],
  above: [u8]?,
  edit out: [u8],
) {
  match operation {
    :blur(input, radius) if is_short_blur(input, radius) => short_blur.make_row(
      rings[input.number],
      input.height,
      radius,
      y,
      edit @short_sums,
      above,
      edit out,
    )
    :blur(input, radius) =>
      blur.make_row(rings[input.number], input.height, radius, y, edit @sums, edit out)
    :thicken(input, radius) => thicken.make_row(
      rings[input.number],
      input.height,
      radius,
      y,
      edit @core,
      edit @marks,
      edit out,
    )
    :reduce(input, factor) =>
      reduce.make_row(rings[input.number], input.height, factor, y, edit out)
    :overlay(top, bottom, opacity) =>
      overlay.make_row(rings[top.number].row(y), rings[bottom.number].row(y), opacity, edit out)
    :source | :output(_) => panic("sources and outputs are left to the caller")
  }
}
