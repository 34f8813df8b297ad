// Connects each operation to the code that makes its rows, and to the memory that this needs.

import ./blur
import ./graph { Operation }
import ./overlay
import ./reduce
import ./ring { Ring }
import ./thicken

// What a filter works in, apart from the rings.
pub type Workspace { sums: List<u32>, scratch: List<u8> }

pub fn Workspace.new(operation: Operation) -> Workspace {
  claim result.size() == workspace_bytes(operation)

  Workspace {
    sums: List.filled(sum_count(operation), u32(0)),
    scratch: List.filled(scratch_size(operation), u8(0)),
  }
}

pub spec fn Workspace.size(self) -> Int { 4 * @sums.size + @scratch.size }

pub fn workspace_bytes(operation: Operation) -> Size {
  4 * sum_count(operation) + scratch_size(operation)
}

fn sum_count(operation: Operation) -> Size {
  match operation {
    :blur(input, radius) => blur.sum_count(input.row_bytes(), radius)
    :reduce(input, factor) => reduce.sum_count(input.row_bytes(), factor)
    :source | :thicken(_, _) | :overlay(_, _, _) | :output(_) => 0
  }
}

fn scratch_size(operation: Operation) -> Size {
  if operation is :thicken(input, radius) {
    thicken.scratch_size(input.row_bytes(), radius)
  } else {
    0
  }
}

// Makes a filter's row y from the rings of the stages before it.
pub fn Workspace.make_row(edit self, operation: Operation, y: Size, rings: [Ring], edit out: [u8]) {
  match operation {
    :blur(input, radius) =>
      blur.make_row(rings[input.number], input.height, radius, y, edit @sums, edit out)
    :thicken(input, radius) =>
      thicken.make_row(rings[input.number], input.height, radius, y, edit @scratch, edit out)
    :reduce(input, factor) =>
      reduce.make_row(rings[input.number], input.height, factor, y, edit @sums, edit out)
    :overlay(top, bottom, opacity) =>
      overlay.make_row(rings[top.number].row(y), rings[bottom.number].row(y), opacity, edit out)
    :source | :output(_) => panic("sources and outputs are left to the caller")
  }
}
