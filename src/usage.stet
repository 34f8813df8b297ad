// Which rows of each picture go into the outputs. Only up and down matter here.

import ./graph { Height, Node, Operation, Side, is_graph }
import ./link { Window }

// Rows `top..bottom` of a picture.
pub data RowRange { top: Size = 0, bottom: Size = 0 } where top <= bottom

pub fn RowRange.has(self, y: Int) -> Bool { @top <= y < @bottom }

fn RowRange.is_empty(self) -> Bool { @top == @bottom }

// The rows of both, and those between them.
fn RowRange.joined(self, other: RowRange) -> RowRange {
  if other.is_empty() { return self }
  if @is_empty() { return other }
  RowRange { top: min(@top, other.top), bottom: max(@bottom, other.bottom) }
}

// The rows that these are made from, in an input of this height.
fn RowRange.in_input(self, window: Window, height: Height) -> RowRange {
  claim every y: Int { result.has(y) == @reads(window, height, y) }

  if @is_empty() { return self }

  top = @top * window.step + window.down - window.above
  bottom = (@bottom - 1) * window.step + window.down + window.below + 1
  RowRange { top: top.clamp(0, height), bottom: bottom.clamp(0, height) }
}

// The windows of these rows reach row y of an input of this height.
pub spec fn RowRange.reads(self, window: Window, height: Int, y: Int) -> Bool {
  not @is_empty() and 0 <= y < height and window.top(@top) <= y < window.bottom(@bottom - 1)
}

// Each output has all of its rows, and each input has all that its readers' rows are made from.
pub spec fn are_enough(used: [RowRange], nodes: [Node]) -> Bool { are_enough_from(used, nodes, 0) }

// Only the readers from `first` on have to be served.
spec fn are_enough_from(used: [RowRange], nodes: [Node], first: Int) -> Bool {
  used.size == nodes.size and every number, node in nodes {
    used[number].bottom <= node.stage.height
      and (node.operation is not :output(_)
        or used[number] == RowRange { bottom: node.stage.height })
      and (number < first
        or (is_served(used, nodes, number, :first) and is_served(used, nodes, number, :last)))
  }
}

pub spec fn is_served(used: [RowRange], nodes: [Node], number: Int, side: Side) -> Bool {
  require 0 <= number < nodes.size, used.size == nodes.size

  operation = nodes[number].operation
  if operation is :source { return true }
  input = operation.input(side)
  input.number < number and every y in 0..input.height {
    if used[number].reads(operation.window(side), input.height, y) { used[input.number].has(y) }
  }
}

// They have all of row y's window that's inside a picture of this height.
pub spec fn has_window(rows: RowRange, window: Window, y: Int, height: Int) -> Bool {
  every input_y in max(window.top(y), 0)..min(window.bottom(y), height) { rows.has(input_y) }
}

// A row that's used is made only from rows that are.
pub proof fn window_is_used(used: [RowRange], nodes: [Node], number: Int, side: Side, y: Int) {
  spec input = nodes[number].operation.input(side)
  spec window = nodes[number].operation.window(side)

  require are_enough(used, nodes), 0 <= number < nodes.size, nodes[number].operation is not :source
  require used[number].top <= y < used[number].bottom

  claim has_window(used[input.number], window, y, input.height)
}

// No picture could do without its first row or its last, since a stage from `first` on reads them.
pub spec fn waste_nothing(used: [RowRange], nodes: [Node], first: Int) -> Bool {
  used.size == nodes.size and every number, rows in used {
    rows.is_empty()
      or nodes[number].operation is :output(_)
      or (is_read(used, nodes, number, rows.top, first)
        and is_read(used, nodes, number, rows.bottom - 1, first))
  }
}

spec fn is_read(used: [RowRange], nodes: [Node], number: Int, y: Int, first: Int) -> Bool {
  any reader in max(first, 0)..min(nodes.size, used.size) {
    reads_row(nodes[reader].operation, :first, used[reader], number, y)
      or reads_row(nodes[reader].operation, :last, used[reader], number, y)
  }
}

spec fn reads_row(operation: Operation, side: Side, rows: RowRange, number: Int, y: Int) -> Bool {
  operation is not :source
    and operation.input(side).number == number
    and rows.reads(operation.window(side), operation.input(side).height, y)
}

// Returns each stage's rows, from the first that's used to the last.
internal fn find_used(nodes: [Node]) -> List<RowRange> {
  proved require is_graph(nodes)
  claim are_enough(result, nodes) and waste_nothing(result, nodes, 0)

  var used = nodes.map(node => {
    if node.operation is :output(_) { RowRange { bottom: node.stage.height } } else { RowRange {} }
  })

  for number in reverse 0..nodes.size {
    // Readers come later in the graph, so all of a stage's uses are known by its turn.
    invariant are_enough_from(used, nodes, number) and waste_nothing(used, nodes, number)

    use_input(edit used, number, :first, nodes)
    use_input(edit used, number, :last, nodes)
  }

  used
}

fn use_input(edit used: [RowRange], number: Size, side: Side, nodes: [Node]) {
  proved require is_graph(nodes), number < nodes.size
  proved require are_enough_from(used, nodes, number + 1), waste_nothing(used, nodes, number)
  claim never panics
  claim are_enough_from(used, nodes, number + 1) and waste_nothing(used, nodes, number)
  claim is_served(used, nodes, number, side)
  claim if is_served(old used, nodes, number, :first) { is_served(used, nodes, number, :first) }

  operation = nodes[number].operation
  if operation is :source { return }
  input = operation.input(side)
  rows = used[number].in_input(operation.window(side), input.height)
  used[input.number] = used[input.number].joined(rows)
}
