// Which rows of each picture go into the outputs. Only up and down matter here.

import ./graph { Height, Node }
import ./link { Window }

// Rows `top..bottom` of a picture.
pub data RowRange { top: Size = 0, bottom: Size = 0 }

pub fn RowRange.has(self, y: Int) -> Bool { @top <= y < @bottom }

fn RowRange.is_empty(self) -> Bool { @bottom <= @top }

// The rows of both, and those between them.
fn RowRange.joined(self, other: RowRange) -> RowRange {
  if other.is_empty() { return self }
  if @is_empty() { return other }
  RowRange { top: min(@top, other.top), bottom: max(@bottom, other.bottom) }
}

// The rows that these are made from, in an input of this height.
fn RowRange.in_input(self, window: Window, height: Height) -> RowRange {
  if @is_empty() { return self }

  top = @top * window.step + window.down - window.above
  bottom = (@bottom - 1) * window.step + window.down + window.below + 1
  RowRange { top: top.clamp(0, height), bottom: bottom.clamp(0, height) }
}

// Returns each stage's rows, from the first that's used to the last.
internal fn find_used(nodes: [Node]) -> List<RowRange> {
  var used = nodes.map(node => {
    if node.operation is :output(_) { RowRange { bottom: node.stage.height } } else { RowRange {} }
  })

  // Readers come later in the graph, so all of a stage's uses are known by its turn.
  for number, node in reverse nodes {
    for side in node.operation.sides() {
      input = node.operation.input(side)
      rows = used[number].in_input(node.operation.window(side), input.height)
      used[input.number] = used[input.number].joined(rows)
    }
  }

  used
}
