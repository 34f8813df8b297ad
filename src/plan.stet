// What a graph will need, worked out before any pixels are allocated.

import ./graph { Graph, Node, Stage, nodes_with_outputs }
import ./link { Link }
import ./refusal { Refusal }
import ./timetable { Timetable }

pub type Plan {
  internal readonly nodes: List<Node>,
  // How many rows each stage makes: all of its picture's, or none if no output depends on it.
  internal readonly heights: List<Size>,
  internal readonly timetable: Timetable,
  // The size of all the buffers that a pipeline will allocate.
  pub readonly bytes: Int,
}

// Plans the stages that the outputs depend on. The others get no memory, and are never run.
pub fn Plan.new(graph: Graph, outputs: [Stage]) -> Plan fails Refusal {
  nodes = nodes_with_outputs(graph, outputs)
  heights = heights_to_make(nodes)
  var links = List<Link>()
  for reader, node in nodes {
    if heights[reader] == 0 { continue }
    for input in node.operation.inputs() {
      links.push(Link { producer: input.number, reader, window: node.operation.window() })
    }
  }

  row_bytes = nodes.map(node => node.stage.row_bytes())
  timetable = Timetable.new(row_bytes, links)
  Plan { nodes, heights, timetable, bytes: timetable.ring_bytes(row_bytes) }
}

// How many of its rows a stage remembers.
pub fn Plan.ring_rows(self, stage: Stage) -> Int {
  require @nodes.get(stage.number)?.stage == stage

  @timetable.timings[stage.number].ring_rows
}

fn heights_to_make(nodes: [Node]) -> List<Size> {
  var heights = List<Size>.filled(nodes.size, 0)
  for number, node in reverse nodes {
    if node.operation is :output(_) { heights[number] = node.stage.height }
    if heights[number] == 0 { continue }
    for input in node.operation.inputs() { heights[input.number] = input.height }
  }

  heights
}
