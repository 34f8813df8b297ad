// What a graph will need, worked out before any pixels are allocated.

import ./graph { Graph, Node, Stage, nodes_with_outputs }
import ./layout { Layout }
import ./link { Link }
import ./refusal { Refusal }
import ./timetable { Timetable }

pub type Plan {
  internal readonly nodes: List<Node>,
  // How many rows each stage makes: all of its picture's, or none if no output depends on it.
  internal readonly heights: List<Size>,
  internal readonly layout: Layout,
  // The size of all the buffers that a pipeline will allocate.
  pub readonly bytes: Int,
}
  claim @bytes == @layout.bytes and @layout.adds_up(@nodes)

// Plans the stages that the outputs depend on. The others get no memory, and are never run.
pub fn Plan.new(graph: Graph, outputs: [Stage]) -> Plan fails Refusal {
  var nodes = nodes_with_outputs(graph, outputs), links = List<Link>()
  heights = heights_to_make(nodes)
  for reader, edit node in nodes {
    // What isn't needed becomes a source of no rows, which reads nothing and has no workspace.
    if heights[reader] == 0 { node.operation = :source }
    for input in node.operation.inputs() {
      links.push(Link { producer: input.number, reader, window: node.operation.window() })
    }
  }

  // allow(slow-guard): The links are checked once for each plan.
  timetable = Timetable.new(nodes.map(node => node.stage.row_bytes()), links)
  layout = Layout.new(nodes, timetable)
  Plan { bytes: layout.bytes, nodes, heights, layout }
}

// How many of its rows a stage remembers.
pub fn Plan.ring_rows(self, stage: Stage) -> Int {
  require @nodes.get(stage.number)?.stage == stage

  @layout.timetable.timings[stage.number].ring_rows
}

fn heights_to_make(nodes: [Node]) -> List<Size> {
  var heights = List<Size>.filled(nodes.size, 0)
  for number, node in reverse nodes {
    if node.operation is :output(_) { heights[number] = node.stage.height }
    if heights[number] == 0 { continue }
    for input in node.operation.inputs() { heights[input.number] = input.height }
  }

  heights
}
