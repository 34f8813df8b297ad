// What a graph will need, worked out before any pixels are allocated.

part proofs/plan

import ./delays
import ./graph {
  Graph, Node, Operation, Side, Stage, flattened, has_outputs, is_flattened, is_graph,
  nodes_with_outputs,
}
import ./layout { Layout, strip_bytes }
import ./link { Link }
import ./refusal { Refusal }
import ./sharing
import ./slat { is_cut, reach }
import ./usage { RowRange, are_enough, find_used, waste_nothing }
import ./wiring { has_heights, has_links, is_timed }

pub type Plan {
  internal readonly nodes: List<Node>,
  // How many rows each stage makes: all of its picture's, or none if no output depends on it.
  internal readonly heights: List<Size>,
  // The rows of each stage that the outputs use.
  internal readonly used: List<RowRange>,
  internal readonly layout: Layout,
  // The size of all the buffers that a pipeline will allocate.
  pub readonly bytes: Int,
}
  claim @bytes == @layout.bytes and @layout.suits(@nodes)
  claim is_graph(@nodes) and has_heights(@nodes, @layout.timetable.timings, @heights)
  claim are_enough(@used, @nodes) and waste_nothing(@used, @nodes, 0)

// Plans the stages that the outputs depend on. The others get no buffers, and are never run.
pub fn Plan.new(graph: Graph, outputs: [Stage]) -> Plan fails Refusal {
  claim if succeeds { lay_out(flattened(result.nodes)) == result.layout }

  // Just these outputs are planned, once each, and each stage that's run does what the graph says.
  claim if succeeds { has_outputs(result.nodes, outputs) }
  claim if succeeds {
    graph.nodes.size <= result.nodes.size and every number, node in graph.nodes {
      result.heights[number] == 0 or result.nodes[number] == node
    }
  }

  all = nodes_with_outputs(graph, outputs)
  heights = heights_to_make(all)

  // What isn't needed becomes a source of no rows, which reads nothing and has no workspace.
  nodes = List.filled_by(all.size, number => {
    if heights[number] == 0 { Node { ..all[number], operation: :source } } else { all[number] }
  })

  prove is_graph(nodes)
  flat = flattened(nodes)
  layout = lay_out(flat)
  proof suits_any_height(layout, flat, nodes)
  proof inputs_have_rings(layout, nodes)
  prove has_heights(nodes, layout.timetable.timings, heights)
  Plan { bytes: layout.bytes, used: find_used(nodes), nodes, heights, layout }
}

// This is only given flattened graphs, so nothing that it decides can depend on a height.
// delays.stet explains the order of its steps.
fn lay_out(nodes: [Node]) -> Layout fails Refusal {
  proved require is_graph(nodes)
  claim if succeeds { result.suits(nodes) }

  // allow(slow-guard): The links are checked once for each plan.
  guess = delays.first_guess(nodes.map(node => node.stage.row_bytes()), links_between(nodes))
  layout = sharing.choose_layout(nodes, guess)
  delays.with_cheapest_waits(layout, nodes, guess)
}

// A taller picture takes no more memory, and nor does it matter which sources can skip.
pub proof fn bytes_ignore_heights(graph: Graph, outputs: [Stage], other: Graph, others: [Stage]) {
  claim if Plan.new(graph, outputs) returns short and Plan.new(other, others) returns tall {
    if differ_only_in_height(short.nodes, tall.nodes) {
      short.bytes == tall.bytes and short.layout == tall.layout
    }
  }

  if Plan.new(graph, outputs) returns short and Plan.new(other, others) returns tall {
    if differ_only_in_height(short.nodes, tall.nodes) { flatten_alike(short.nodes, tall.nodes) }
  }
}

// This doesn't use `flattened`, so that a height which that left in would fail the proof. It
// doesn't compare `can_skip`, so that may differ too.
spec fn differ_only_in_height(nodes: [Node], others: [Node]) -> Bool {
  nodes.size == others.size and every number, node in nodes {
    other = others[number]
    node.stage.width == other.stage.width and does_the_same(node.operation, other.operation)
  }
}

spec fn does_the_same(operation: Operation, other: Operation) -> Bool {
  match (operation, other) {
    (:source, :source) => true
    (:blur(input, amount), :blur(twin, twin_amount))
      | (:thicken(input, amount), :thicken(twin, twin_amount)) =>
        input.number == twin.number and amount == twin_amount
    (:reduce(input, factor), :reduce(twin, twin_factor)) =>
      input.number == twin.number and factor == twin_factor
    (:overlay(top, bottom, opacity), :overlay(twin_top, twin_bottom, twin_opacity)) => top.number
        == twin_top.number
      and bottom.number == twin_bottom.number
      and opacity == twin_opacity
    (:place(top, bottom, x, y, opacity), :place(twin_top, twin_bottom, _, _, _)) => top.number
        == twin_top.number
      and bottom.number == twin_bottom.number
      and other == :place(twin_top, twin_bottom, x, y, opacity)
    (:crop(input, x, y), :crop(twin, twin_x, twin_y)) =>
      input.number == twin.number and x == twin_x and y == twin_y
    (:output(input), :output(twin)) => input.number == twin.number
    else => false
  }
}

// How many of its rows a stage remembers.
pub fn Plan.ring_rows(self, stage: Stage) -> Int {
  require @nodes.get(stage.number)?.stage == stage

  @layout.timetable.timings[stage.number].ring_rows
}

// The rows that a source is asked for.
internal fn Plan.rows_to_ask(self, number: Size) -> RowRange {
  require number < @nodes.size
  claim if @nodes[number].can_skip { result == @used[number] }

  // A source that can't skip is asked for every row, if an output depends on it.
  claim if not @nodes[number].can_skip and @heights[number] > 0 {
    result.top == 0 and result.bottom == @nodes[number].stage.height
  }

  if @nodes[number].can_skip { @used[number] } else { RowRange { bottom: @heights[number] } }
}

fn heights_to_make(nodes: [Node]) -> List<Size> {
  proved require is_graph(nodes)
  claim result.size == nodes.size and every number in 0..nodes.size {
    is_needed = nodes[number].operation is :output(_) or is_read(nodes, result, number, 0)
    result[number] == if is_needed { nodes[number].stage.height } else { 0 }
  }

  var heights = List<Size>.filled(nodes.size, 0)
  for number, node in reverse nodes {
    invariant heights.size == nodes.size and every other in 0..nodes.size {
      is_needed = (other >= number and nodes[other].operation is :output(_))
        or is_read(nodes, heights, other, number)
      heights[other] == if is_needed { nodes[other].stage.height } else { 0 }
    }

    if node.operation is :output(_) { heights[number] = node.stage.height }
    if heights[number] == 0 { continue }
    for input in node.operation.inputs() { heights[input.number] = input.height }
  }

  heights
}

// Whether a stage from `first` on has rows to make, and reads this one.
spec fn is_read(nodes: [Node], heights: [Size], number: Int, first: Int) -> Bool {
  any reader in max(first, 0)..min(nodes.size, heights.size) {
    heights[reader] > 0 and nodes[reader].operation.reads(number)
  }
}

fn links_between(nodes: [Node]) -> List<Link> {
  claim has_links(nodes, result)

  var links = List<Link>()
  for reader, node in nodes {
    for side in node.operation.sides() {
      links.push(Link {
        producer: node.operation.input(side).number,
        reader,
        window: node.operation.window(side),
        is_piece: node.operation is :place(_, _, _, _, _) and side is :first,
        is_moved: node.operation.moves(side),
      })
    }
  }

  links
}
