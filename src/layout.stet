// A graph's rings, strips and batches, with an exact count of the bytes that they take.
// sharing.stet chooses among layouts.

import ./filter { workspace_bytes }
import ./graph { Node, is_graph }
import ./pace { Ticks }
import ./refusal { Refusal }
import ./slat { Slat, is_cut }
import ./source
import ./timetable { Timetable, Timing, countable, only_grew }
import ./wiring { has_links, is_timed }

pub type Layout {
  pub readonly timetable: Timetable,
  pub readonly batch_ticks: Ticks,
  // Each strip has a slat of each stage.
  pub readonly strips: List<List<Slat>>,
  // A row that passes between the caller and several strips goes through a buffer of this size.
  pub readonly transit_bytes: Size,
  // What the strips after the first take to keep track of their stages. It's counted so that a
  // budget leaves out little more bookkeeping than it does with one strip.
  pub readonly record_bytes: Size,
  pub readonly bytes: Int,
}

// A slat, a ring and a workspace, without their buffers. plan.tests checks it against the heap.
const record_size = 184

// One strip has all the columns, and a batch is one tick.
internal fn Layout.on_one_core(nodes: [Node], take timetable: Timetable) -> Layout fails Refusal {
  proved require timetable.timings.size == nodes.size, has_links(nodes, timetable.links)
  proved require is_graph(nodes)
  claim if succeeds { result.suits(nodes) and result.timetable == timetable }

  Layout.of(nodes, timetable, 1, [slat.whole(nodes)], 0)
}

// In a batch, a source runs ahead of its readers, and an output waits behind its input.
internal fn Layout.in_batches(
  nodes: [Node],
  timetable: Timetable,
  ticks: Ticks,
  strips: [List<Slat>],
) -> Layout fails Refusal {
  require timetable.timings.size == nodes.size
  proved require is_cut(nodes, strips), has_links(nodes, timetable.links)
  claim if succeeds {
    result.suits(nodes) and only_grew(result.timetable.timings, timetable.timings)
  }

  roomy = timetable.with_slack(ticks, nodes.map(node => node.operation.is_filter()))
  var transit_bytes: Size = 0
  for number, node in nodes {
    if is_in_use(node, roomy.timings[number]) and not node.operation.is_filter() {
      transit_bytes = max(transit_bytes, node.stage.row_bytes())
    }
  }

  Layout.of(nodes, roomy, ticks, strips, transit_bytes)
}

// The same strips and batches, for stages that run at other times.
internal fn Layout.retimed(self, nodes: [Node], take timetable: Timetable) -> Layout fails Refusal {
  proved require @suits(nodes)
  proved require timetable.timings.size == nodes.size, has_links(nodes, timetable.links)
  claim if succeeds { result.suits(nodes) }

  if @strips.size == 1 {
    Layout.of(nodes, timetable, 1, @strips, 0)
  } else {
    Layout.in_batches(nodes, timetable, @batch_ticks, @strips)
  }
}

fn Layout.of(
  nodes: [Node],
  take timetable: Timetable,
  batch_ticks: Ticks,
  take strips: List<List<Slat>>,
  transit_bytes: Size,
) -> Layout fails Refusal {
  proved require is_timed(nodes, timetable.timings, batch_ticks), is_cut(nodes, strips)
  proved require strips.size == 1 or fits_transit(nodes, timetable.timings, transit_bytes)
  claim if succeeds { result.suits(nodes) and result.timetable == timetable }

  timings = timetable.timings
  record_bytes = (strips.size - 1) * nodes.size * record_size
  var bytes = transit_bytes + record_bytes
  bytes = countable(i128(bytes) + count_source_bytes(nodes, timings, strips.size > 1))
  spec shared_bytes = bytes
  for at, slats in strips {
    invariant bytes == shared_bytes + strips[..at].sum(each => strip_bytes(nodes, timings, each))

    bytes = countable(i128(bytes) + count_strip_bytes(nodes, timings, slats))
  }

  Layout { timetable, batch_ticks, strips, transit_bytes, record_bytes, bytes }
}

pub spec fn Layout.suits(self, nodes: [Node]) -> Bool {
  @adds_up(nodes)
    and is_timed(nodes, @timetable.timings, @batch_ticks)
    and is_cut(nodes, @strips)
    and (@strips.size == 1 or fits_transit(nodes, @timetable.timings, @transit_bytes))
}

// Any row that comes in or goes out fits in the transit buffer.
spec fn fits_transit(nodes: [Node], timings: [Timing], transit_bytes: Int) -> Bool {
  every number in 0..min(nodes.size, timings.size) {
    operation = nodes[number].operation
    if operation is :output(_) or (operation is :source and timings[number].ring_rows > 0) {
      nodes[number].stage.row_bytes() <= transit_bytes
    }
  }
}

spec fn Layout.adds_up(self, nodes: [Node]) -> Bool {
  @timetable.timings.size == nodes.size
    and @record_bytes == 184 * (@strips.size - 1) * nodes.size
    and @bytes
      == @transit_bytes
        + @record_bytes
        + sources_bytes(nodes, @timetable.timings, @strips.size > 1)
        + @strips.sum(slats => strip_bytes(nodes, @timetable.timings, slats))
}

// Whether any output depends on the stage.
pub fn is_in_use(node: Node, timing: Timing) -> Bool {
  node.operation is :output(_) or timing.ring_rows > 0
}

// A source has one ring that all the strips read, and a filter has one in each strip.
pub fn source_rows(node: Node, timing: Timing) -> Int {
  if node.operation.is_filter() { 0 } else { timing.ring_rows }
}

pub fn filter_rows(node: Node, timing: Timing) -> Int {
  if node.operation.is_filter() { timing.ring_rows } else { 0 }
}

pub spec fn sources_bytes(nodes: [Node], timings: [Timing], is_shared: Bool) -> Int {
  range_list(0, min(nodes.size, timings.size)).sum(
    number => source_rows(nodes[number], timings[number])
      * source.bytes_per_row(nodes[number].stage.row_bytes(), is_shared)
  )
}

pub spec fn strip_bytes(nodes: [Node], timings: [Timing], slats: [Slat]) -> Int {
  range_list(0, min(nodes.size, min(timings.size, slats.size))).sum(
    number => filter_rows(nodes[number], timings[number]) * slats[number].size
      + workspace_bytes(nodes[number].operation, slats[number].size)
  )
}

fn count_source_bytes(nodes: [Node], timings: [Timing], is_shared: Bool) -> Int fails Refusal {
  require timings.size == nodes.size
  claim if succeeds { result == sources_bytes(nodes, timings, is_shared) }

  var total = 0
  for number, node in nodes {
    rows = i128(source_rows(node, timings[number]))
    total = countable(rows * source.bytes_per_row(node.stage.row_bytes(), is_shared) + total)
  }

  total
}

fn count_strip_bytes(nodes: [Node], timings: [Timing], slats: [Slat]) -> Int fails Refusal {
  require timings.size == nodes.size, slats.size == nodes.size
  claim if succeeds { result == strip_bytes(nodes, timings, slats) }

  var total = 0
  for number, node in nodes {
    (rows, size) = (i128(filter_rows(node, timings[number])), slats[number].size)
    total = countable(rows * size + workspace_bytes(node.operation, size) + total)
  }

  total
}

// What a row of this stage's ring takes, in all the strips together.
internal fn Layout.bytes_per_row(self, node: Node) -> Int {
  if node.operation.is_filter() { return @strips.sum(slats => slats[node.stage.number].size) }
  source.bytes_per_row(node.stage.row_bytes(), @strips.size > 1)
}

// What this stage's rings and workspaces take.
internal fn Layout.bytes_of(self, node: Node) -> Int {
  number = node.stage.number
  @timetable.timings[number].ring_rows * @bytes_per_row(node)
    + @strips.sum(slats => workspace_bytes(node.operation, slats[number].size))
}
