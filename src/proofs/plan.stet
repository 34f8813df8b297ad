// Why a layout for pictures that are one row tall suits them at any height.

part of plan

proof fn reaches_as_far(flat: [Node], nodes: [Node], number: Int) {
  require is_flattened(flat, nodes), 0 <= number < nodes.size
  claim reach(flat, number) == reach(nodes, number)
  decreases number

  operation = nodes[number].operation
  if operation is not :source {
    if operation.first_input().number < number {
      reaches_as_far(flat, nodes, operation.first_input().number)
    }

    if operation.last_input().number < number {
      reaches_as_far(flat, nodes, operation.last_input().number)
    }
  }
}

proof fn suits_any_height(layout: Layout, flat: [Node], nodes: [Node]) {
  spec timings = layout.timetable.timings

  require is_flattened(flat, nodes), layout.suits(flat)

  claim layout.suits(nodes)

  prove every number, node in nodes {
    operation = flat[number].operation
    operation.window() == node.operation.window()
      and operation.is_filter() == node.operation.is_filter()
      and every input in 0..number { operation.reads(input) == node.operation.reads(input) }
  }

  prove every number in 0..nodes.size { reach(flat, number) == reach(nodes, number) } by {
    reaches_as_far(flat, nodes, number)
  }

  prove is_timed(nodes, timings, layout.batch_ticks)
  prove is_cut(nodes, timings, layout.strips)
  prove every slats in layout.strips {
    strip_bytes(flat, timings, slats) == strip_bytes(nodes, timings, slats)
  }
}

proof fn flatten_alike(nodes: List<Node>, others: List<Node>) {
  require is_graph(nodes), is_graph(others), differ_only_in_height(nodes, others)
  claim flattened(nodes) == flattened(others)
}
