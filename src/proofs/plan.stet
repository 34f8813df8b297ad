// Why a layout for pictures that are one row tall suits them at any height.

part of plan

proof fn reaches_as_far(flat: [Node], nodes: [Node], number: Int) {
  require is_flattened(flat, nodes), 0 <= number < nodes.size
  claim reach(flat, number) == reach(nodes, number)
  decreases number

  operation = nodes[number].operation
  if operation is not :source {
    if operation.input(:first).number < number {
      reaches_as_far(flat, nodes, operation.input(:first).number)
    }

    if operation.input(:last).number < number {
      reaches_as_far(flat, nodes, operation.input(:last).number)
    }
  }
}

proof fn suits_any_height(layout: Layout, flat: [Node], nodes: [Node]) {
  spec timings = layout.timetable.timings

  require is_flattened(flat, nodes), layout.suits(flat)

  claim layout.suits(nodes)

  prove every number, node in nodes {
    operation = flat[number].operation
    operation.is_filter() == node.operation.is_filter()
      and (operation is :source) == (node.operation is :source)
      and every side: Side {
        operation is :source
          or (operation.window(side) == node.operation.window(side)
            and operation.input(side).number == node.operation.input(side).number)
      }
  }

  prove every number in 0..nodes.size { reach(flat, number) == reach(nodes, number) } by {
    reaches_as_far(flat, nodes, number)
  }

  prove is_timed(nodes, timings, layout.batch_ticks)
  prove is_cut(nodes, layout.strips)
  prove every slats in layout.strips {
    strip_bytes(flat, timings, slats) == strip_bytes(nodes, timings, slats)
  }
}

proof fn inputs_have_rings(layout: Layout, nodes: [Node]) {
  spec timings = layout.timetable.timings

  require is_timed(nodes, timings, layout.batch_ticks)

  claim every reader, node in nodes {
    every number in 0..nodes.size {
      if node.operation.reads(number) { timings[number].ring_rows > 0 }
    }
  } by {
    prove wiring.is_on_time(nodes, timings, layout.batch_ticks, reader, :first)
    prove wiring.is_on_time(nodes, timings, layout.batch_ticks, reader, :last)
  }
}

proof fn flatten_alike(nodes: List<Node>, others: List<Node>) {
  require is_graph(nodes), is_graph(others), differ_only_in_height(nodes, others)
  claim flattened(nodes) == flattened(others)
}
