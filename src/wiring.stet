// What the parts of a plan have to agree on. Only claims use this.

import ./graph { Node, Operation, Side }
import ./link { Link }
import ./pace { Ticks }
import ./timetable { Timing, fits_batch, serves }

// The planner is told of every read, with the window that its operation declares.
pub spec fn has_links(nodes: [Node], links: [Link]) -> Bool {
  every reader, node in nodes {
    every side: Side { has_link(links, reader, node.operation, side) }
  }
}

pub spec fn has_link(links: [Link], reader: Int, operation: Operation, side: Side) -> Bool {
  if operation is :source { return true }
  (producer, window) = (operation.input(side).number, operation.window(side))
  links.any(link => link.producer == producer and link.reader == reader and link.window == window)
}

// Every ring serves its readers when turns are taken in batches of `ticks`. Only the filters keep
// the timetable's order, so any other read may be up to a batch late.
pub spec fn is_timed(nodes: [Node], timings: [Timing], ticks: Ticks) -> Bool {
  timings.size == nodes.size and every reader in 0..nodes.size {
    every side: Side { is_on_time(nodes, timings, ticks, reader, side) }
  }
}

pub spec fn is_on_time(
  nodes: [Node],
  timings: [Timing],
  ticks: Ticks,
  reader: Int,
  side: Side,
) -> Bool {
  require 0 <= reader < nodes.size, timings.size == nodes.size

  operation = nodes[reader].operation
  if operation is :source { return true }
  (producer, window) = (operation.input(side).number, operation.window(side))
  if producer >= reader { return false }
  is_in_order = nodes[producer].operation.is_filter() and operation.is_filter()
  serves(timings[producer], timings[reader], window)
    and (is_in_order or fits_batch(timings[producer], timings[reader], window, ticks))
}

// A stage makes all of its rows, in a ring unless it's an output. Or else it's a source that makes
// none, and nothing reads it.
pub spec fn has_heights(nodes: [Node], timings: [Timing], heights: [Size]) -> Bool {
  timings.size == nodes.size and heights.size == nodes.size and every number in 0..nodes.size {
    if heights[number] == 0 {
      nodes[number].operation is :source
        and every node in nodes { not node.operation.reads(number) }
    } else {
      heights[number] == nodes[number].stage.height
        and (nodes[number].operation is :output(_) or timings[number].ring_rows > 0)
    }
  }
}
