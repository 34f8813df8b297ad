// Runs pictures of a studio's size, which are too large for the whole-picture model.

import random
import rowpipe { Graph, Pipeline, Plan }

const width = 4099
const period = 6

// Runs a branching graph on a picture that repeats every `period` rows. Returns the bytes it took.
fn stream(height: Int, write: fn(Int, [u8])) -> Int {
  var rng = random.new(1)
  var pattern = List.filled_by(4 * width * period, _ => u8(rng.below(256)))
  rowpipe.premultiply(edit pattern)

  var graph = Graph.new()
  paint = graph.source(width, height)
  glow = graph.blur(graph.blur(paint, 8), 3)
  both = graph.overlay(graph.thicken(paint, 2), glow, 160)
  small = graph.reduce(graph.reduce(both, 2), 3)
  plan = Plan.new(graph, [small])
  var pipeline = Pipeline.new(plan, budget: 1 << 20)
  pipeline.run(
    read: (_, y, edit row) => row.copy_from(pattern[y % period * row.size..][..row.size]),
    write: (_, y, row) => write(y, row),
  )

  plan.bytes
}

// A long pan has the top and the bottom of a short one, and its middle row all the way between.
fn check_long_pan() {
  var short = List<List<u8>>(), rows = 0
  short_bytes = stream(21 * period, (_, row) => short.push(copy row))

  count = 3000
  long_bytes = stream(count * period, (y, row) => {
    twin = if y < 10 { y } else if y >= count - 10 { y - count + 21 } else { 10 }
    if y != rows or row != short[twin] { panic("row {y} of the long pan is wrong") }
    rows += 1
  })

  if rows != count { panic("the long pan has {rows} rows") }
  if long_bytes != short_bytes { panic("the long pan took more memory") }
}

// An even factor's average is exactly halfway between two levels, and an odd one's is a hair above.
// At 4200, a block's total doesn't fit in 32 bits.
fn check_vast_reduction(factor: Int) {
  var graph = Graph.new(), dot = List<u8>()
  paint = graph.source(factor, factor)
  small = graph.reduce(paint, factor)
  var pipeline = Pipeline.new(Plan.new(graph, [small]), budget: 1 << 27)

  // Half of the rows, rounded down, are one step darker.
  pipeline.run(
    read: (_, y, edit row) => row.fill(u8(255 - y % 2)),
    write: (_, _, row) => dot.extend(row),
  )

  if dot != [255; 4] { panic("reducing by {factor} gave {dot}") }
}

fn main() {
  check_long_pan()
  for factor in [2896, 2897, 4200] { check_vast_reduction(factor) }
}
