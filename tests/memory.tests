// What a pipeline really asks the heap for, beside what its plan says.

import rowpipe { Graph, Pipeline, Plan }
import sim

// This is generous for the bookkeeping of nine stages, and less than any one of their buffers.
const bookkeeping = 8000

fn wide_plan(height: Int) -> Plan {
  var graph = Graph.new()
  paint = graph.source(8192, height)
  _ = graph.blur(paint, 50)  // Nothing uses this.
  both = graph.overlay(graph.thicken(paint, 1), graph.blur(graph.blur(paint, 2), 1))
  small = graph.reduce(both, 3)
  Plan.new(graph, [both, small])
}

test "a pipeline allocates what its plan says, at any height" {
  plan = wide_plan(each(1, 1 << 40))
  allocated = sim.bytes_allocated(() => { _ = Pipeline.new(plan, budget: plan.bytes) })
  expect plan.bytes <= allocated <= plan.bytes + bookkeeping
}

test "a refused pipeline allocates no buffer" {
  plan = wide_plan(100)
  allocated = sim.bytes_allocated(() => {
    expect Pipeline.new(plan, budget: plan.bytes - 1) fails :over_budget(_)
  })

  expect allocated <= bookkeeping
}

test "a run allocates nothing" {
  var pipeline = Pipeline.new(wide_plan(12), budget: 1 << 24)
  allocated =
    sim.bytes_allocated(() => pipeline.run((_, _, edit row) => row.fill(9), (_, _, _) => {}))
  expect allocated == 0 and pipeline.status() is :done
}
