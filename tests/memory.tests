// What a pipeline really asks the heap for, beside what its plan says.

import rowpipe { Graph, Pipeline, Plan }
import sim

fn expect_planned_allocation(plan: Plan, most_bookkeeping: Int) {
  allocated = sim.bytes_allocated(() => { _ = Pipeline.new(plan, budget: plan.bytes) })
  expect plan.bytes <= allocated <= plan.bytes + most_bookkeeping
}

fn expect_run_to_allocate_nothing(plan: Plan) {
  var pipeline = Pipeline.new(plan, budget: plan.bytes)
  allocated =
    sim.bytes_allocated(() => pipeline.run((_, _, edit row) => row.fill(9), (_, _, _) => {}))
  expect allocated == 0 and pipeline.status() is :done
}

// README.md allows 1 KB for each strip and each stage, and an output counts as a stage.
fn promised_bookkeeping(stages: Int, strips: Int) -> Int { 1000 * (stages + strips) }

// This is generous for the bookkeeping of nine stages, and less than any one of their buffers.
const bookkeeping = 8000

fn wide_plan(height: Int) -> Plan {
  var graph = Graph.new()
  paint = graph.source(8192, height)
  _ = graph.blur(paint, 50)  // Nothing uses this.
  both = graph.overlay(graph.thicken(paint, 1), graph.blur(graph.blur(paint, 2), 1))
  small = graph.reduce(both, 3)
  Plan.new(graph, [both, small])
}

test "a pipeline allocates what its plan says, at any height" {
  plan = wide_plan(each(1, 1 << 40))
  expect_planned_allocation(plan, bookkeeping)
}

test "a refused pipeline allocates no buffer" {
  plan = wide_plan(100)
  allocated = sim.bytes_allocated(() => {
    expect Pipeline.new(plan, budget: plan.bytes - 1) fails :over_budget(_)
  })

  expect allocated <= bookkeeping
}

test "a run allocates nothing" { expect_run_to_allocate_nothing(wide_plan(12)) }

// Eight short blurs save enough to pay for strips: 4 of them at the first width, and 32 at the
// last.
test "a pipeline in strips allocates what its plan says, and its run nothing more" {
  (width, strips) = each((4096, 4), (66_000, 32))
  var graph = Graph.new()
  paint = graph.source(width, 2)
  var soft = paint
  for _ in 0..8 { soft = graph.blur(soft, 1) }
  plan = Plan.new(graph, [soft])
  expect plan.ring_rows(paint) > 3  // It has room for a batch, so there are strips.

  expect_planned_allocation(plan, promised_bookkeeping(stages: 10, strips: strips))
  expect_run_to_allocate_nothing(plan)
}

test "thickenings in strips allocate what their plan says" {
  var graph = Graph.new()
  paint = graph.source(66_000, 2)
  var bold = paint
  for _ in 0..10 { bold = graph.thicken(bold, 1) }
  plan = Plan.new(graph, [bold])
  expect plan.ring_rows(paint) > 3  // It has room for a batch, so there are strips: 32 of them.

  expect_planned_allocation(plan, promised_bookkeeping(stages: 12, strips: 32))
}

test "pieces and a frame in strips allocate what their plan says, and their run nothing more" {
  factor = each(1, 2, 3, 100)
  var graph = Graph.new()
  paint = graph.source(8192, 2)
  var full = paint, sign = paint
  for at in 0..8 {
    sign = graph.source(600, 2)
    piece = graph.reduce(graph.blur(sign, 1), factor)
    full = graph.place(piece, graph.blur(full, 1), 1000 * at, 0)
  }

  frame = graph.crop(full, 253, 0, 7680, 2)
  plan = Plan.new(graph, [frame])
  expect plan.ring_rows(sign) > 3  // It has room for a batch, so there are strips.

  expect_planned_allocation(plan, promised_bookkeeping(stages: frame.number + 2, strips: 4))
  expect_run_to_allocate_nothing(plan)
}

test "a batch's bookkeeping doesn't grow with how much a logo is reduced" {
  var graph = Graph.new()
  var full = graph.source(8192, 2)
  for _ in 0..8 { full = graph.blur(full, 1) }
  full = graph.place(graph.reduce(graph.source(2048, 20), each(64, 2048)), full, 100, 0)
  plan = Plan.new(graph, [full])
  expect plan.ring_rows(full) == 4  // It has room for a whole batch, so there are strips.

  expect_planned_allocation(plan, promised_bookkeeping(stages: full.number + 2, strips: 4))
}
