import sim
import tasks

test "rows are asked for and handed back one at a time" {
  var graph = Graph.new()
  paint = graph.source(1, 2)
  var pipeline = Pipeline.new(Plan.new(graph, [paint, paint]), budget: 4), row = [u8(0); 4]
  for y in 0..2 {
    expect pipeline.status() == :needs(paint, y)
    expect pipeline.pull(paint, edit row) fails :out_of_turn
    pipeline.push(paint, [u8(y), 2, 3, 4])

    expect pipeline.status() == :ready(paint, y)
    expect pipeline.push(paint, row) fails :out_of_turn
    pipeline.pull(paint, edit row)
    expect row == [u8(y), 2, 3, 4]
  }

  expect pipeline.status() is :done
  expect pipeline.push(paint, [0, 0, 0, 0]) fails :out_of_turn
}

test "a graph is refused if it's one byte over its budget" {
  var graph = Graph.new()
  paint = graph.source(100, 100)
  plan = Plan.new(graph, [paint])
  expect Pipeline.new(plan, budget: 400) succeeds
  expect Pipeline.new(plan, budget: 399) fails :over_budget(OverBudget { needed: 400, budget: 399 })
}

test "a graph that no machine could hold is refused without allocating it" {
  var graph = Graph.new()
  vast = graph.source(1 << 46, 1)
  expect Pipeline.new(Plan.new(graph, [vast]), budget: 1 << 30) fails :over_budget(_)
}

test "a graph with no outputs runs in no bytes, and neither reads nor writes" {
  var graph = Graph.new(), reads = 0
  _ = graph.source(8192, 60_000)
  var pipeline = Pipeline.new(Plan.new(graph, []), budget: 0), writes = 0
  pipeline.run((_, _, edit _) => { reads += 1 }, (_, _, _) => { writes += 1 })
  expect reads == 0 and writes == 0
}

test "a refused row can be supplied again" {
  var graph = Graph.new()
  (paint, other) = (graph.source(2, 1), graph.source(2, 1))
  var pipeline = Pipeline.new(Plan.new(graph, [paint]), budget: 8)
  expect pipeline.push(other, [0; 8]) fails :out_of_turn
  expect pipeline.push(paint, [0; 4]) fails :wrong_size(8)
  expect pipeline.push(paint, [0, 0, 0, 0, 9, 9, 9, 8]) fails :not_premultiplied(1, 0)
  pipeline.push(paint, [7; 8])

  var row = [u8(0); 8]
  expect pipeline.pull(other, edit row) fails :out_of_turn
  expect pipeline.pull(paint, edit row[..4]) fails :wrong_size(8)
  pipeline.pull(paint, edit row)
  expect row == [7; 8]
}

data DiskError {}

test "a run stops at its caller's failure, and carries on from there" {
  var graph = Graph.new()
  paint = graph.source(1, 3)
  var pipeline = Pipeline.new(Plan.new(graph, [paint]), budget: 4), written = List<u8>()
  expect pipeline.run((_, _, edit _) => fail DiskError {}, (_, _, _) => {}) fails DiskError {}
  expect pipeline.run(
    (_, _, edit row) => row.fill(5),
    (_, _, _) => fail DiskError {},
  ) fails DiskError {}

  pipeline.run((_, y, edit row) => row.fill(u8(y)), (_, _, row) => written.push(row[0]))
  expect written == [5, 1, 2]
}

test "a failure says what to mend" {
  refusal = Refusal.over_budget(OverBudget { needed: 400, budget: 399 })
  expect "{refusal}" == "the graph needs 400 bytes, and its budget is 399"
  expect "{BadRow.not_premultiplied(3, 7)}" == "pixel 3 of row 7 has a color above its alpha"

  var graph = Graph.new()
  sizes = DifferentSizes { top: graph.source(4, 5), bottom: graph.source(6, 7) }
  expect "{sizes}" == "a picture of 4x5 can't be laid over one of 6x7"
}

test "a stage from another graph isn't taken for one of the plan's outputs" {
  sim.allow_panics(1)
  var graph = Graph.new(), other = Graph.new()
  paint = graph.source(4, 4)
  foreign = other.blur(other.source(4, 4), 1)
  expect tasks.isolated(() => Plan.new(graph, [paint, foreign]).bytes) fails tasks.StopReport
}

test "unpremultiply leaves a pixel whose alpha is 0 as it is, even one with a color" {
  var row = [u8(200), 0, 0, 0, 50, 25, 0, 100]
  unpremultiply(edit row)
  expect row == [200, 0, 0, 0, 128, 64, 0, 100]
}
