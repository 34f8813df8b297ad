// Graphs whose pictures are reduced by different amounts.

import rowpipe { Graph, Plan, Refusal }

fn expect_advice(graph: Graph, outputs: [rowpipe.Stage], stage: Size) {
  expect Plan.new(graph, outputs) fails :different_speeds(stage)
  expect "{Refusal.different_speeds(stage)}"
    == "stage {stage} would need a picture's rows at two speeds, since one of its uses is "
      + "reduced more than another: add a source for each use"
}

test "a logo on a painting and on its half-size copy needs a source for each use" {
  var graph = Graph.new()
  (paint, logo) = (graph.source(8192, 60_000), graph.source(64, 64))
  full = graph.place(logo, paint, 9, 9)
  half = graph.reduce(paint, 2)
  shared = graph.place(logo, half, 9, 9)
  expect_advice(graph, [full, shared], 4)

  separate = graph.place(graph.source(64, 64), half, 9, 9)
  expect Plan.new(graph, [full, separate]) succeeds
}

test "so does a painting's own reduction that's placed on it" {
  var graph = Graph.new()
  paint = graph.source(8192, 60_000)
  inset = graph.place(graph.reduce(paint, 2), paint, 0, 0)
  expect_advice(graph, [inset], 2)
}
