test "a source that goes straight out needs one row" {
  var graph = Graph.new()
  paint = graph.source(10, each(1, 1000, 1 << 56))
  plan = Plan.new(graph, [paint])
  expect plan.ring_rows(paint) == 1 and plan.bytes == 40
}

test "a stage that no output depends on needs nothing" {
  var graph = Graph.new()
  unused = graph.source(1000, 5)
  paint = graph.source(10, 5)
  plan = Plan.new(graph, [paint])
  expect plan.ring_rows(unused) == 0 and plan.bytes == 40
  expect Plan.new(graph, []).bytes == 0
}
