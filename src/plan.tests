test "a source that goes straight out needs one row" {
  var graph = Graph.new()
  paint = graph.source(10, each(1, 1000, 1 << 56))
  plan = Plan.new(graph, [paint])
  expect plan.ring_rows(paint) == 1 and plan.bytes == 40
}

test "a stage that no output depends on needs nothing" {
  var graph = Graph.new()
  unused = graph.source(1000, 5)
  _ = graph.blur(unused, 3)
  paint = graph.source(10, 5)
  plan = Plan.new(graph, [paint])
  expect plan.ring_rows(unused) == 0 and plan.bytes == 40
  expect Plan.new(graph, []).bytes == 0
}

test "a blur needs its window's rows, and the sums of its columns" {
  var graph = Graph.new()
  paint = graph.source(10, each(1, 1000, 1 << 56))
  blurred = graph.blur(paint, 2)
  plan = Plan.new(graph, [blurred])
  expect plan.ring_rows(paint) == 5 and plan.ring_rows(blurred) == 1
  expect plan.bytes == 6 * 40 + (10 + 5) * 16
}

// The rings alone come to 2^63 - 2^49 bytes, and the blur's sums take it over.
test "a plan whose bytes can't be counted is refused" {
  var graph = Graph.new()
  blurred = graph.blur(graph.source(1 << 46, 1), 16_382)
  expect Plan.new(graph, [blurred]) fails :too_large
}
