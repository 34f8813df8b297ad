import ./graph { Graph, Stage, nodes_with_outputs }

// The rows of a source that's 100 tall, when `draw` makes the outputs from it.
fn used_rows(draw: fn(edit Graph, Stage) -> List<Stage>) -> (Int, Int) {
  var graph = Graph.new()
  paint = graph.source(4, 100)
  outputs = draw(edit graph, paint)
  rows = find_used(nodes_with_outputs(graph, outputs))[paint.number]
  (rows.top, rows.bottom)
}

test "an output uses all of its rows, and a stage that leads to no output uses none" {
  expect used_rows((edit graph, paint) => [graph.crop(paint, 0, 7, 4, 2), paint]) == (0, 100)
  expect used_rows((edit graph, paint) => {
    _ = graph.blur(paint, 1)
    [graph.crop(paint, 0, 7, 4, 2)]
  }) == (7, 9)
}

test "a filter before a crop uses its windows, as far as the picture goes" {
  (y, rows) = each((40, (35, 55)), (-9, (0, 6)), (99, (94, 100)), (-10, (0, 0)), (100, (0, 0)))
  expect used_rows((edit graph, paint) => {
    [graph.crop(graph.blur(graph.thicken(paint, 2), 3), 0, y, 4, 10)]
  }) == rows
}

test "a reduction uses whole blocks, and the short one at the bottom" {
  (y, rows) = each((2, (14, 28)), (13, (91, 100)))
  expect used_rows((edit graph, paint) => [graph.crop(graph.reduce(paint, 7), 0, y, 1, 2)]) == rows
}

test "the rows between two uses count, but a frame that misses the picture is no use" {
  (y, rows) = each((10, (10, 52)), (90, (50, 92)), (-2, (50, 52)), (1 << 48, (50, 52)))
  tops = each([y, 50], [50, y])
  expect used_rows((edit graph, paint) => tops.map(top => graph.crop(paint, 0, top, 4, 2))) == rows
}

test "the tallest picture's rows can be counted through the largest reduction and offset" {
  var graph = Graph.new()
  paint = graph.source(1, 1 << 56)
  small = graph.reduce(graph.crop(paint, 0, -(1 << 48), 1, 1 << 56), 1 << 24)
  last = graph.crop(small, 0, small.height - 1, 1, 1 << 56)
  bottom = (1 << 56) - (1 << 48)
  expect find_used(nodes_with_outputs(graph, [last]))[paint.number]
    == RowRange { top: bottom - (1 << 24), bottom }
}
