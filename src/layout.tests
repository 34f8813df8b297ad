import ./graph { Graph, Stage }
import ./plan { Plan }

fn pan(width: Int, height: Int) -> Plan {
  var graph = Graph.new()
  (paint, lines) = (graph.source(width, height), graph.source(width, height))
  glow = graph.blur(graph.blur(graph.blur(paint, 12), 12), 12)
  ground =
    graph.overlay(graph.blur(graph.thicken(lines, 16), 4), graph.overlay(glow, paint, 110), 70)
  full = graph.overlay(graph.thicken(lines, 2), ground)
  half = graph.reduce(full, 2)
  preview = graph.reduce(half, 3)
  Plan.new(graph, [full, half, preview])
}

test "a wide and busy graph gets strips, at any height" {
  layout = pan(8192, each(1, 60_000, 1 << 56)).layout
  expect layout.strips.size == 4 and layout.batch_ticks == 4
  expect layout.bytes == pan(8192, 100).bytes
}

test "a narrow graph, or one that does little, stays on one core" {
  expect pan(500, 100).layout.strips.size == 1

  var graph = Graph.new()
  small = graph.reduce(graph.source(8192, 100), 3)
  expect Plan.new(graph, [small]).layout.strips.size == 1
}

// These are what the first version of the package needed.
test "a budget that was once enough still is" {
  (width, bytes) = each(
    (1, 2288),
    (80, 52728),
    (2048, 1309624),
    (4099, 2619544),
    (8192, 5233592),
    (100000, 63868300),
  )
  expect pan(width, 100).bytes <= bytes
}

test "no filter's workspace has outgrown its plain one" (width: u16, radius: u16) {
  var graph = Graph.new()
  paint = graph.source(1 + Int(width), 9)
  outputs = [
    graph.blur(paint, radius),
    graph.thicken(paint, radius),
    graph.reduce(paint, 1 + Int(radius)),
  ]
  for output in outputs {
    plan = Plan.new(graph, [output])
    expect plan.layout.strips.size > 1
      or plan.bytes <= allowance(plan.nodes, plan.layout.timetable.timings)
  }
}
