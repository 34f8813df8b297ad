// A filter that changes nothing is no slower than the least blur that does.

import rowpipe { Graph, Pipeline, Plan, Stage }

fn time(width: Int, filter: fn(edit Graph, Stage) -> Stage) -> Duration {
  var graph = Graph.new()
  paint = graph.source(width, 4_000_000 / (width + 50))
  filtered = filter(edit graph, paint)
  plan = Plan.new(graph, [filtered])
  var pipeline = Pipeline.new(plan, budget: plan.bytes)
  start = Clock.monotonic()
  pipeline.run((_, y, edit row) => row.fill(u8.wrap(y)), (_, _, _) => {})
  Clock.monotonic() - start
}

// Other scripts share the machine, so this goes by the best of many short runs.
fn check(name: Str, width: Int, filter: fn(edit Graph, Stage) -> Stage) {
  var idle = 1h, blurring = 1h
  for _ in 0..40 {
    idle = min(idle, time(width, filter))
    blurring = min(blurring, time(width, (edit graph, paint) => graph.blur(paint, 1)))
  }

  if idle > blurring {
    panic("{width} wide, {name} took {idle}, and a blur of 1 took {blurring}")
  }
}

fn main() {
  for width in [79, 600, 8192] {
    check("a blur of 0", width, (edit graph, paint) => graph.blur(paint, 0))
    check("a thickening of 0", width, (edit graph, paint) => graph.thicken(paint, 0))
    check("a reduction by 1", width, (edit graph, paint) => graph.reduce(paint, 1))
  }
}
