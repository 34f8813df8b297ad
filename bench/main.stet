// Times each filter, and a whole graph, on a picture of 8,192 by 20,000 pixels.

import rowpipe { Graph, Pipeline, Plan, Stage }

const width = 8192
const height = 20_000

fn time(name: Str, build: fn(edit Graph, Stage) -> Stage) {
  var graph = Graph.new()
  paint = graph.source(width, height)
  output = build(edit graph, paint)
  plan = Plan.new(graph, [output])
  var pipeline = Pipeline.new(plan, budget: 1 << 30), checksum = 0

  // Each row is a different stretch of one long opaque pattern.
  pattern =
    List.filled_by(4 * (width + 256), i => if i % 4 == 3 { u8(255) } else { u8.wrap(i * i / 7) })
  start = Clock.monotonic()
  pipeline.run(
    read: (_, y, edit row) => row.copy_from(pattern[4 * (y % 256)..][..row.size]),
    write: (_, y, row) => { checksum += row[y % row.size] },
  )

  speed = "{width * height / (Clock.monotonic() - start).micros()}".pad_start(6)
  size = "{plan.bytes / 1024}".pad_start(7)
  Console.print("{name.pad_end(12)}{speed} Mpixel/s{size} KiB   checksum {checksum}")
}

// A soft glow under thickened lines, at half size.
fn composite(edit graph: Graph, paint: Stage) -> Stage {
  glow = graph.blur(graph.blur(graph.blur(paint, 8), 8), 8)
  both = graph.overlay(graph.thicken(paint, 2), glow, 160) catch e { panic("{e}") }
  graph.reduce(both, 2)
}

fn main() {
  time("copy", (edit _, paint) => paint)
  for radius in [2, 50] {
    time("blur {radius}", (edit graph, paint) => graph.blur(paint, radius))
    time("thicken {radius}", (edit graph, paint) => graph.thicken(paint, radius))
  }

  for factor in [2, 3, 8, 12, 100] {
    time("reduce {factor}", (edit graph, paint) => graph.reduce(paint, factor))
  }

  time("overlay", (edit graph, paint) => graph.overlay(paint, paint, 160) catch e { panic("{e}") })
  time("composite", (edit graph, paint) => composite(edit graph, paint))
}
