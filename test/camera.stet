// Checks one camera frame of a long painting, from sources that are able to skip.

import rowpipe { Graph, Pipeline, Plan }

data Render { bytes: Int, pixels: List<u8>, asked: List<List<Int>> }

// The sources are the painting's rows `first..first + height`. The frame starts at its row 30,000.
fn render(first: Int, height: Int, can_skip: Bool) -> Render {
  var graph = Graph.new()
  (paint, lines) = (graph.source(8192, height, can_skip), graph.source(8192, height, can_skip))
  frame = graph.crop(graph.overlay(lines, paint), 256, 30_000 - first, 7680, 2160)
  soft = graph.blur(graph.blur(graph.blur(frame, 12), 12), 12)
  plan = Plan.new(graph, [soft])
  if plan.ring_rows(paint) == 1 { panic("the frame wasn't cut into strips") }

  // Each row is a different stretch of one long pattern.
  var pattern = List.filled_by(4 * (8192 + 1009), i => u8.wrap(i * i / 70_001))
  rowpipe.premultiply(edit pattern)

  var pipeline = Pipeline.new(plan, budget: plan.bytes)
  var pixels = List<u8>(), asked = List.filled(2, List<Int>())
  pipeline.run(
    read: (source, y, edit row) => {
      asked[source.number].push(y)
      row.copy_from(pattern[4 * ((first + y) * (source.number + 2) % 1009)..][..row.size])
    },
    write: (_, _, row) => pixels.extend(row),
  )

  Render { bytes: plan.bytes, pixels, asked }
}

fn main() {
  skipping = render(0, 60_000, can_skip: true)
  if skipping.asked != List.filled(2, List.filled_by(2160, at => 30_000 + at)) {
    panic("the sources weren't asked for just the frame's rows")
  }

  trimmed = render(30_000, 2160, can_skip: false)
  if skipping.pixels != trimmed.pixels { panic("skipping changed the frame") }
  if skipping.bytes != trimmed.bytes { panic("skipping changed the plan's bytes") }
}
