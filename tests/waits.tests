// Where rows wait, when one branch is ahead of another.

import rowpipe { Graph, Plan, Stage }

fn painting(edit graph: Graph) -> Stage { graph.source(8192, 60_000) }

fn join(edit graph: Graph, top: Stage, bottom: Stage, is_placed: Bool) -> Stage {
  if is_placed { graph.place(top, bottom, 0, 0) } else { graph.overlay(top, bottom) }
}

test "a patch and a bird wait in their own rings, however their paintings are joined" {
  var graph = Graph.new()
  (back, front, bird) = (painting(edit graph), painting(edit graph), graph.source(64, 64))
  mended = graph.place(graph.crop(back, 0, 0, 64, 64), back, 0, 40_000)
  far = graph.place(bird, mended, 0, 100)
  near = graph.place(bird, front, 0, 50_000)
  both = join(edit graph, near, far, each(true, false))
  expect Plan.new(graph, [both]).bytes <= 23_211_520
}

test "a patch that's moved down by a crop waits before it's widened" {
  var graph = Graph.new()
  paint = painting(edit graph)
  moved = graph.crop(graph.crop(paint, 0, 0, 64, 64), 0, -40_000, 8192, 60_000)
  both = join(edit graph, moved, paint, each(false, true))

  // That's what placing the patch takes, and a row for the crop.
  expect Plan.new(graph, [both]).bytes == 10_305_792 + 4 * 8192
}

test "a preview waits for its haze once it's been reduced" {
  var graph = Graph.new()
  var full = graph.blur(painting(edit graph), 50)
  for _ in 0..20 { full = graph.overlay(painting(edit graph), full) }
  haze = graph.blur(graph.reduce(full, 16), 60)
  bold = graph.reduce(graph.thicken(full, 2), 16)
  preview = graph.overlay(haze, bold, 100)
  expect Plan.new(graph, [preview]).bytes <= 6 << 20
}
