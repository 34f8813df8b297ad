// Pictures that are wide enough to be cut into strips.

import random
import rowpipe { Graph, Pipeline, Plan, Stage }
import ./support/scene { Scene }
import ./support/whole { noise, specks }

fn expect_strips(scene: Scene, outputs: [Stage], tallest: Stage, rows_alone: Int) {
  // A source's ring has to hold a batch's rows as well.
  expect Plan.new(scene.graph, outputs).ring_rows(tallest) > rows_alone
}

test "a pan in strips matches the whole pictures'" {
  set_time_limit(120s)
  var scene = Scene {}
  paint = scene.source(noise(4099, 9, 1))
  lines = scene.source(specks(4099, 9, 2))
  glow = scene.blur(scene.blur(scene.blur(paint, 1), 1), 1)
  ground = scene.overlay(scene.blur(scene.thicken(lines, 1), 1), glow, 70)
  small = scene.reduce(ground, 3)
  expect_strips(scene, [ground, small], paint, 3)
  scene.expect_match([ground, small])
}

test "a tight budget doesn't give up the strips" {
  var graph = Graph.new(), words = ""
  var soft = graph.source(8192, 60_000)
  for _ in 0..8 { soft = graph.blur(soft, 1) }
  plan = Plan.new(graph, [soft])
  _ = Pipeline.new(plan, budget: 1_500_000) catch refusal { words = "{refusal}" }
  expect words == "the graph needs 1610896 bytes, and its budget is 1500000"
}
