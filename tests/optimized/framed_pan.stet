// Runs the studio's pan in strips, with two pieces and a frame, and compares every byte with whole
// pictures.

import rowpipe { Plan }
import /test/support/compare { check_run_of }
import /test/support/model { artwork }
import /test/support/scene { Scene }

// The frame has a margin of `top` rows above it, and four more than that below.
fn framed_pan(top: Int, can_skip: Bool) -> Scene {
  var scene = Scene { can_skip }
  height = 2 * top + 54
  (paint, lines) = (scene.source(artwork(1, 8192, height)), scene.source(artwork(2, 8192, height)))
  glow = scene.blur(scene.blur(scene.blur(paint, 12), 12), 12)
  shadow = scene.blur(scene.thicken(lines, 16), 4)
  ground = scene.overlay(shadow, scene.overlay(glow, paint, 110), 70)
  var full = scene.overlay(scene.thicken(lines, 2), ground, 255)
  full = scene.place(scene.source(artwork(3, 5001, 9, 0)), full, 1237, top + 4, 255)
  full = scene.place(scene.blur(scene.source(artwork(4, 600, 40, 0)), 5), full, 7901, top - 16, 255)
  frame = scene.crop(full, 253, top, 7680, 50)
  half = scene.reduce(frame, 2)
  preview = scene.reduce(half, 3)
  scene.outputs = [frame, half, preview]
  scene
}

fn check_framed_pan(scene: Scene, rows: [(Int, Int)]) {
  plan = Plan.new(scene.graph, scene.outputs)
  if plan.ring_rows(scene.outputs[0]) == 1 { panic("the framed pan wasn't cut into strips") }
  check_run_of(rows, scene, plan, 0)
}

fn main() {
  check_framed_pan(framed_pan(3, can_skip: false), [(0, 60), (0, 60), (0, 9), (0, 40)])

  // The frame is rows 45..95. The glow reaches 36 rows, the shadow 20, and the last piece's blur 5.
  check_framed_pan(framed_pan(45, can_skip: true), [(9, 131), (25, 115), (0, 9), (11, 40)])
}
