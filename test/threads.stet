// Runs random graphs in strips on real threads, and compares every byte with whole pictures.

import parallel
import random
import rowpipe { Plan, Stage }
import ./support/compare { check_run }
import ./support/model { artwork }
import ./support/scene { Scene }

// Most stages are short blurs, since strips only spend the memory that those save.
fn any_scene(seed: Int, width: Int, height: Int) -> Scene {
  var rng = random.new(u64(seed)), scene = Scene {}
  var stage = scene.source(artwork(seed, width, height)), peers: List<Stage> = [stage]
  for _ in 0..5 { stage = scene.blur(stage, 1 + rng.below(3)) }
  for _ in 0..3 + rng.below(5) {
    factor = 2 + rng.below(3)
    match rng.below(8) {
      0 | 1 => stage = scene.blur(stage, rng.below(28))
      2 | 3 => stage = scene.thicken(stage, rng.below(20))
      4 => {
        if rng.below(2) == 0 { scene.outputs.push(stage) }
        stage = scene.reduce(stage, factor)
        peers.clear()
      }
      5 => {
        large = artwork(seed + 1, 2 * stage.width - rng.below(2), 2 * stage.height)
        layer = scene.reduce(scene.source(large), 2)
        stage = scene.overlay(layer, stage, 255)
      }
      else => stage = scene.overlay(peers[rng.below(peers.size)], stage, rng.below(256))
    }

    peers.push(stage)
  }

  scene.outputs.push_unique(stage)
  scene
}

// Goes on from the last output with a glowing piece, a drop shadow, and a frame that's reduced.
fn add_collage(edit scene: Scene, seed: Int) {
  var rng = random.new(u64(seed)), stage = scene.outputs[scene.outputs.size - 1]
  (width, height) = (stage.width, stage.height)
  piece = scene.source(artwork(seed + 2, 1 + rng.below(width), 13))
  glow = scene.blur(scene.crop(piece, -3, -3, piece.width + 6, piece.height + 6), 3)
  small = scene.reduce(glow, 1 + seed % 3)
  stage = scene.place(small, stage, rng.below(width) - width / 4, rng.below(9) - 8, 200)
  stage = scene.place(stage, stage, rng.below(41) - 20, rng.below(7) - 3, 90)
  frame = scene.crop(stage, rng.below(200) - 100, rng.below(5) - 2, width - width / 16, height)
  scene.outputs.extend([glow, scene.reduce(scene.blur(frame, 2), 3)])
}

fn check_collages() {
  var cut = 0
  for seed in 0..9 {
    width = [8192, 16_411, 40_003][seed / 3]
    var scene = any_scene(seed, width, 12)
    add_collage(edit scene, seed)
    plan = Plan.new(scene.graph, scene.outputs)

    // With no strips, the piece's source needs only one row.
    cut += Int(plan.ring_rows(scene.sources[scene.sources.size - 1]) > 1)
    check_run(scene, plan, seed)
  }

  if cut < 6 { panic("only {cut} of the collages were cut into strips") }
}

fn check_graphs() {
  var cut = 0
  for seed in 6..18 {
    width = [3001, 4099, 8192, 16_411, 40_003, 66_000][seed % 6]
    scene = any_scene(seed, width, 200_000 / width + 7)
    plan = Plan.new(scene.graph, scene.outputs)

    // Only with strips does a source's ring hold more than a narrow picture's, for a batch's rows.
    narrow = any_scene(seed, 1, 1)
    cut += Int(
      plan.ring_rows(scene.sources[0])
        > Plan.new(narrow.graph, narrow.outputs).ring_rows(narrow.sources[0])
    )
    check_run(scene, plan, seed)

    // Pipelines of one plan share nothing, though they do share the cores.
    _ = parallel.filled_by(3, copy_number => check_run(scene, plan, seed + 100 * copy_number))
  }

  if cut < 8 { panic("only {cut} of the graphs were cut into strips") }
}

fn main() {
  check_collages()
  check_graphs()
}
