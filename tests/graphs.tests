// Whole graphs, drawn at random.

import random { Rng }
import rowpipe { Pipeline, Plan, Stage }
import ./support/scene { Scene }
import ./support/whole { SmallHeight, SmallWidth, noise }

// A stage, and how many source rows go into each of its rows.
data Branch { stage: Stage, scale: Int }

data Sample { scene: Scene, outputs: List<Stage> }

// The same seed gives the same graph at any size. A scale of 1 is the size that's asked for, and a
// source that's added later has the size and scale of the branch that it's laid over.
fn sample(seed: u32, width: Int, height: Int) -> Sample {
  var rng = random.new(seed), scene = Scene {}
  var branches: List<Branch> = [
    Branch { stage: scene.source(noise(width, height, seed)), scale: 1 },
  ]
  for _ in 0..1 + rng.below(10) {
    // Favoring the newest stage makes long branches.
    input = branches[min(rng.below(2 * branches.size), branches.size - 1)]
    peers = branches.filter(branch => branch.scale == input.scale)
    branches.push(grow(edit scene, edit rng, input, peers))
  }

  stages = branches.map(branch => branch.stage)
  var outputs: List<Stage> = [stages[stages.size - 1]]
  for _ in 0..rng.below(4) { outputs.push(stages[rng.below(stages.size)]) }
  Sample { scene, outputs }
}

fn grow(edit scene: Scene, edit rng: Rng, input: Branch, peers: [Branch]) -> Branch {
  factor = 1 + rng.below(3)
  opacity = u8(rng.below(256))
  match rng.below(7) {
    0 | 1 => Branch { ..input, stage: scene.blur(input.stage, rng.below(4)) }
    2 => Branch { ..input, stage: scene.thicken(input.stage, rng.below(3)) }
    3 if input.scale <= 3 => Branch {
      stage: scene.reduce(input.stage, factor),
      scale: input.scale * factor,
    }
    4 => {
      large = noise(input.stage.width * factor, input.stage.height * factor, rng.below(1000))
      layer = scene.reduce(scene.source(large), factor)
      Branch { ..input, stage: scene.overlay(layer, input.stage, opacity) }
    }
    else => {
      peer = peers[rng.below(peers.size)].stage
      (top, bottom) = if rng.below(2) == 0 { (peer, input.stage) } else { (input.stage, peer) }
      Branch { ..input, stage: scene.overlay(top, bottom, opacity) }
    }
  }
}

test "any graph matches its whole pictures" (seed: u32, width: SmallWidth, height: SmallHeight) {
  drawn = sample(seed, width, height)
  drawn.scene.expect_match(drawn.outputs)
}

test "tall narrow pictures go round their rings many times" {
  drawn = sample(u32(each(0..40)), 2, 90)
  drawn.scene.expect_match(drawn.outputs)
}

test "a taller picture takes no more memory" (seed: u32, height: SmallHeight) {
  (short, tall) = (sample(seed, 2, 1), sample(seed, 2, height))
  expect Plan.new(short.scene.graph, short.outputs).bytes
    == Plan.new(tall.scene.graph, tall.outputs).bytes
}

test "pushing and pulling gives the same rows, even after refused ones" (
  seed: u32,
  height: SmallHeight,
) {
  drawn = sample(seed, 3, height)
  drawn.scene.expect_match_by_hand(drawn.outputs)
}
