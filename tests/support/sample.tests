// Random graphs of blurs, thickenings, reductions and overlays.

import random { Rng }
import rowpipe { Graph, Stage }
import ./scene { Scene }
import ./whole { noise }

pub type Sample {
  pub readonly graph: Graph = Graph.new(),
  pub readonly outputs: List<Stage> = [],
  calls: List<Call> = [],
  limits: Limits,
  rng: Rng,
}

// The most times that a graph grows, and its largest radii. These defaults suit whole pictures.
pub data Limits { steps: Int = 10, blur: Int = 3, thicken: Int = 2 }

// A stage, and how many source rows go into each of its rows.
pub data Branch { stage: Stage, scale: Int }

// How a stage was added, so that a scene can add the same one.
type Call =
  | source(Int, Int)
  | blur(Stage, Int)
  | thicken(Stage, Int)
  | reduce(Stage, Int)
  | overlay(Stage, Stage, u8)

// The same seed gives the same graph at any size. A scale of 1 is the size that's asked for, and a
// source that's added later is reduced to the size and scale of the branch that it's laid over.
pub fn Sample.new(seed: u32, width: Int, height: Int, limits: Limits = Limits {}) -> Sample {
  var sample = Sample { limits, rng: random.new(seed) }
  var branches: List<Branch> = [Branch { stage: sample.add(:source(width, height)), scale: 1 }]
  for _ in 0..1 + sample.rng.below(limits.steps) {
    // Favoring the newest stage makes long branches.
    input = branches[min(sample.rng.below(2 * branches.size), branches.size - 1)]
    branches.push(sample.grow(input, branches.filter(branch => branch.scale == input.scale)))
  }

  sample.outputs.push(branches[branches.size - 1].stage)
  for _ in 0..sample.rng.below(4) {
    sample.outputs.push(branches[sample.rng.below(branches.size)].stage)
  }

  sample
}

fn Sample.grow(edit self, input: Branch, peers: [Branch]) -> Branch {
  (stage, factor, opacity) = (input.stage, 1 + @rng.below(3), u8(@rng.below(256)))
  kind = @rng.below(7)
  if kind == 3 and input.scale <= 3 {
    return Branch { stage: @add(:reduce(stage, factor)), scale: input.scale * factor }
  }

  call: Call = match kind {
    0 | 1 => :blur(stage, @rng.below(@limits.blur + 1))
    2 => :thicken(stage, @rng.below(@limits.thicken + 1))
    4 => {
      width = stage.width * factor - @rng.below(factor)
      large = @add(:source(width, stage.height * factor))
      :overlay(@add(:reduce(large, factor)), stage, opacity)
    }
    else => {
      peer = peers[@rng.below(peers.size)].stage
      (top, bottom) = if @rng.below(2) == 0 { (peer, stage) } else { (stage, peer) }
      :overlay(top, bottom, opacity)
    }
  }

  Branch { ..input, stage: @add(call) }
}

fn Sample.add(edit self, call: Call) -> Stage {
  @calls.push(call)
  match call {
    :source(width, height) => @graph.source(width, height)
    :blur(input, radius) => @graph.blur(input, radius)
    :thicken(input, radius) => @graph.thicken(input, radius)
    :reduce(input, factor) => @graph.reduce(input, factor)
    :overlay(top, bottom, opacity) => @graph.overlay(top, bottom, opacity)
  }
}

// The same graph with its whole pictures, from sources of noise. Only a small one can afford those.
pub fn Sample.scene(self) -> Scene {
  var scene = Scene {}, rng = copy @rng
  for call in @calls {
    _ = match call {
      :source(width, height) => scene.source(noise(width, height, rng.below(1 << 32)))
      :blur(input, radius) => scene.blur(input, radius)
      :thicken(input, radius) => scene.thicken(input, radius)
      :reduce(input, factor) => scene.reduce(input, factor)
      :overlay(top, bottom, opacity) => scene.overlay(top, bottom, opacity)
    }
  }

  scene
}
