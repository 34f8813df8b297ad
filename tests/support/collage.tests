// Random graphs with pieces and crops anywhere in them.

import random { Rng }
import rowpipe { Plan, Stage }
import ./sample { Branch }
import ./scene { Scene }
import ./whole { noise }

pub type Collage {
  pub scene: Scene = Scene {},
  pub outputs: List<Stage> = [],
  rng: Rng,
  // How much further down each separate piece or frame is than the seed alone would put it.
  moves: List<Int>,
  // Whether each source is able to skip.
  skips: List<Bool>,
}

// The same seed gives the same graph at any height.
pub fn Collage.new(
  seed: u32,
  width: Int,
  height: Int,
  moves: [Int] = [],
  skips: [Bool] = [],
) -> Collage {
  var collage = Collage { rng: random.new(seed), moves, skips }
  last = collage.add_group(width, height, 0)
  collage.outputs.push(last)
  collage
}

// Adds stages that share nothing with the others, and returns the last. Any may be an output.
fn Collage.add_group(edit self, width: Int, height: Int, depth: Int) -> Stage {
  source = @scene.source(noise(width, height, @rng.below(1000)), @skips.pop() else false)
  var branches: List<Branch> = [Branch { stage: source, scale: 1 }]
  for _ in 0..[2 + @rng.below(7), @rng.below(4), 0][depth] {
    input = branches[min(@rng.below(3 * branches.size), branches.size - 1)]
    peers = branches.filter(branch => branch.scale == input.scale)
    grown = @grow(input, peers[@rng.below(peers.size)].stage, depth)
    branches.push(grown)
    if @rng.below(5) == 0 { @outputs.push(input.stage) }
  }

  branches[branches.size - 1].stage
}

fn Collage.grow(edit self, input: Branch, peer: Stage, depth: Int) -> Branch {
  (stage, width) = (input.stage, input.stage.width)
  (x, y) = (@rng.below(width + 3) - width / 2 - 1, @rng.below(13) - 6)
  (other_width, other_height) = (1 + @rng.below(width + width / 4 + 1), 1 + @rng.below(12))
  (opacity, factor) = (u8(min(@rng.below(400), 255)), 2 + @rng.below(2))
  kind = @rng.below(9)
  if kind == 0 and input.scale <= 3 {
    return Branch { stage: @scene.reduce(stage, factor), scale: input.scale * factor }
  }

  grown = match kind {
    0 | 1 => @scene.blur(stage, 1 + @rng.below(2))
    2 => @scene.thicken(stage, 1)
    3 => @scene.crop(stage, x, y, other_width, other_height)
    4 => @scene.place(peer, stage, x, y, opacity)
    5 => @scene.place(stage, peer, x, y, opacity)
    6 => @scene.overlay(@scene.crop(peer, x, y, width, stage.height), stage, opacity)
    7 => {
      piece = @add_group(other_width, other_height, depth + 1)
      @scene.place(piece, stage, x, y + (@moves.pop() else 0), opacity)
    }
    else => {
      layer = @add_group(other_width, other_height, depth + 1)
      frame = @scene.crop(layer, x, y + (@moves.pop() else 0), width, stage.height)
      @scene.overlay(frame, stage, opacity)
    }
  }

  Branch { ..input, stage: grown }
}

// Places pieces on the last output, each reduced by a prime of its own. The product of those is far
// more than an Int holds.
pub fn Collage.add_insets(edit self) {
  var ground = @outputs[@outputs.size - 1]
  for factor in [2, 3, 5, 7, 11, 13, 17, 19, 23, 29, 31, 37, 41, 43, 47, 53, 59] {
    large = @add_group(1 + @rng.below(3), 1 + @rng.below(2 * factor), 1 + @rng.below(2))
    (x, y) = (@rng.below(ground.width), @rng.below(ground.height + 2) - 2)
    ground = @scene.place(@scene.reduce(large, factor), ground, x, y, 150)
  }

  @outputs.push(ground)
}

pub fn Collage.bytes(self) -> Int { Plan.new(@scene.graph, @outputs).bytes }
