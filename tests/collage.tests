// Random graphs with pieces and crops anywhere in them.

import random { Rng }
import rowpipe { Plan, Stage }
import ./scene { Scene }
import ./whole { noise }

pub type Collage {
  pub scene: Scene = Scene {},
  pub outputs: List<Stage> = [],
  rng: Rng,
  // How much further down each separate piece or frame is than the seed alone would put it.
  moves: List<Int>,
  // Whether each source is able to skip.
  skips: List<Bool>,
}

// A stage, and how many source rows go into each of its rows.
data Branch { stage: Stage, scale: Int }

// The same seed gives the same graph at any height.
pub fn Collage.new(
  seed: u32,
  width: Int,
  height: Int,
  moves: [Int] = [],
  skips: [Bool] = [],
) -> Collage {
  var collage = Collage { rng: random.new(seed), moves, skips }
  last = collage.add_group(width, height, 0)
  collage.outputs.push(last)
  collage
}

// Adds stages that share nothing with the others, and returns the last. Any may be an output.
fn Collage.add_group(edit self, width: Int, height: Int, depth: Int) -> Stage {
  source = @scene.source(noise(width, height, @rng.below(1000)), @skips.pop() else false)
  var branches: List<Branch> = [Branch { stage: source, scale: 1 }]
  for _ in 0..[2 + @rng.below(7), @rng.below(4), 0][depth] {
    input = branches[min(@rng.below(3 * branches.size), branches.size - 1)]
    peers = branches.filter(branch => branch.scale == input.scale)
    grown = @grow(input, peers[@rng.below(peers.size)].stage, depth)
    branches.push(grown)
    if @rng.below(5) == 0 { @outputs.push(input.stage) }
  }

  branches[branches.size - 1].stage
}

fn Collage.grow(edit self, input: Branch, peer: Stage, depth: Int) -> Branch {
  (stage, width) = (input.stage, input.stage.width)
  (x, y) = (@rng.below(width + 3) - width / 2 - 1, @rng.below(13) - 6)
  (other_width, other_height) = (1 + @rng.below(width + width / 4 + 1), 1 + @rng.below(12))
  (opacity, factor) = (u8(min(@rng.below(400), 255)), 2 + @rng.below(2))
  kind = @rng.below(9)
  if kind == 0 and input.scale <= 3 {
    return Branch { stage: @scene.reduce(stage, factor), scale: input.scale * factor }
  }

  grown = match kind {
    0 | 1 => @scene.blur(stage, 1 + @rng.below(2))
    2 => @scene.thicken(stage, 1)
    3 => @scene.crop(stage, x, y, other_width, other_height)
    4 => @scene.place(peer, stage, x, y, opacity)
    5 => @scene.place(stage, peer, x, y, opacity)
    6 => @scene.overlay(@scene.crop(peer, x, y, width, stage.height), stage, opacity)
    7 => {
      piece = @add_group(other_width, other_height, depth + 1)
      @scene.place(piece, stage, x, y + (@moves.pop() else 0), opacity)
    }
    else => {
      layer = @add_group(other_width, other_height, depth + 1)
      frame = @scene.crop(layer, x, y + (@moves.pop() else 0), width, stage.height)
      @scene.overlay(frame, stage, opacity)
    }
  }

  Branch { ..input, stage: grown }
}

// Places pieces on the last output, each reduced by a prime of its own. The product of those is far
// more than an Int holds.
pub fn Collage.add_insets(edit self) {
  var ground = @outputs[@outputs.size - 1]
  for factor in [2, 3, 5, 7, 11, 13, 17, 19, 23, 29, 31, 37, 41, 43, 47, 53, 59] {
    large = @add_group(1 + @rng.below(3), 1 + @rng.below(2 * factor), 1 + @rng.below(2))
    (x, y) = (@rng.below(ground.width), @rng.below(ground.height + 2) - 2)
    ground = @scene.place(@scene.reduce(large, factor), ground, x, y, 150)
  }

  @outputs.push(ground)
}

pub fn Collage.draw(self, source: Stage, y: Int, edit row: [u8]) {
  row.copy_from(@scene.picture(source).row(y))
}

fn Collage.bytes(self) -> Int { Plan.new(@scene.graph, @outputs).bytes }

type SmallWidth = Int where 1 <= it <= 10
type SmallHeight = Int where 1 <= it <= 40

test "any collage matches its whole pictures" (seed: u32, width: SmallWidth, height: SmallHeight) {
  collage = Collage.new(seed, width, height)
  collage.scene.expect_match(collage.outputs)
  collage.scene.expect_match_by_hand(collage.outputs)
}

test "so does one with insets at many scales" (seed: u32, height: SmallHeight) {
  var collage = Collage.new(seed, 3, height)
  collage.add_insets()
  collage.scene.expect_match(collage.outputs)
}

test "sources that skip are asked for just their used rows, and change no pixel or byte count" (
  seed: u32,
  height: SmallHeight,
  skips: [Bool; 8],
) {
  collage = Collage.new(seed, 3, height, skips: skips)
  collage.scene.expect_match(collage.outputs)
  collage.scene.expect_match_by_hand(collage.outputs)
  expect collage.bytes() == Collage.new(seed, 3, height).bytes()
}

test "at least half of those collages have rows to skip" {
  var skipping = 0
  for seed in 0..20 {
    collage = Collage.new(u32(seed), 1, 20, skips: [true; 8])
    skipping += Int(collage.scene.skippers.any(source => {
      collage.scene.rows_to_ask(source, collage.outputs).size < source.height
    }))
  }

  expect skipping >= 10
}

type SmallOffset = Int where -4 <= it <= 20

test "a frame of any collage is right when every source skips" (seed: u32, y: SmallOffset) {
  var collage = Collage.new(seed, 3, 20, skips: [true; 8])
  last = collage.outputs[collage.outputs.size - 1]
  frame = collage.scene.crop(last, 0, y, last.width, 3)
  collage.scene.expect_match([frame])
}

test "moving separate pieces, or a taller picture, takes the same memory" (
  seed: u32,
  height: SmallHeight,
  moves: [i32; 6],
) {
  expect Collage.new(seed, 6, height, moves.map(move => Int(move))).bytes()
    == Collage.new(seed, 6, 1).bytes()
}
