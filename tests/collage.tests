// Whole graphs with pieces and crops, drawn at random.

import ./support/collage { Collage }
import ./support/whole { SmallHeight, SmallWidth }

test "any collage matches its whole pictures" (seed: u32, width: SmallWidth, height: SmallHeight) {
  collage = Collage.new(seed, width, height)
  collage.scene.expect_match(collage.outputs)
  collage.scene.expect_match_by_hand(collage.outputs)
}

test "so does one with insets at many scales" (seed: u32, height: SmallHeight) {
  var collage = Collage.new(seed, 3, height)
  collage.add_insets()
  collage.scene.expect_match(collage.outputs)
}

test "sources that skip are asked for just their used rows, and change no pixel or byte count" (
  seed: u32,
  height: SmallHeight,
  skips: [Bool; 8],
) {
  collage = Collage.new(seed, 3, height, skips: skips)
  collage.scene.expect_match(collage.outputs)
  collage.scene.expect_match_by_hand(collage.outputs)
  expect collage.bytes() == Collage.new(seed, 3, height).bytes()
}

test "at least half of those collages have rows to skip" {
  var skipping = 0
  for seed in 0..20 {
    collage = Collage.new(u32(seed), 1, 20, skips: [true; 8])
    skipping += Int(collage.scene.skippers.any(source => {
      collage.scene.rows_to_ask(source, collage.outputs).size < source.height
    }))
  }

  expect skipping >= 10
}

type SmallOffset = Int where -4 <= it <= 20

test "a frame of any collage is right when every source skips" (seed: u32, y: SmallOffset) {
  var collage = Collage.new(seed, 3, 20, skips: [true; 8])
  last = collage.outputs[collage.outputs.size - 1]
  frame = collage.scene.crop(last, 0, y, last.width, 3)
  collage.scene.expect_match([frame])
}

test "moving separate pieces, or a taller picture, takes the same memory" (
  seed: u32,
  height: SmallHeight,
  moves: [i32; 6],
) {
  expect Collage.new(seed, 6, height, moves.map(move => Int(move))).bytes()
    == Collage.new(seed, 6, 1).bytes()
}
