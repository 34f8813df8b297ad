// Whole graphs, drawn at random.

import rowpipe { Plan }
import ./support/sample { Sample }
import ./support/whole { SmallHeight, SmallWidth }

test "any graph matches its whole pictures" (seed: u32, width: SmallWidth, height: SmallHeight) {
  sample = Sample.new(seed, width, height)
  sample.scene().expect_match(sample.outputs)
}

test "tall narrow pictures go round their rings many times" {
  sample = Sample.new(u32(each(0..40)), 2, 90)
  sample.scene().expect_match(sample.outputs)
}

test "a taller picture takes no more memory" (seed: u32, height: SmallHeight) {
  (short, tall) = (Sample.new(seed, 2, 1), Sample.new(seed, 2, height))
  expect Plan.new(short.graph, short.outputs).bytes == Plan.new(tall.graph, tall.outputs).bytes
}

test "pushing and pulling gives the same rows, even after refused ones" (
  seed: u32,
  height: SmallHeight,
) {
  sample = Sample.new(seed, 3, height)
  sample.scene().expect_match_by_hand(sample.outputs)
}
