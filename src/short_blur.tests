import random
import ./blur
import ./ring { Ring, Span }

// Blurs a picture here and in 32 bits, and compares every row.
fn expect_same_as_blur(
  width: Size,
  height: Size,
  radius: ShortRadius,
  ring_rows: Size,
  value_at: fn(Int) -> u8,
) {
  size = 4 * width
  var input = Ring.new(height, size), output = Ring.new(ring_rows, size)
  for y in 0..height {
    input.fill_next((edit row) => {
      for edit value in row { value = value_at(y) }
    })

    input.count_row()
  }

  band = input.band(0, size, proof_only(Span { top: 0, bottom: height, height }))
  var short_sums = List.filled(sum_count(size), u16(0))
  var sums = List.filled(blur.sum_count(size, radius), u32(0)), expected = List.filled(size, u8(0))
  for y in 0..height {
    output.write_below(
      (above, edit out) => make_row(band, height, radius, y, edit short_sums, above, edit out)
    )
    blur.make_row(band, height, radius, y, edit sums, edit expected)
    expect output.row(y) == expected
  }
}

test "averages follow the steepest climb and fall, at every radius" {
  radius = each(1..=max_radius)
  band = 2 * radius + 2
  expect_same_as_blur(17, 3 * band, radius, each(1, 3), y => if y / band == 1 { 0 } else { 255 })
}

test "a row may end anywhere in a block" {
  var rng = random.new(1)
  expect_same_as_blur(each(1..=49), 3, each(1, 6, 24), 2, _ => u8(rng.below(256)))
}

test "a wide row is the same, where the other blur goes from one chunk to the next" {
  var rng = random.new(2)
  expect_same_as_blur(each(255, 256, 257, 600), 3, each(2, 12), 2, _ => u8(rng.below(256)))
}

type TestWidth = Int where 1 <= it <= 200
type TestHeight = Int where 1 <= it <= 12

test "any picture blurs as it does in 32 bits" (
  seed: u32,
  width: TestWidth,
  height: TestHeight,
  radius: ShortRadius,
) {
  var rng = random.new(seed)
  expect_same_as_blur(width, height, radius, 1 + rng.below(3), _ => u8(rng.below(256)))
}
