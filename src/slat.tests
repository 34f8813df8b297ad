// Pixels `left..right`, which are all its own.
fn pixels(left: Size, right: Size) -> Slat {
  (start, size) = (4 * left, 4 * (right - left))
  Slat { start, size, own_start: start, own_size: size }
}

test "a reduction is made from whole blocks, as far as its input goes" {
  expect pixels(2, 4).view(Window { step: 3, below: 2 }, 20) == pixels(6, 12)
  expect pixels(2, 7).view(Window { step: 3, below: 2 }, 20) == pixels(6, 20)
}

test "a view that's moved has only what's in its input" {
  expect pixels(10, 20).view(Window { right: -15 }, 30) == pixels(0, 5)
  expect pixels(10, 20).view(Window { right: 15 }, 30) == pixels(25, 30)
  expect pixels(10, 20).view(Window { right: each(-20, 20, 1 << 48) }, 30).size == 0
}

test "widening keeps a slat's own columns, and stops at the picture's edges" {
  expect pixels(10, 20).widened(pixels(2, 4), 3, 30)
    == Slat { ..pixels(10, 20), start: 0, size: 80 }
  expect pixels(10, 20).widened(pixels(25, 29), 3, 30) == Slat { ..pixels(10, 20), size: 80 }
}

test "an empty slat doesn't stretch another" {
  expect pixels(10, 20).widened(pixels(0, 0), 3, 30) == pixels(10, 20)
  expect pixels(0, 0).widened(pixels(10, 20), 0, 30) == Slat { ..pixels(0, 0), start: 40, size: 40 }
}
