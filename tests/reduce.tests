import ./support/scene { Scene }
import ./support/whole { draw, noise }

test "a block at an edge averages just the pixels that it has" {
  values = [[10, 20, 100], [30, 42, 201], [1, 2, 77]]
  expected = [[26, 151], [2, 77]]
  var scene = Scene {}
  paint = scene.source(draw(3, 3, (x, y, _) => values[y][x]))
  half = scene.reduce(paint, 2)
  expect scene.stream([half]) == [draw(2, 2, (x, y, _) => expected[y][x])]
}

test "a reduction matches the whole picture's, whatever is left over at its edges" {
  var scene = Scene {}
  paint = scene.source(noise(each(1, 7, 8, 9, 30), each(1, 6, 7), 4))
  small = scene.reduce(paint, each(1, 2, 3, 8))
  scene.expect_match([small])
}

test "a reduction carries on from one chunk of pixels to the next" {
  var scene = Scene {}
  paint = scene.source(noise(each(767, 768, 1601), 4, 5))
  small = scene.reduce(paint, each(2, 3))
  scene.expect_match([small])
}

// 11 is the last factor that's added up in 16 bits, and a chunk is 512 pixels.
test "large blocks are exact, even white ones that are wider than a chunk" {
  (width, height, factor) =
    each((530, 12, 11), (538, 12, 11), (530, 13, 12), (1100, 3, 512), (1100, 3, 700))
  var scene = Scene {}
  paint = scene.source(each(noise(width, height, 6), draw(width, height, (_, _, _) => 255)))
  small = scene.reduce(paint, factor)
  scene.expect_match([small])
}
