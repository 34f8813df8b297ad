import ./support/scene { Scene }
import ./support/whole { draw, grays, nearest, noise }

test "a dot spreads evenly, and counts again beyond an edge" {
  var scene = Scene {}
  dot = scene.source(draw(3, 3, (x, y, _) => if x == 0 and y == 0 { 90 } else { 0 }))
  blurred = scene.blur(dot, 1)
  expected = [[40, 20, 0], [20, 10, 0], [0, 0, 0]]
  expect scene.stream([blurred]) == [draw(3, 3, (x, y, _) => expected[y][x])]
}

test "a blur of radius 0 changes nothing" {
  var scene = Scene {}
  same = scene.blur(scene.source(grays(1, [10, 20, 30])), 0)
  scene.expect_picture(same, grays(1, [10, 20, 30]))
}

test "a blur matches the whole picture's, even one that's smaller than its window" {
  var scene = Scene {}
  paint = scene.source(noise(each(1, 2, 5, 11), each(1, 2, 5, 11), 1))
  blurred = scene.blur(paint, each(0, 1, 2, 6))
  scene.expect_match([blurred])
}

test "a blur carries on from one chunk of pixels to the next" {
  var scene = Scene {}
  paint = scene.source(noise(each(255, 256, 257, 600), 3, 2))
  blurred = scene.blur(paint, 2)
  scene.expect_match([blurred])
}

// 24 is the last radius that's added up in 16 bits, and 80 is the first width.
test "a blur is the same on each side of the change to 16 bits" {
  (width, radius) = each((79, 6), (80, 6), (80, 24), (80, 25))
  var scene = Scene {}
  paint = scene.source(noise(width, 2, 3))
  blurred = scene.blur(paint, radius)
  scene.expect_match([blurred])
}

// 1447 is the last radius that's averaged in 32 bits.
test "a vast blur is exact" {
  radius = each(1447, 1448, 2100, 100_000)
  var scene = Scene {}
  corner = scene.source(draw(2, 2, (x, y, channel) => if channel == 3 { 255 } else { 255 * x * y }))
  blurred = scene.graph.blur(corner, radius)

  // From pixel x, the window has radius + x columns that repeat the last one.
  side = 2 * radius + 1
  expected = draw(2, 2, (x, y, channel) => {
    if channel == 3 { 255 } else { nearest(255 * (radius + x) * (radius + y), side * side) }
  })

  expect scene.stream([blurred]) == [expected]
}
