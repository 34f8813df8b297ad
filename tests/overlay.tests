import rowpipe { DifferentSizes, Graph, Plan }
import ./support/scene { Scene }
import ./support/whole { draw, noise, specks }

test "half-clear red over blue is purple" {
  var scene = Scene {}
  red = scene.source(draw(9, 1, (_, _, channel) => [255, 0, 0, 255][channel]))
  blue = scene.source(draw(9, 1, (_, _, channel) => [0, 0, 255, 255][channel]))
  both = scene.overlay(red, blue, 128)
  expect scene.stream([both]) == [draw(9, 1, (_, _, channel) => [128, 0, 127, 255][channel])]
}

test "an overlay matches the whole pictures'" {
  width = each(1, 7, 8, 21)
  var scene = Scene {}
  top = scene.source(noise(width, 4, 6))
  bottom = scene.source(noise(width, 4, 7))
  both = scene.overlay(top, bottom, each(0, 1, 128, 254, 255))
  scene.expect_match([both])
}

test "the bottom shows through a top that's mostly clear" {
  var scene = Scene {}
  top = scene.source(specks(101, 9, 11))
  bottom = scene.source(noise(101, 9, 12))
  both = scene.overlay(top, bottom, each(70, 255))
  scene.expect_match([both])
}

test "a picture can be laid over itself, or over a long branch of itself" {
  var scene = Scene {}
  paint = scene.source(noise(9, each(1, 3, 25), 8))
  soft = scene.blur(scene.blur(scene.thicken(paint, 1), 2), 3)
  outputs = [scene.overlay(paint, paint, 99), scene.overlay(paint, soft, 200), soft]
  scene.expect_match(outputs)
}

test "lines that were drawn at twice the size are reduced onto the paint" {
  var scene = Scene {}
  paint = scene.source(noise(5, 12, 9))
  lines = scene.source(noise(10, each(23, 24), 10))
  both = scene.overlay(scene.reduce(scene.thicken(lines, 1), 2), scene.blur(paint, 4), 255)
  scene.expect_match([both])
}

test "pictures of different sizes can't be overlaid" {
  var graph = Graph.new()
  top = graph.source(4, 4)
  (width, height) = each((4, 5), (5, 4))
  bottom = graph.source(width, height)
  expect graph.overlay(top, bottom) fails DifferentSizes { .. }
}

test "reductions of one picture that only happen to be the same size are refused" {
  var graph = Graph.new()
  paint = graph.source(4, 4)
  both = graph.overlay(graph.reduce(paint, 2), graph.reduce(paint, 3))
  expect Plan.new(graph, [both]) fails :different_speeds(3)
}
