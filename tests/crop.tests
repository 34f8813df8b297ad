import rowpipe { Graph, Offset, Plan }
import ./support/scene { Scene }
import ./support/whole { Picture, clear, draw, grays, nine_grays, noise }

test "a frame has the pixels inside it, and is clear outside the picture" {
  var scene = Scene {}
  ground = scene.source(nine_grays())
  inside = scene.crop(ground, 1, 1, 2, 2)
  scene.expect_picture(inside, grays(2, [50, 60, 80, 90]))

  hanging = scene.crop(ground, 2, -1, 2, 3)
  scene.expect_picture(hanging, grays(2, [clear, clear, 30, clear, 60, clear]))
}

test "a frame that misses the picture is clear, and takes no time to reach" {
  var scene = Scene {}
  (x, y) = each((3, 0), (-2, 0), (0, 3), (0, -2), (1 << 48, -(1 << 48)), (-(1 << 48), 1 << 48))
  frame = scene.crop(scene.source(nine_grays()), x, y, 2, 2)
  scene.expect_picture(frame, grays(2, [clear; 4]))
}

test "a later filter takes the frame's edges as the picture's" {
  var scene = Scene {}
  ground = scene.source(nine_grays())
  cropped_first = scene.blur(scene.crop(ground, 1, 1, 2, 2), 1)
  scene.expect_picture(cropped_first, grays(2, [63, 67, 73, 77]))

  blurred_first = scene.crop(scene.blur(ground, 1), 1, 1, 2, 2)
  scene.expect_picture(blurred_first, grays(2, [50, 57, 70, 77]))
}

test "a crop gives a piece a margin for its glow" {
  var scene = Scene {}
  glow = scene.blur(scene.crop(scene.source(grays(1, [90])), -2, -2, 5, 5), 1)
  scene.expect_picture(glow, draw(5, 5, (x, y, channel) => {
    if 1 <= x <= 3 and 1 <= y <= 3 { [10, 10, 10, 28][channel] } else { 0 }
  }))
}

test "two frames of one picture can meet" {
  var scene = Scene {}
  paint = scene.source(noise(5, 30, 1))
  upper = scene.crop(paint, -1, each(-20, -3, 0, 9, 40), 6, 15)
  both = scene.overlay(upper, scene.crop(scene.blur(paint, 2), 1, 4, 6, 15), 200)
  scene.expect_match([both, upper, paint])
}

fn frame_bytes(y: Offset) -> Int {
  var graph = Graph.new()
  frame = graph.crop(graph.source(8192, 60_000), 100, y, 3840, 2160)
  Plan.new(graph, [frame]).bytes
}

expect frame_bytes(each(-200, 0, 50_000, 1 << 48)) == 4 * (8192 + 3840)
