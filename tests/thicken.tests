import ./scene { Scene }
import ./whole { Picture, draw, noise }

// A picture 7 pixels wide, with a vertical line that reaches `radius` pixels from the middle.
fn line(radius: Int, color: [Int], background: [Int]) -> Picture {
  draw(7, 2, (x, _, channel) => if (x - 3).abs() <= radius {
    color[channel]
  } else {
    background[channel]
  })
}

test "a line keeps its color as it spreads over white paper or a clear sheet" {
  color = each([0, 0, 0, 255], [120, 40, 10, 255], [255, 255, 254, 255])
  background = each([255, 255, 255, 255], [0, 0, 0, 0])
  var scene = Scene {}
  thin = scene.source(line(0, color, background))
  thick = scene.thicken(thin, 2)
  expect scene.stream([thick]) == [line(2, color, background)]
}

test "thickening matches the whole picture's, even one that's smaller than its window" {
  var scene = Scene {}
  lines = scene.source(noise(each(1, 7, 8, 21), each(1, 2, 9), 3))
  thick = scene.thicken(lines, each(0, 1, 2))
  scene.expect_match([thick])
}

// Noise would fill a large window with black, and hide a window of the wrong size.
test "a dot grows to exactly its window" {
  radius = each(3, 4, 7, 8, 13, 1000)
  var scene = Scene {}
  dot = scene.source(draw(35, 30, (x, y, _) => if x == 17 and y == 14 { 200 } else { 0 }))
  thick = scene.graph.thicken(dot, radius)
  square =
    draw(35, 30, (x, y, _) => if max((x - 17).abs(), (y - 14).abs()) <= radius { 200 } else { 0 })
  expect scene.stream([thick]) == [square]
}
