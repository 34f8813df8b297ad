import ./support/scene { Scene }
import ./support/whole { Picture, draw, noise, specks }

// A picture 7 pixels wide, with a vertical line that reaches `radius` pixels from the middle.
fn line(radius: Int, color: [Int], background: [Int]) -> Picture {
  draw(7, 2, (x, _, channel) => if (x - 3).abs() <= radius {
    color[channel]
  } else {
    background[channel]
  })
}

test "a line keeps its color as it spreads over white paper or a clear background" {
  color = each([0, 0, 0, 255], [120, 40, 10, 255], [255, 255, 254, 255])
  background = each([255, 255, 255, 255], [0, 0, 0, 0])
  var scene = Scene {}
  thin = scene.source(line(0, color, background))
  thick = scene.thicken(thin, 2)
  expect scene.stream([thick]) == [line(2, color, background)]
}

test "where lines of two colors meet, thickening takes the most ink of each" {
  var scene = Scene {}
  (red, blue, black, clear) = ([255, 0, 0, 255], [0, 0, 255, 255], [0, 0, 0, 255], [0, 0, 0, 0])
  lines = scene.source(draw(3, 1, (x, _, channel) => [red, clear, blue][x][channel]))
  thick = scene.thicken(lines, 1)
  scene.expect_picture(thick, draw(3, 1, (x, _, channel) => [red, black, blue][x][channel]))
}

test "thickening matches the whole picture's, even one that's smaller than its window" {
  var scene = Scene {}
  lines = scene.source(noise(each(1, 7, 8, 21), each(1, 2, 9), 3))
  thick = scene.thicken(lines, each(0, 1, 2))
  scene.expect_match([thick])
}

// Noise would fill a large window with black, and hide a window of the wrong size.
test "a dot grows to exactly its window" {
  radius = each(3, 4, 7, 8, 13, 1000)
  var scene = Scene {}
  dot = scene.source(draw(35, 30, (x, y, _) => if x == 17 and y == 14 { 200 } else { 0 }))
  thick = scene.graph.thicken(dot, radius)
  square =
    draw(35, 30, (x, y, _) => if max((x - 17).abs(), (y - 14).abs()) <= radius { 200 } else { 0 })
  expect scene.stream([thick]) == [square]
}

// Thickens by stamping a square for each pixel that isn't clear, which is quick if there are few.
fn stamped(picture: Picture, radius: Int) -> Picture {
  Picture { width, height, bytes } = picture
  var inks = List.filled(bytes.size, 0)
  for at in 0..bytes.size by 4 {
    (x, y, alpha) = (at / 4 % width, at / 4 / width, Int(bytes[at + 3]))
    if alpha == 0 { continue }
    ink = [alpha - bytes[at], alpha - bytes[at + 1], alpha - bytes[at + 2], alpha]
    for row in max(y - radius, 0)..min(y + radius + 1, height) {
      for i in 4 * (row * width + max(x - radius, 0))
          ..4 * (row * width + min(x + radius + 1, width)) {
        inks[i] = max(inks[i], ink[i % 4])
      }
    }
  }

  draw(width, height, (x, y, channel) => {
    at = 4 * (y * width + x)
    if channel == 3 { inks[at + 3] } else { inks[at + 3] - inks[at + channel] }
  })
}

fn expect_stamped(picture: Picture, radius: Int) {
  var scene = Scene {}
  lines = scene.source(picture)
  thick = scene.graph.thicken(lines, radius)
  expect scene.stream([thick]) == [stamped(picture, radius)]
}

type SpeckledWidth = Int where 1 <= it <= 100
type SpeckledHeight = Int where 1 <= it <= 60
type SpeckRadius = Int where 0 <= it <= 35

test "specks spread over a clear background" (
  seed: u32,
  width: SpeckledWidth,
  height: SpeckledHeight,
  radius: SpeckRadius,
) {
  expect_stamped(specks(width, height, seed), radius)
}

test "a lone dot lasts for just its window, whichever row it's in" {
  radius = each(1, 2, 3, 7)
  dot_y = each(0..32)
  expect_stamped(draw(16, 45, (x, y, _) => if x == 5 and y == dot_y { 200 } else { 0 }), radius)
}

// Blocks are 16 pixels wide, and are marked in groups of 64.
test "a dot spreads into the next block, and the next group of blocks" {
  dot_x = each(0, 15, 16, 1023, 1024, 2047, 2048, 2080)
  picture = draw(2081, 2, (x, y, _) => if x == dot_x and y == 1 { 200 } else { 0 })
  expect_stamped(picture, each(1, 16, 17, 1008, 1009, 1100))
}
