// The filters as README.md defines them, on whole pictures, in the slowest and plainest way. This
// shares no code with the package.

import random

pub data Picture { width: Int, height: Int, bytes: List<u8> }

// These sizes keep a random graph's whole pictures quick to work out.
pub type SmallWidth = Int where 1 <= it <= 10
pub type SmallHeight = Int where 1 <= it <= 40

pub fn Picture.row(self, y: Int) -> [u8] { @bytes[4 * @width * y..4 * @width * (y + 1)] }

// Beyond an edge, the nearest pixel is repeated.
fn Picture.at(self, x: Int, y: Int, channel: Int) -> Int {
  @row(y.clamp(0, @height - 1))[4 * x.clamp(0, @width - 1) + channel]
}

pub fn draw(width: Int, height: Int, value_at: fn(Int, Int, Int) -> Int) -> Picture {
  bytes = List.filled_by(4 * width * height, i => u8(value_at(i / 4 % width, i / 4 / width, i % 4)))
  Picture { width, height, bytes }
}

pub const clear = -1

// Opaque grays, or `clear`, row after row.
pub fn grays(width: Int, levels: [Int]) -> Picture {
  draw(width, levels.size / width, (x, y, channel) => {
    level = levels[y * width + x]
    if level == clear { 0 } else if channel == 3 { 255 } else { level }
  })
}

pub fn nine_grays() -> Picture { grays(3, [10, 20, 30, 40, 50, 60, 70, 80, 90]) }

// Random pixels, which are often clear, opaque, black or white.
pub fn noise(width: Int, height: Int, seed: Int) -> Picture {
  var rng = random.new(u64(seed)), bytes = List<u8>()
  for _ in 0..width * height {
    alpha = (rng.below(512) - 128).clamp(0, 255)
    for _ in 0..3 {
      bytes.push(u8((rng.below(2 * alpha + 1) - alpha / 2).clamp(0, alpha)))
    }

    bytes.push(u8(alpha))
  }

  Picture { width, height, bytes }
}

// A clear background with a patch of noise here and there, as line art is.
pub fn specks(width: Int, height: Int, seed: Int) -> Picture {
  var rng = random.new(u64(seed)), bytes = List.filled(4 * width * height, u8(0))
  for _ in 0..1 + width * height / 300 {
    patch = noise(1 + rng.below(3), 1, rng.below(1000)).bytes
    edit place = bytes[4 * rng.below(width * height)..].first_items(patch.size)
    place.copy_from(patch[..place.size])
  }

  Picture { width, height, bytes }
}

pub fn nearest(numerator: Int, denominator: Int) -> Int {
  (2 * numerator + denominator) / (2 * denominator)
}

pub fn Picture.blurred(self, radius: Int) -> Picture {
  draw(@width, @height, (x, y, channel) => {
    var total = 0, count = 0
    for dy in -radius..=radius {
      for dx in -radius..=radius {
        total += @at(x + dx, y + dy, channel)
        count += 1
      }
    }

    nearest(total, count)
  })
}

pub fn Picture.thickened(self, radius: Int) -> Picture {
  draw(@width, @height, (x, y, channel) => {
    var most_alpha = 0, most_ink = 0
    for dy in -radius..=radius {
      for dx in -radius..=radius {
        alpha = @at(x + dx, y + dy, 3)
        most_alpha = max(most_alpha, alpha)
        most_ink = max(most_ink, alpha - @at(x + dx, y + dy, channel))
      }
    }

    if channel == 3 { most_alpha } else { most_alpha - most_ink }
  })
}

pub fn Picture.reduced(self, factor: Int) -> Picture {
  draw((@width + factor - 1) / factor, (@height + factor - 1) / factor, (x, y, channel) => {
    var total = 0, count = 0
    for input_y in y * factor..min((y + 1) * factor, @height) {
      for input_x in x * factor..min((x + 1) * factor, @width) {
        total += @at(input_x, input_y, channel)
        count += 1
      }
    }

    nearest(total, count)
  })
}

pub fn Picture.over(self, bottom: Picture, opacity: Int) -> Picture {
  draw(@width, @height, (x, y, channel) => {
    alpha = nearest(@at(x, y, 3) * opacity, 255)
    nearest(@at(x, y, channel) * opacity, 255)
      + nearest(bottom.at(x, y, channel) * (255 - alpha), 255)
  })
}

pub fn Picture.cropped(self, left: Int, top: Int, width: Int, height: Int) -> Picture {
  draw(width, height, (x, y, channel) => {
    is_inside = 0 <= left + x < @width and 0 <= top + y < @height
    if is_inside { @at(left + x, top + y, channel) } else { 0 }
  })
}

pub fn Picture.placed(self, bottom: Picture, left: Int, top: Int, opacity: Int) -> Picture {
  both = @over(bottom.cropped(left, top, @width, @height), opacity)
  draw(bottom.width, bottom.height, (x, y, channel) => {
    is_covered = left <= x < left + @width and top <= y < top + @height
    if is_covered { both.at(x - left, y - top, channel) } else { bottom.at(x, y, channel) }
  })
}
