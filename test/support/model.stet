// The filters as README.md defines them, on whole pictures. This shares no code with the package,
// or with tests/support/whole.tests. Unlike that, it goes down and then across, which is quick
// enough for wide pictures.

import random

pub data Picture { width: Int, height: Int, values: List<Int> }

fn draw(width: Int, height: Int, value_at: fn(Int, Int, Int) -> Int) -> Picture {
  values = List.filled_by(4 * width * height, i => value_at(i / 4 % width, i / 4 / width, i % 4))
  Picture { width, height, values }
}

fn Picture.at(self, x: Int, y: Int, channel: Int) -> Int {
  @values[4 * (y.clamp(0, @height - 1) * @width + x.clamp(0, @width - 1)) + channel]
}

pub fn Picture.row(self, y: Int) -> List<u8> {
  @values.chunk(y, 4 * @width).map(value => u8(value))
}

fn nearest(total: Int, count: Int) -> Int { (2 * total + count) / (2 * count) }

fn Picture.fold_squares(self, radius: Int, join: fn(Int, Int) -> Int) -> Picture {
  columns = draw(@width, @height, (x, y, channel) => {
    var value = 0
    for dy in -radius..=radius { value = join(value, @at(x, y + dy, channel)) }
    value
  })

  draw(@width, @height, (x, y, channel) => {
    var value = 0
    for dx in -radius..=radius { value = join(value, columns.at(x + dx, y, channel)) }
    value
  })
}

pub fn Picture.blurred(self, radius: Int) -> Picture {
  totals = @fold_squares(radius, (total, value) => total + value)
  Picture { ..totals, values: totals.values.map(total => nearest(total, (2 * radius + 1).pow(2))) }
}

fn Picture.flipped(self) -> Picture {
  draw(@width, @height, (x, y, channel) => {
    @at(x, y, 3) - if channel == 3 { 0 } else { @at(x, y, channel) }
  })
}

pub fn Picture.thickened(self, radius: Int) -> Picture {
  @flipped().fold_squares(radius, (most, ink) => max(most, ink)).flipped()
}

pub fn Picture.reduced(self, factor: Int) -> Picture {
  draw(@width.ceil_div(factor), @height.ceil_div(factor), (x, y, channel) => {
    var total = 0, count = 0
    for input_y in y * factor..min((y + 1) * factor, @height) {
      for input_x in x * factor..min((x + 1) * factor, @width) {
        total += @at(input_x, input_y, channel)
        count += 1
      }
    }

    nearest(total, count)
  })
}

pub fn Picture.over(self, bottom: Picture, opacity: Int) -> Picture {
  draw(@width, @height, (x, y, channel) => {
    uncovered = 255 - nearest(@at(x, y, 3) * opacity, 255)
    nearest(@at(x, y, channel) * opacity, 255) + nearest(bottom.at(x, y, channel) * uncovered, 255)
  })
}

pub fn Picture.cropped(self, left: Int, top: Int, width: Int, height: Int) -> Picture {
  draw(width, height, (x, y, channel) => {
    is_inside = 0 <= left + x < @width and 0 <= top + y < @height
    if is_inside { @at(left + x, top + y, channel) } else { 0 }
  })
}

// Bands of noise, between others that are nearly clear.
pub fn artwork(seed: Int, width: Int, height: Int, clear_rows: Int = 9) -> Picture {
  var rng = random.new(u64(seed)), values = List.filled(4 * width * height, 0)
  for at in 0..width * height {
    if at / width % 12 < clear_rows and rng.below(150) > 0 { continue }
    alpha = rng.below(256)
    for channel in 0..3 { values[4 * at + channel] = rng.below(alpha + 1) }
    values[4 * at + 3] = alpha
  }

  Picture { width, height, values }
}
