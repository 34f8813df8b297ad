// The pan's two layers. They're cheap to draw, so that the time that's measured is the pipeline's.

import random

// Opaque gradients across and down the picture, with grain.
pub type Painting { gradient: List<u8>, grain: List<u8> }

const grain_offsets = 1021

pub fn Painting.new(width: Size) -> Painting {
  var rng = random.new(1), gradient = List<u8>()
  for x in 0..width {
    across = u8(150 * x / width)
    gradient.extend([across, 150 - across, 40 + across / 2, 255])
  }

  grain =
    List.filled_by(4 * (width + grain_offsets), i => u8(if i % 4 == 3 { 0 } else { rng.below(24) }))
  Painting { gradient, grain }
}

pub simd fn Painting.draw(self, y: Size, edit row: [u8]) {
  gradient = @gradient[..row.size]
  grain = @grain[4 * (y * 389 % grain_offsets)..][..row.size]
  down = u32(zigzag(y / 40, 80)) * 0x01_0101

  // No channel reaches 256, so none carries into the next.
  for x in 0..row.size / 4 {
    row.store_le32(4 * x, gradient.load_le32(4 * x) +% grain.load_le32(4 * x) +% down)
  }
}

// Wandering strokes with soft edges, and now and then a rule across the layer, in straight alpha.
pub type LineArt { strokes: List<Stroke> }

data Stroke { x: Int, phase: Size, slope: Size, color: u32 }

const stroke_alphas: [u32; 7] = [30, 140, 240, 255, 240, 140, 30]

pub fn LineArt.new(width: Size, spacing: Size) -> LineArt {
  var rng = random.new(2)
  strokes = List.filled_by(width.ceil_div(spacing), _ => Stroke {
    x: rng.below(width) - 200,
    phase: rng.below(5000),
    slope: 1 + rng.below(12),
    color: u32(rng.below(1 << 24)) & 0x7f_7f7f,
  })

  LineArt { strokes }
}

pub fn LineArt.draw(self, y: Size, edit row: [u8]) {
  row.fill(0)
  width = row.size / 4
  if stroke_alphas.get(y % 700 - 100) is some(alpha) {
    for x in 0..width { row.store_le32(4 * x, (alpha << 24) | 0x30_2010) }
  }

  for stroke in @strokes {
    left = stroke.x + zigzag(stroke.phase + y * stroke.slope / 8, 400)
    for x in max(left, 0)..min(left + stroke_alphas.size, width) {
      row.store_le32(4 * x, (stroke_alphas[x - left] << 24) | stroke.color)
    }
  }
}

// Goes up and down between 0 and `top`.
inline fn zigzag(at: Size, top: Size) -> Int { (at % (2 * top) - top).abs() }
