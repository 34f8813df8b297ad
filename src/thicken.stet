// Line thickening: each pixel takes the most ink, and the most alpha, in the square around it.
//
// A channel's ink is its alpha minus its color, which is how much it would darken white paper. So
// dark lines spread over an opaque picture, and lines of any color spread over a clear one.

import ./block { Block, block_bytes }
import ./link { Radius }
import ./marks { Marks }
import ./ring { Band }

// Rows are made in groups, whose windows all have the same core of rows. Its most ink is kept, so
// each row only has to look at the few that are above it. A short window is quicker without one.
fn group_size(radius: Radius) -> Size { (4 * radius + 2).isqrt() }

pub fn core_size(row_bytes: Size, radius: Radius) -> Size {
  if radius <= 2 { 0 } else { row_bytes }
}

pub fn marks_count(row_bytes: Size, radius: Radius) -> Size {
  if radius == 0 { 0 } else { marks.count_for(row_bytes) }
}

// Rows have to be made in order, with the same core and marks. The ink is worked out in `out`.
pub fn make_row(
  input: Band,
  height: Size,
  radius: Radius,
  y: Size,
  edit core: [u8],
  edit marked: [Marks],
  edit out: [u8],
) {
  require core.size == core_size(out.size, radius), marked.size == marks_count(out.size, radius)
  proved require y < height,
    input.has_rows(y - radius, y + radius + 1, height),
    input.row_bytes == out.size

  if radius == 0 { return out.copy_from(input.row(y)) }
  (top, bottom) = (max(y - radius, 0), min(y + radius + 1, height))
  entering = if y == 0 { 0 } else { y + radius }
  if y % (2 * radius + 1) == 0 { marks.age(edit marked) }
  for input_y in entering..bottom { marks.note(edit marked, input.row(input_y)) }

  var core_top = bottom
  if core.is_empty() {
    out.fill(0)
  } else {
    place = y % group_size(radius)
    core_top = (y - place + group_size(radius) - 1 - radius).clamp(0, bottom)
    if place == 0 { core.fill(0) }
    for input_y in (if place == 0 { core_top } else { entering })..bottom {
      keep_most_ink(edit core, input.row(input_y), marked)
    }

    out.copy_from(core)
  }

  for input_y in top..core_top { keep_most_ink(edit out, input.row(input_y), marked) }
  marks.reach(edit marked, radius, out.size)
  gather_from_right(edit out, radius, marked)
  finish_from_left(edit out, radius, marked)
}

simd fn keep_most_ink(edit ink: [u8], row: [u8], marked: [Marks]) {
  require ink.size == row.size

  marks.each_block(
    marked,
    group => group.drawn(),
    at => {
      pixels = flip(block.load_padded(row, at))
      block.store_clipped(edit ink, at, larger(block.load_padded(ink, at), pixels))
    },
  )
}

// Gives each pixel the most of itself and the `radius` pixels to its right. A pass can triple that
// span, so a wide window takes few of them.
simd fn gather_from_right(edit ink: [u8], radius: Radius, marked: [Marks]) {
  goal = min(4 * (radius + 1), ink.size)
  var span: Size = 4
  while span < goal {
    far: Size = min(2 * span, goal - span)
    near: Size = min(span, far)
    marks.each_block(
      marked,
      group => group.within_reach(),
      at => {
        if at + far + block_bytes <= ink.size {
          further = larger(block.load(ink, at + near), block.load(ink, at + far))
          block.store(edit ink, at, larger(block.load(ink, at), further))
        } else {
          further = larger(
            block.load_padded(ink, min(at + near, ink.size)),
            block.load_padded(ink, min(at + far, ink.size)),
          )
          block.store_clipped(edit ink, at, larger(block.load_padded(ink, at), further))
        }
      },
    )

    span += far
  }
}

// The pixel that's `radius` to the left, or else the first, has gathered the rest of the window.
simd fn finish_from_left(edit ink: [u8], radius: Radius, marked: [Marks]) {
  marks.each_block_backward(
    marked,
    group => group.within_reach(),
    at => {
      left = if at >= 4 * radius {
        block.load_padded(ink, at - 4 * radius)
      } else {
        load_over_edge(ink, 4 * radius - at)
      }

      block.store_clipped(edit ink, at, flip(larger(block.load_padded(ink, at), left)))
    },
  )
}

// Loads a block that starts `overhang` bytes before the row, where the first pixel repeats.
inline fn load_over_edge(row: [u8], overhang: Size) -> Block {
  var pixels = [u8(0); block_bytes]
  first = row.load_le32(0)
  for x in 0..16 { pixels.store_le32(4 * x, first) }
  if overhang < block_bytes {
    inside = row.first_items(block_bytes - overhang)
    pixels[overhang..][..inside.size].copy_from(inside)
  }

  block.load(pixels, 0)
}

// Turns colors into inks, or inks into colors. Neither is above its alpha, so this never wraps.
inline fn flip(pixels: Block) -> Block {
  var flipped = [u8(0); block_bytes]
  for k in 0..block_bytes {
    flipped[k] = pixels[k | 3] -% (if k & 3 == 3 { 0 } else { pixels[k] })
  }

  flipped
}

inline fn larger(left: Block, right: Block) -> Block {
  var most = [u8(0); block_bytes]
  for k in 0..block_bytes { most[k] = max(left[k], right[k]) }
  most
}
