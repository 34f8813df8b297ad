// Line thickening: each pixel takes the most ink, and the most alpha, in the square around it.
//
// A channel's ink is its alpha minus its color, which is how much it would darken white paper. So
// dark lines spread over an opaque picture, and lines of any color spread over a clear one.

part proofs/thicken

import ./block { Block, block_bytes }
import ./exact {
  Rows, Grid, alpha_of, clear_has_no_ink, color_is_under_alpha, darkest_joins, is_blank,
  most_ink_is_under_alpha, most_ink_joins,
}
import ./link { Radius }
import ./marks { Kind, Marks, Walk, is_marked }
import ./ring { Band }

// Rows are made in groups, whose windows all have the same core of rows. Its most ink is kept, so
// each row only has to look at the few that are above it. A short window is quicker without one.
fn group_size(radius: Radius) -> Size {
  claim 1 <= result <= radius + 1

  (4 * radius + 2).isqrt()
}

pub fn core_size(row_bytes: Size, radius: Radius) -> Size {
  if radius <= 2 { 0 } else { row_bytes }
}

pub fn marks_count(row_bytes: Size, radius: Radius) -> Size {
  if radius == 0 { 0 } else { marks.count_for(row_bytes) }
}

// The core and the marks are as the rows before y have left them.
pub spec fn is_ready(core: [u8], marked: [Marks], grid: Grid, radius: Radius, y: Int) -> Bool {
  radius == 0 or (marks_are_ready(marked, grid, radius, y) and core_is_ready(core, grid, radius, y))
}

// Rows have to be made in order, with the same core and marks. The ink is worked out in `out`.
internal fn make_row(
  input: Band,
  height: Size,
  radius: Radius,
  y: Size,
  edit core: [u8],
  edit marked: [Marks],
  edit out: [u8],
) {
  require core.size == core_size(out.size, radius), marked.size == marks_count(out.size, radius)
  proved require has_window(input, height, radius, y), input.row_bytes == out.size
  proved require is_ready(core, marked, input.grid(), radius, y)
  claim never panics
  claim every i in 0..out.size { out[i] == input.grid().thickened(radius, i / 4, y, i % 4) }
  claim is_ready(core, marked, input.grid(), radius, y + 1)

  spec grid = input.grid()
  if radius == 0 {
    prove every i in 0..out.size {
      grid.thickened(0, i / 4, y, i % 4) == grid.at(i / 4, y, i % 4)
    } by {
      lone_pixel_stays(grid, i / 4, y, i % 4)
    }

    return out.copy_from(input.row(y))
  }

  mark_window(input, height, radius, y, edit marked)
  gather_from_above(input, height, radius, y, marked, edit core, edit out)

  spec window = window_of(grid, radius, y)
  spec drawn = marked
  marks.reach(edit marked, radius, out.size)
  proof rest_stays_clear(drawn, marked, window, radius)
  gather_from_right(edit out, radius, marked, proof_only(window))
  finish_from_left(edit out, radius, marked, proof_only(window))
}

// Marks the blocks that the window's new rows have drawn in.
inline fn mark_window(input: Band, height: Size, radius: Radius, y: Size, edit marked: [Marks]) {
  proved require has_window(input, height, radius, y),
    marks_are_ready(marked, input.grid(), radius, y)
  claim never panics
  claim marks_are_ready(marked, input.grid(), radius, y + 1)

  spec grid = input.grid()
  spec place = y % (2 * radius + 1)
  if y % (2 * radius + 1) == 0 { marks.age(edit marked) }
  proof if y > 0 { keeps_marks(old marked, marked, grid, radius, y) }

  spec top = max(y - radius, 0)
  spec recent = min(y - place + radius, height)
  for input_y in (if y == 0 { 0 } else { y + radius })..min(y + radius + 1, height) {
    invariant marks.fit(marked, :drawn, input.row_bytes)
    invariant covers(marked, :drawn, grid.rows(top, min(input_y, height)))
    invariant covers(marked, :recent, grid.rows(recent, min(input_y, height)))

    spec before = marked
    row = input.row(input_y)
    marks.note(edit marked, row)
    proof {
      covers_row(before, marked, :drawn, grid.rows(top, input_y), row)
      covers_row(before, marked, :recent, grid.rows(recent, input_y), row)
    }
  }
}

// Gives each pixel the most ink of its column of the window.
inline fn gather_from_above(
  input: Band,
  height: Size,
  radius: Radius,
  y: Size,
  marked: [Marks],
  edit core: [u8],
  edit out: [u8],
) {
  proved require has_window(input, height, radius, y),
    marks_are_ready(marked, input.grid(), radius, y + 1)
  proved require core_is_ready(core, input.grid(), radius, y)
  proved require out.size == input.row_bytes, core.size == 0 or core.size == out.size
  claim never panics
  claim has_inks(out, window_of(input.grid(), radius, y))
  claim core_is_ready(core, input.grid(), radius, y + 1)

  spec grid = input.grid()
  (top, bottom) = (max(y - radius, 0), min(y + radius + 1, height))
  spec window = grid.rows(top, bottom)
  var core_top = bottom
  if core.is_empty() {
    out.fill(0)
  } else {
    place = y % group_size(radius)
    proof counts_on(y, group_size(radius))
    core_top = max(y - place + group_size(radius) - 1 - radius, 0)
    if place == 0 { core.fill(0) }
    proof if place == 0 { no_rows_no_ink(core, grid, core_top) }
    entering = if place == 0 { core_top } else { min(y + radius, height) }
    spec kept = core
    keep_rows(edit core, input, entering, bottom, marked, proof_only(window))
    proof inks_join(core, kept, grid.rows(core_top, entering), grid.rows(entering, bottom))
    out.copy_from(core)
  }

  prove top <= core_top <= bottom and has_inks(out, grid.rows(core_top, bottom))
  keep_rows(edit out, input, top, core_top, marked, proof_only(window))
}

inline fn keep_rows(
  edit ink: [u8],
  input: Band,
  top: Size,
  bottom: Size,
  marked: [Marks],
  window: ProofOnly<Rows>,
) {
  proved require window.grid == input.grid(),
    window.grid.is_premultiplied(),
    ink.size == input.row_bytes
  proved require 0 <= window.top <= top <= bottom <= window.bottom <= window.grid.height,
    input.has_rows(window.top, window.bottom, window.grid.height)
  proved require marks.fit(marked, :drawn, ink.size), covers(marked, :drawn, window)
  claim never panics
  claim has_more_ink(ink, old ink, window.grid.rows(top, bottom))

  for input_y in top..bottom {
    invariant has_more_ink(ink, old ink, window.grid.rows(top, input_y))

    row = input.row(input_y)
    proof skipped_blocks_are_clear(marked, window, input_y, row)
    keep_most_ink(edit ink, row, marked)
    prove every i in 0..ink.size {
      ink[i] == max(Int((old ink)[i]), window.grid.rows(top, input_y + 1).darkest(i / 4, i % 4))
    } by {
      unfold window.grid.rows(top, input_y + 1).darkest(i / 4, i % 4)
    }
  }
}

simd fn keep_most_ink(edit ink: [u8], row: [u8], marked: [Marks]) {
  require ink.size == row.size
  proved require row.size % 4 == 0, marks.fit(marked, :drawn, row.size)
  proved require every i in 0..row.size {
    is_marked(marked, :drawn, i / block_bytes) or flipped(row, i) == 0
  }

  claim never panics
  claim every i in 0..ink.size { ink[i] == max((old ink)[i], flipped(row, i)) }

  var walk = Walk.rightward(marked, :drawn)
  spec var passed = 0
  loop {
    invariant every i in 0..ink.size {
      ink[i]
        == if i / block_bytes < passed { max((old ink)[i], flipped(row, i)) } else { (old ink)[i] }
    }

    decreases 64 * marked.size - passed

    at = walk.next_right(proof_only(passed)) else return
    pixels = flip(block.load_padded(row, at))
    prove every k in 0..min(block_bytes, row.size - at) { pixels[k] == flipped(row, at + k) }
    block.store_clipped(edit ink, at, larger(block.load_padded(ink, at), pixels))
    spec passed = at / block_bytes + 1
  }
}

// Gives each pixel the most of itself and the `radius` pixels to its right. A pass can triple that
// span, so a wide window takes few of them.
simd fn gather_from_right(
  edit ink: [u8],
  radius: Radius,
  marked: [Marks],
  window: ProofOnly<Rows>,
) {
  proved require has_inks(ink, window), skips_only_clear(marked, window, radius)
  claim never panics
  claim has_gathered(ink, window, radius + 1)

  goal = min(4 * (radius + 1), ink.size)
  var span: Size = 4

  while span < goal {
    invariant span % 4 == 0 and 4 <= span <= goal and has_gathered(ink, window, span / 4)

    far: Size = min(2 * span, goal - span)
    near: Size = min(span, far)
    proof spans_join(ink, marked, window, radius, span / 4, near / 4, far / 4)
    keep_most_of_three(edit ink, near, far, marked)
    span += far
  }
}

inline fn keep_most_of_three(edit ink: [u8], near: Size, far: Size, marked: [Marks]) {
  proved require marks.fit(marked, :within_reach, ink.size), near <= far <= ink.size
  claim never panics
  claim every i in 0..ink.size {
    ink[i]
      == if is_marked(marked, :within_reach, i / block_bytes) {
        most_of_three(old ink, i, near, far)
      } else {
        (old ink)[i]
      }
  }

  var walk = Walk.rightward(marked, :within_reach)
  spec var passed = 0
  loop {
    invariant every i in 0..ink.size {
      is_done = i / block_bytes < passed and is_marked(marked, :within_reach, i / block_bytes)
      ink[i] == if is_done { most_of_three(old ink, i, near, far) } else { (old ink)[i] }
    }

    decreases 64 * marked.size - passed

    at = walk.next_right(proof_only(passed)) else return

    keep_in_block(edit ink, at, near, far)
    spec passed = at / block_bytes + 1
  }
}

inline fn keep_in_block(edit ink: [u8], at: Size, near: Size, far: Size) {
  proved require at < ink.size, near <= far
  claim never panics
  claim every i in 0..ink.size {
    ink[i]
      == if at <= i < at + block_bytes {
        most_of_three(old ink, i, near, far)
      } else {
        (old ink)[i]
      }
  }

  if at + far + block_bytes <= ink.size {
    further = larger(block.load(ink, at + near), block.load(ink, at + far))
    block.store(edit ink, at, larger(block.load(ink, at), further))
  } else {
    further = larger(
      block.load_padded(ink, min(at + near, ink.size)),
      block.load_padded(ink, min(at + far, ink.size)),
    )
    block.store_clipped(edit ink, at, larger(block.load_padded(ink, at), further))
  }
}

// The pixel that's `radius` to the left, or else the first, has gathered the rest of the window.
simd fn finish_from_left(edit ink: [u8], radius: Radius, marked: [Marks], window: ProofOnly<Rows>) {
  proved require has_gathered(ink, window, radius + 1), skips_only_clear(marked, window, radius)
  claim never panics
  claim every i in 0..ink.size { ink[i] == finished(window, radius, i) }

  var walk = Walk.leftward(marked, :within_reach)
  spec var passed = 64 * marked.size
  prove every i in 0..ink.size {
    is_marked(marked, :within_reach, i / block_bytes) or ink[i] == finished(window, radius, i)
  } by {
    if not is_marked(marked, :within_reach, i / block_bytes) {
      skipped_has_no_ink(marked, window, radius, i / 4, radius + 1, i % 4)
    }
  }

  loop {
    invariant every i in 0..ink.size {
      ink[i] == if i / block_bytes >= passed { finished(window, radius, i) } else { (old ink)[i] }
    }

    decreases passed

    at = walk.next_left(proof_only(passed)) else return
    block.store_clipped(edit ink, at, finish_block(ink, at, radius, window))
    spec passed = at / block_bytes
  }
}

inline fn finish_block(ink: [u8], at: Size, radius: Radius, window: ProofOnly<Rows>) -> Block {
  proved require at % 4 == 0, at < ink.size, ink.size == 4 * window.grid.width
  proved require every i in 0..min(at + block_bytes, ink.size) {
    ink[i] == gathered(window, i / 4, radius + 1, i % 4)
  }

  claim never panics
  claim every k in 0..min(block_bytes, ink.size - at) {
    result[k] == finished(window, radius, at + k)
  }

  left = if at >= 4 * radius {
    block.load_padded(ink, at - 4 * radius)
  } else {
    load_over_edge(ink, 4 * radius - at)
  }

  most = larger(block.load_padded(ink, at), left)
  prove every k in 0..min(block_bytes, ink.size - at) {
    most[k] == most_around(window, radius, (at + k) / 4, k % 4)
  } by {
    x = (at + k) / 4
    most_ink_joins(
      window,
      max(x - radius, 0),
      x,
      min(max(x - radius, 0) + radius + 1, window.grid.width),
      min(x + radius + 1, window.grid.width),
      k % 4,
    )
  }

  flip(most)
}

// Loads a block that starts `overhang` bytes before the row, where the first pixel repeats.
inline fn load_over_edge(row: [u8], overhang: Size) -> Block {
  proved require row.size >= 4
  claim never panics
  claim every k in 0..min(block_bytes, overhang + row.size) {
    result[k] == if k < overhang { row[k % 4] } else { row[k - overhang] }
  }

  var pixels = [u8(0); block_bytes]
  first = row.load_le32(0)
  for x in 0..16 {
    invariant every k in 0..4 * x { pixels[k] == row[k % 4] }

    pixels.store_le32(4 * x, first)
  }

  if overhang < block_bytes {
    inside = row.first_items(block_bytes - overhang)
    pixels[overhang..][..inside.size].copy_from(inside)
  }

  block.load(pixels, 0)
}

// Turns colors into inks, or inks into colors. Neither is above its alpha, so this never wraps.
inline fn flip(pixels: Block) -> Block {
  claim every k in 0..block_bytes { result[k] == flipped(pixels, k) }

  var inks = [u8(0); block_bytes]
  for k in 0..block_bytes {
    inks[k] = pixels[k | 3] -% (if k & 3 == 3 { 0 } else { pixels[k] })
  }

  inks
}

inline fn larger(left: Block, right: Block) -> Block {
  claim every k in 0..block_bytes { result[k] == max(left[k], right[k]) }

  var most = [u8(0); block_bytes]
  for k in 0..block_bytes { most[k] = max(left[k], right[k]) }
  most
}
