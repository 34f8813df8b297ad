// A box blur of a short radius, done wholly in 16-bit lanes.
//
// A column's sum fits in 16 bits, but a window's total may not, and is only kept modulo 2^16.
// That's enough, since an average can't be far from the one in the row above. Taking away what that
// one accounts for leaves a small number, which says how much the average has changed.

import ./block { Block, Words, block_bytes }
import ./ring { Band }
import ./sums { WordDivisor }

// This is the longest whose change in total, with its bias, stays within what a WordDivisor takes.
pub const max_radius = 24

type ShortRadius = Int where 1 <= it <= max_radius

// The sums of the even columns come first, and then those of the odd ones, so that a vector of each
// covers a block. Both have a margin of two blocks on each side, where the edge's sums are
// repeated.
const margin = 32
const margin_count = 2 * 4 * margin

pub fn sum_count(row_bytes: Size) -> Size { row_bytes.round_up(block_bytes) + margin_count }

// Where a column's four sums start.
inline fn place_of(column: Int, count: Size) -> Size {
  (if column & 1 == 0 { 0 } else { count / 2 }) + 4 * ((column + margin) / 2)
}

// Rows have to be made in order, with the same sums, which start as zeros. `above` is the row that
// was made last, or none if that's still in `out`, which also starts as zeros.
pub fn make_row(
  input: Band,
  height: Size,
  radius: ShortRadius,
  y: Size,
  edit sums: [u16],
  above: [u8]?,
  edit out: [u8],
) {
  require sums.size == sum_count(out.size)
  proved require y < height,
    input.has_rows(y - radius, y + radius + 1, height),
    input.row_bytes == out.size

  side = 2 * radius + 1
  divisor = WordDivisor.of(side * side) else panic("a short radius has a small area")

  // The first window is filled a row at a time, so that its averages climb from 0 in small steps.
  if y == 0 {
    for input_y in -radius..radius {
      entering = input.row(input_y.clamp(0, height - 1))
      move_down(Move { radius, divisor, entering, leaving: [] }, edit sums, none, edit out)
    }
  }

  (entering, leaving) = (input.row(min(y + radius, height - 1)), input.row(max(y - radius, 0)))
  move = Move { radius, divisor, entering, leaving }
  move_down(move, edit sums, if y == 0 { none } else { above }, edit out)
}

// One row enters the window before it's averaged, and one leaves afterward. Taking that one out
// now, and not on the next turn, saves a row in the input's ring.
data Move { radius: ShortRadius, divisor: WordDivisor, entering: [u8], leaving: [u8] }

simd fn move_down(move: Move, edit sums: [u16], above: [u8]?, edit out: [u8]) {
  // One row can move an average by this much, either way.
  most_change = 255.ceil_div(2 * move.radius + 1)
  if move.radius <= 5 {
    // The whole total is small enough to divide.
    slide(move, edit sums, 0, (_, _) => [0; block_bytes], edit out)
  } else if above is some(row) {
    slide(move, edit sums, most_change, (_, at) => block.load_padded(row, at), edit out)
  } else {
    slide(move, edit sums, most_change, (row, at) => block.load_padded(row, at), edit out)
  }
}

// Columns are added to this many bytes ahead of the window, so that the writes have landed by the
// time they're read. They're subtracted from as soon as it has passed.
const lead = 8 * block_bytes
const lag = 2 * block_bytes

// Slides the window along the columns. `guess` returns a block's averages to within `most_change`.
inline fn slide(
  move: Move,
  edit sums: [u16],
  most_change: Size,
  guess: fn([u8], Size) -> Block,
  edit out: [u8],
) {
  require sums.size == sum_count(out.size), move.entering.size == out.size

  Move { radius, divisor, entering, leaving } = move
  area = u16((2 * radius + 1) * (2 * radius + 1))
  last_block = (out.size - 1).round_down(block_bytes)
  for at in 0..min(lead, last_block) by block_bytes {
    add(edit sums, at / 2, block.load(entering, at))
  }

  add(edit sums, last_block / 2, block.load_padded(entering, last_block))
  repeat_edges(edit sums, out.size / 4, radius)

  // The window starts one to the left of the first pixel. Its bias rounds each average to the
  // nearest, and keeps each change from being negative.
  var first = [u16(most_change * area + area / 2); 4], totals = [u16(0); 32]
  for column in -radius - 1..radius {
    column_sums = sums[place_of(column, sums.size)..][..4]
    for k in 0..4 { first[k] +%= column_sums[k] }
  }

  for k in 0..32 { totals[k] = first[k & 3] }

  (even_right, odd_right) = (place_of(radius, sums.size), place_of(radius + 1, sums.size))
  (even_left, odd_left) = (place_of(-radius - 1, sums.size), place_of(-radius, sums.size))

  // `totals` has the odd pixels' windows. Each is the one a block before, plus the steps of the
  // last eight pairs of pixels, which are added up by doubling.
  var ones = [u16(0); 32], twos = [u16(0); 32], fours = [u16(0); 32]
  var word: Size = 0
  while 2 * word + block_bytes + margin_count <= sums.size {
    at = 2 * word
    if at + lead + block_bytes < entering.size {
      add(edit sums, word + lead / 2, block.load(entering, at + lead))
    }

    // A write that misses the cache holds up those behind it, which the next reads are waiting for.
    out.prefetch(at + lead)

    odd_steps = difference(sums, odd_right + word, odd_left + word)
    var steps = difference(sums, even_right + word, even_left + word)
    for k in 0..32 { steps[k] +%= odd_steps[k] }
    add_earlier(edit steps, edit ones, 4)
    add_earlier(edit steps, edit twos, 8)
    add_earlier(edit steps, edit fours, 16)
    for k in 0..32 { totals[k] +%= steps[k] }

    var pixels = guess(out, at)
    var even = block.alternate_pixels(pixels, 0), odd = block.alternate_pixels(pixels, 1)
    for k in 0..32 {
      even[k] = divisor.divide(totals[k] -% odd_steps[k] -% even[k] *% area)
    }

    for k in 0..32 { odd[k] = divisor.divide(totals[k] -% odd[k] *% area) }
    changes = block.weave_pixels(even, odd)
    for k in 0..block_bytes { pixels[k] = pixels[k] +% changes[k] -% u8.wrap(most_change) }
    block.store_clipped(edit out, at, pixels)

    if lag <= at < leaving.size {
      subtract(edit sums, word - lag / 2, block.load(leaving, at - lag))
    }

    word += 32
  }

  for at in max(last_block + block_bytes - lag, 0)..leaving.size by block_bytes {
    subtract(edit sums, at / 2, block.load_padded(leaving, at))
  }
}

inline fn add(edit sums: [u16], word: Size, pixels: Block) {
  update(edit sums, word, pixels, (sum, value) => sum +% value)
}

inline fn subtract(edit sums: [u16], word: Size, pixels: Block) {
  update(edit sums, word, pixels, (sum, value) => sum -% value)
}

inline fn update(edit sums: [u16], word: Size, pixels: Block, change: fn(u16, u16) -> u16) {
  require sums.size / 2 + 2 * margin + word + 32 <= sums.size

  (even, odd) = (block.alternate_pixels(pixels, 0), block.alternate_pixels(pixels, 1))
  (even_at, odd_at) = (2 * margin + word, sums.size / 2 + 2 * margin + word)
  for k in 0..32 { sums[even_at + k] = change(sums[even_at + k], even[k]) }
  for k in 0..32 { sums[odd_at + k] = change(sums[odd_at + k], odd[k]) }
}

inline fn repeat_edges(edit sums: [u16], width: Size, radius: ShortRadius) {
  var left = [u16(0); 4], right = [u16(0); 4]
  left.copy_from(sums[place_of(0, sums.size)..][..4])
  right.copy_from(sums[place_of(width - 1, sums.size)..][..4])
  for distance in 0..=radius {
    sums[place_of(-1 - distance, sums.size)..][..4].copy_from(left)
    sums[place_of(width + distance, sums.size)..][..4].copy_from(right)
  }
}

inline fn difference(sums: [u16], right: Size, left: Size) -> Words {
  require right + 32 <= sums.size, left + 32 <= sums.size

  var words = [u16(0); 32]
  for k in 0..32 { words[k] = sums[right + k] -% sums[left + k] }
  words
}

// Adds to each word the one that's `distance` before it, which may be in the `earlier` vector. Then
// that one is replaced, ready for the next block.
inline fn add_earlier(edit words: Words, edit earlier: Words, distance: Int) {
  var shifted = [u16(0); 32]
  for k in 0..32 {
    shifted[k] = if k < distance {
      earlier[(k - distance) & 31]
    } else {
      words[(k - distance) & 31]
    }
  }

  earlier = words
  for k in 0..32 { words[k] +%= shifted[k] }
}
