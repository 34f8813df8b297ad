// A box blur of a short radius, done wholly in 16-bit lanes.
//
// A column's sum fits in 16 bits, but a window's total may not, and is only kept modulo 2^16.
// That's enough, since an average can't be far from the one in the row above. Taking away what that
// one accounts for leaves a small number, which says how much the average has changed.

part proofs/short_blur

import ./block { Block, Words, block_bytes }
import ./exact {
  Rows, Grid, column_ends, edge_repeats, is_blank, nearest, rounds_by_half, total_ends, within,
}
import ./ring { Band }
import ./sums { WordDivisor }

// This is the longest whose change in total, with its bias, stays within what a WordDivisor takes.
pub const max_radius = 24

type ShortRadius = Int where 1 <= it <= max_radius

// The sums of the even columns come first, and then those of the odd ones, so that a vector of each
// covers a block. Both have a margin of two blocks on each side, where the edge's sums are
// repeated.
const margin = 32
const margin_count = 2 * 4 * margin

pub fn sum_count(row_bytes: Size) -> Size { row_bytes.round_up(block_bytes) + margin_count }

// Where a column's four sums start.
inline fn place_of(column: Int, count: Size) -> Size {
  proved require -margin <= column < count / 4 - margin
  claim never panics
  claim result == place(column, count)

  (if column & 1 == 0 { 0 } else { count / 2 }) + 4 * ((column + margin) / 2)
}

// The sums are as the rows before y have left them.
pub spec fn is_ready(sums: [u16], grid: Grid, radius: Int, y: Int) -> Bool {
  has_columns(sums, grid.kept_rows(radius, y))
}

// Rows have to be made in order, with the same sums, which start as zeros. `above` is the row that
// was made last, or none if that's still in `out`, which also starts as zeros.
internal fn make_row(
  input: Band,
  height: Size,
  radius: ShortRadius,
  y: Size,
  edit sums: [u16],
  above: [u8]?,
  edit out: [u8],
) {
  require sums.size == sum_count(out.size)
  proved require y < height,
    input.has_rows(y - radius, y + radius + 1, height),
    input.row_bytes == out.size
  proved require is_ready(sums, input.grid(), radius, y), out.size <= 1 << 48
  proved require if y == 0 {
    is_blank(out)
  } else {
    is_blurred(above else out, input.grid(), radius, y - 1)
  }

  claim never panics
  claim is_blurred(out, input.grid(), radius, y)
  claim is_ready(sums, input.grid(), radius, y + 1)

  side = 2 * radius + 1
  divisor = WordDivisor.of(side * side) else panic("a short radius has a small area")
  spec grid = input.grid()

  // The first window is filled a row at a time, so that its averages climb from 0 in small steps.
  if y == 0 {
    for input_y in -radius..radius {
      entering = input.nearest_row(input_y, height)
      move = Move {
        radius,
        divisor,
        entering,
        leaving: [],
        kept: proof_only(grid.rows(-radius, input_y)),
      }

      move_down(move, edit sums, none, edit out)
    }
  }

  (entering, leaving) =
    (input.nearest_row(y + radius, height), input.nearest_row(y - radius, height))
  move = Move {
    radius,
    divisor,
    entering,
    leaving,
    kept: proof_only(grid.rows(y - radius, y + radius)),
  }

  proof if y > 0 { row_above_is_near(above else out, grid, radius, y) }
  move_down(move, edit sums, if y == 0 { none } else { above }, edit out)
}

pub spec fn is_blurred(row: [u8], grid: Grid, radius: Int, y: Int) -> Bool {
  row.size == 4 * grid.width
    and every i in 0..row.size { row[i] == grid.blurred(radius, i / 4, y, i % 4) }
}

// One row enters the window before it's averaged, and one leaves afterward. Taking that one out
// now, and not on the next turn, saves a row in the input's ring.
data Move {
  radius: ShortRadius,
  divisor: WordDivisor,
  entering: [u8],
  leaving: [u8],
  // The rows that are in the sums beforehand.
  kept: ProofOnly<Rows>,
}

// Where to find a block's averages, to within `most_change`.
type Guess = zero | above([u8]) | in_place

simd fn move_down(move: Move, edit sums: [u16], above: [u8]?, edit out: [u8]) {
  proved require move.is_sound(), has_columns(sums, move.kept), out.size == move.entering.size
  proved require is_near(above else out, move.kept, move.radius)
  claim never panics
  claim has_columns(sums, move.left_over())
  claim every i in 0..out.size { out[i] == average_at(move.window(), move.radius, i) }

  // One row can move an average by this much, either way.
  most_change = 255.ceil_div(2 * move.radius + 1)
  proof guesses_are_close(move, above else out)
  if move.radius <= 5 {
    // The whole total is small enough to divide.
    slide(move, edit sums, 0, :zero, edit out)
  } else if above is some(row) {
    slide(move, edit sums, most_change, :above(row), edit out)
  } else {
    slide(move, edit sums, most_change, :in_place, edit out)
  }
}

// Columns are added to this many bytes ahead of the window, so that the writes have landed by the
// time they're read. They're subtracted from as soon as it has passed.
const lead = 8 * block_bytes
const lag = 2 * block_bytes

// Slides the window along the columns.
inline fn slide(move: Move, edit sums: [u16], most_change: Size, guess: Guess, edit out: [u8]) {
  require sums.size == sum_count(out.size), move.entering.size == out.size
  proved require move.is_sound(), has_columns(sums, move.kept), fits_bias(move.radius, most_change)
  proved require if guess is :above(row) { row.size == out.size }
  proved require every i in 0..out.size { move.is_close(guessed(guess, out, i), most_change, i) }
  claim never panics
  claim has_columns(sums, move.left_over())
  claim every i in 0..out.size { out[i] == average_at(move.window(), move.radius, i) }

  Move { radius, divisor, entering, leaving, kept: _ } = move
  area = u16((2 * radius + 1) * (2 * radius + 1))
  start_columns(move, edit sums)

  // Its bias rounds each average to the nearest, and keeps each change from being negative.
  bias = u16(most_change * area + area / 2)
  var totals = first_totals(move, sums, bias)

  (even_right, odd_right) = (place_of(radius, sums.size), place_of(radius + 1, sums.size))
  (even_left, odd_left) = (place_of(-radius - 1, sums.size), place_of(-radius, sums.size))

  // `totals` has the odd pixels' windows. Each is the one a block before, plus the steps of the
  // last eight pairs of pixels, which are added up by doubling.
  var ones = [u16(0); 32], twos = [u16(0); 32], fours = [u16(0); 32]
  var word: Size = 0
  while 2 * word + block_bytes + margin_count <= sums.size {
    invariant word % 32 == 0 and 2 * word + margin_count <= sums.size
    invariant move.is_under_way(sums, 2 * word - lag, 2 * word + lead)
    invariant move.has_totals(totals, bias, word / 2 - 16)
    invariant move.has_steps(ones, 1, word / 2 - 16)
      and move.has_steps(twos, 2, word / 2 - 16)
      and move.has_steps(fours, 4, word / 2 - 16)
    invariant every i in 0..out.size {
      out[i] == if i < 2 * word { average_at(move.window(), radius, i) } else { (old out)[i] }
    }

    at = 2 * word
    spec before = sums
    if at + lead + block_bytes < entering.size {
      ahead = block.load(entering, at + lead)
      add(edit sums, word + lead / 2, ahead)
      proof block_enters(move, before, sums, ahead, at - lag, at + lead)
    }

    prove move.is_under_way(sums, at - lag, at + lead + block_bytes)

    // A write that misses the cache holds up those behind it, which the next reads are waiting for.
    out.prefetch(at + lead)

    odd_steps = difference(sums, odd_right + word, odd_left + word)
    var steps = difference(sums, even_right + word, even_left + word)
    proof {
      finds_steps(move, sums, word, 0, steps)
      finds_steps(move, sums, word, 1, odd_steps)
    }

    add_up_steps(
      move,
      proof_only(word / 2),
      odd_steps,
      edit steps,
      edit ones,
      edit twos,
      edit fours,
    )
    spec earlier = totals
    for k in 0..32 { totals[k] +%= steps[k] }
    proof totals_move_on(move, earlier, steps, totals, bias, word / 2)

    guesses = match guess {
      :zero => [u8(0); block_bytes]
      :above(row) => block.load_padded(row, at)
      :in_place => block.load_padded(out, at)
    }

    pixels = correct(guesses, totals, odd_steps, area, divisor, most_change)
    prove every k in 0..min(block_bytes, out.size - at) {
      pixels[k] == average_at(move.window(), radius, at + k)
    } by {
      prove guesses[k] == guessed(guess, old out, at + k)
      recovers_average(move, totals, odd_steps, guesses[k], most_change, at, k)
    }

    block.store_clipped(edit out, at, pixels)

    spec added = sums
    if lag <= at < leaving.size {
      behind = block.load(leaving, at - lag)
      subtract(edit sums, word - lag / 2, behind)
      proof block_leaves(move, added, sums, behind, at - lag, at + lead + block_bytes)
    }

    word += 32
  }

  finish_columns(move, edit sums, proof_only(2 * word))
}

// Adds the entering row's first blocks, and its last, since the margins need both edges.
inline fn start_columns(move: Move, edit sums: [u16]) {
  proved require move.is_sound(), has_columns(sums, move.kept)
  claim never panics
  claim move.is_under_way(sums, -lag, lead)

  entering = move.entering
  last_block = (entering.size - 1).round_down(block_bytes)
  for at in 0..min(lead, last_block) by block_bytes {
    invariant at % block_bytes == 0 and at <= min(lead, last_block)
    invariant every x in 0..move.width() {
      every k in 0..4 {
        held(sums, x, k)
          == if 4 * x < at { move.window().column(x, k) } else { move.kept.column(x, k) }
      }
    }

    proof columns_grow(move)
    add(edit sums, at / 2, block.load(entering, at))
  }

  add(edit sums, last_block / 2, block.load_padded(entering, last_block))
  prove every x in 0..move.width() {
    every k in 0..4 { held(sums, x, k) == move.expected(x, k, -lag, lead) }
  }

  repeat_edges(edit sums, entering.size / 4, move.radius)
  prove every x in -1 - move.radius..=move.width() + move.radius {
    every k in 0..4 { held(sums, x, k) == move.expected(x, k, -lag, lead) }
  } by {
    edge_repeats(move.window(), x, k)
  }
}

// The window starts one to the left of the first pixel.
inline fn first_totals(move: Move, sums: [u16], bias: u16) -> Words {
  proved require move.is_sound(), move.is_under_way(sums, -lag, lead)
  claim never panics
  claim move.has_totals(result, bias, -16)

  var first = [bias; 4], totals = [u16(0); 32]
  for column in -move.radius - 1..move.radius {
    invariant every k in 0..4 {
      is_congruent(first[k], bias + move.window().total(-move.radius - 1, column, k))
    }

    column_sums = sums[place_of(column, sums.size)..][..4]
    prove every k in 0..4 {
      is_congruent(
        first[k] +% column_sums[k],
        bias + move.window().total(-move.radius - 1, column + 1, k),
      )
    } by {
      total_ends(move.window(), -move.radius - 1, column + 1, k)
    }

    for k in 0..4 { first[k] +%= column_sums[k] }
  }

  for k in 0..32 { totals[k] = first[k & 3] }
  totals
}

// Turns the even pixels' steps into what each odd pixel's total has gained over eight pairs.
inline fn add_up_steps(
  move: Move,
  left: ProofOnly<Int>,
  odd_steps: Words,
  edit steps: Words,
  edit ones: Words,
  edit twos: Words,
  edit fours: Words,
) {
  proved require move.has_single_steps(steps, 0, left), move.has_single_steps(odd_steps, 1, left)
  proved require move.has_steps(ones, 1, left - 16),
    move.has_steps(twos, 2, left - 16),
    move.has_steps(fours, 4, left - 16)
  claim move.has_steps(ones, 1, left)
    and move.has_steps(twos, 2, left)
    and move.has_steps(fours, 4, left)
  claim move.has_steps(steps, 8, left)

  for k in 0..32 { steps[k] +%= odd_steps[k] }
  add_earlier(edit steps, edit ones, 4)
  proof steps_double(move, old ones, ones, steps, 1, left)
  add_earlier(edit steps, edit twos, 8)
  proof steps_double(move, old twos, twos, steps, 2, left)
  add_earlier(edit steps, edit fours, 16)
}

// Takes away what each guess accounts for, and divides the rest to find how far out it is.
inline fn correct(
  guesses: Block,
  totals: Words,
  odd_steps: Words,
  area: u16,
  divisor: WordDivisor,
  most_change: Size,
) -> Block {
  claim every k in 0..block_bytes {
    rest = total_in_lane(totals, odd_steps, k) -% u16(guesses[k]) *% area
    if rest < 1 << 15 {
      (Int(guesses[k]) + rest / divisor.divisor - most_change - result[k]) % 256 == 0
    }
  }

  var even = block.alternate_pixels(guesses, 0), odd = block.alternate_pixels(guesses, 1)
  for k in 0..32 {
    even[k] = divisor.divide(totals[k] -% odd_steps[k] -% even[k] *% area)
  }

  for k in 0..32 { odd[k] = divisor.divide(totals[k] -% odd[k] *% area) }
  changes = block.weave_pixels(even, odd)
  prove every k in 0..block_bytes {
    rest = total_in_lane(totals, odd_steps, k) -% u16(guesses[k]) *% area
    if rest < 1 << 15 { changes[k] == rest / divisor.divisor % 256 }
  }

  var pixels = guesses
  for k in 0..block_bytes { pixels[k] = pixels[k] +% changes[k] -% u8.wrap(most_change) }
  pixels
}

// Subtracts the leaving row's last blocks, now that the window has reached `end`.
inline fn finish_columns(move: Move, edit sums: [u16], end: ProofOnly<Int>) {
  proved require move.is_sound(),
    end == move.last_block() + block_bytes,
    move.is_under_way(sums, end - lag, end + lead)
  claim never panics
  claim has_columns(sums, move.left_over())

  last_block = (move.entering.size - 1).round_down(block_bytes)
  for at in max(last_block + block_bytes - lag, 0)..move.leaving.size by block_bytes {
    invariant at % block_bytes == 0 and move.is_under_way(sums, at, end + lead)

    spec before = sums
    pixels = block.load_padded(move.leaving, at)
    subtract(edit sums, at / 2, pixels)
    proof block_leaves(move, before, sums, pixels, at, end + lead)
  }
}

inline fn add(edit sums: [u16], word: Size, pixels: Block) {
  proved require has_block(sums, word)
  claim never panics
  claim is_updated(sums, old sums, word / 2, pixels, 1)

  update(edit sums, word, pixels, (sum, value) => sum +% value)
  proof updates_columns(sums, old sums, word, pixels, 1)
}

inline fn subtract(edit sums: [u16], word: Size, pixels: Block) {
  proved require has_block(sums, word)
  claim never panics
  claim is_updated(sums, old sums, word / 2, pixels, -1)

  update(edit sums, word, pixels, (sum, value) => sum -% value)
  proof updates_columns(sums, old sums, word, pixels, -1)
}

inline fn update(edit sums: [u16], word: Size, pixels: Block, change: fn(u16, u16) -> u16) {
  require sums.size / 2 + 2 * margin + word + 32 <= sums.size

  (even, odd) = (block.alternate_pixels(pixels, 0), block.alternate_pixels(pixels, 1))
  (even_at, odd_at) = (2 * margin + word, sums.size / 2 + 2 * margin + word)
  for k in 0..32 { sums[even_at + k] = change(sums[even_at + k], even[k]) }
  for k in 0..32 { sums[odd_at + k] = change(sums[odd_at + k], odd[k]) }
}

inline fn repeat_edges(edit sums: [u16], width: Size, radius: ShortRadius) {
  proved require has_room(sums, width)
  claim never panics
  claim every x in -1 - radius..=width + radius {
    every k in 0..4 { held(sums, x, k) == held(old sums, within(x, width), k) }
  }

  var left = [u16(0); 4], right = [u16(0); 4]
  left.copy_from(sums[place_of(0, sums.size)..][..4])
  right.copy_from(sums[place_of(width - 1, sums.size)..][..4])
  prove every k in 0..4 {
    left[k] == held(sums, 0, k) and right[k] == held(sums, width - 1, k)
  }

  for distance in 0..radius + 1 {
    set_column(edit sums, -1 - distance, left)
    set_column(edit sums, width + distance, right)
  }
}

inline fn set_column(edit sums: [u16], column: Int, values: [u16; 4]) {
  proved require has_column(sums, column)
  claim never panics
  claim every x in -margin..sums.size / 4 - margin {
    every k in 0..4 {
      held(sums, x, k) == if x == column { values[k] } else { held(old sums, x, k) }
    }
  }

  sums[place_of(column, sums.size)..][..4].copy_from(values)
}

inline fn difference(sums: [u16], right: Size, left: Size) -> Words {
  require right + 32 <= sums.size, left + 32 <= sums.size
  claim every k in 0..32 { result[k] == sums[right + k] -% sums[left + k] }

  var words = [u16(0); 32]
  for k in 0..32 { words[k] = sums[right + k] -% sums[left + k] }
  words
}

// Adds to each word the one that's `distance` before it, which may be in the `earlier` vector. Then
// that one is replaced, ready for the next block.
inline fn add_earlier(edit words: Words, edit earlier: Words, distance: Int) {
  proved require 0 <= distance <= 32
  claim earlier == old words and has_earlier_added(words, old words, old earlier, distance)

  var shifted = [u16(0); 32]
  for k in 0..32 {
    shifted[k] = if k < distance {
      earlier[(k - distance) & 31]
    } else {
      words[(k - distance) & 31]
    }
  }

  earlier = words
  for k in 0..32 { words[k] +%= shifted[k] }
}
