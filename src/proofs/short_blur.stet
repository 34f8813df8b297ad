// Why a short blur's 16 bits are enough.

part of short_blur

// The sums

spec fn place(column: Int, count: Int) -> Int {
  (column + margin) % 2 * (count / 2) + 4 * ((column + margin) / 2)
}

spec fn has_room(sums: [u16], width: Int) -> Bool {
  width > 0 and sums.size == (width + 15) / 16 * block_bytes + margin_count
}

spec fn has_column(sums: [u16], x: Int) -> Bool {
  sums.size % block_bytes == 0 and -margin <= x < sums.size / 4 - margin
}

spec fn has_block(sums: [u16], word: Int) -> Bool {
  sums.size % block_bytes == 0
    and word % 32 == 0
    and 0 <= 2 * word <= sums.size - margin_count - block_bytes
}

// The sum that's kept for one channel of column x.
spec fn held(sums: [u16], x: Int, channel: Int) -> Int {
  opaque

  claim 0 <= result < 1 << 16
  claim result == 0 or any sum in sums { sum != 0 }

  sums.get(place(x, sums.size) + channel) else 0
}

spec fn has_columns(sums: [u16], rows: Rows) -> Bool {
  has_room(sums, rows.grid.width) and every x in 0..rows.grid.width {
    every k in 0..4 { held(sums, x, k) == rows.column(x, k) }
  }
}

spec fn is_congruent(word: Int, number: Int) -> Bool { (number - word) % (1 << 16) == 0 }

// A block of pixels has been added to the columns from `left` on, or subtracted from them.
spec fn is_updated(sums: [u16], before: [u16], left: Int, pixels: Block, sign: Int) -> Bool {
  sums.size == before.size and every x in -margin..sums.size / 4 - margin {
    every k in 0..4 {
      if left <= x < left + 16 {
        is_congruent(
          held(sums, x, k),
          held(before, x, k) + signed(pixels[4 * (x - left) + k], sign),
        )
      } else {
        held(sums, x, k) == held(before, x, k)
      }
    }
  }
}

spec fn signed(value: Int, sign: Int) -> Int {
  if sign > 0 { value } else { -value }
}

proof fn updates_columns(sums: [u16], before: [u16], word: Int, pixels: Block, sign: Int) {
  spec even_at = 2 * margin + word
  spec odd_at = sums.size / 2 + 2 * margin + word

  require sums.size == before.size, has_block(sums, word)
  require every i in 0..sums.size {
    if even_at <= i < even_at + 32 {
      is_congruent(sums[i], before[i] + signed(pixels[2 * (i - even_at) - i % 4], sign))
    } else if odd_at <= i < odd_at + 32 {
      is_congruent(sums[i], before[i] + signed(pixels[2 * (i - odd_at) - i % 4 + 4], sign))
    } else {
      sums[i] == before[i]
    }
  }

  claim is_updated(sums, before, word / 2, pixels, sign)
}

spec fn Move.width(self) -> Int { @kept.grid.width }

spec fn Move.last_block(self) -> Int { (4 * @width() - 1) / block_bytes * block_bytes }

spec fn Move.window(self) -> Rows { @kept.grid.rows(@kept.top, @kept.bottom + 1) }

spec fn Move.left_over(self) -> Rows {
  if @leaving.is_empty() { @window() } else { @kept.grid.rows(@kept.top + 1, @kept.bottom + 1) }
}

spec fn Move.is_sound(self) -> Bool {
  0 < @width() <= 1 << 46
    and 0 <= @kept.bottom - @kept.top <= 2 * @radius
    and @divisor.divisor == area_of(@radius)
    and @kept.grid.has_row(@kept.bottom, @entering)
    and (@leaving.is_empty() or @kept.grid.has_row(@kept.top, @leaving))
}

// The entering row has been added up to byte `added` and in the last block, and the leaving one
// subtracted up to byte `subtracted`.
spec fn Move.expected(self, x: Int, k: Int, subtracted: Int, added: Int) -> Int {
  if x < 0 or x >= @width() { return @window().column(x, k) }
  if 4 * x < subtracted { return @left_over().column(x, k) }
  if 4 * x < added or 4 * x >= @last_block() { @window().column(x, k) } else { @kept.column(x, k) }
}

spec fn Move.is_under_way(self, sums: [u16], subtracted: Int, added: Int) -> Bool {
  has_room(sums, @width()) and every x in -1 - @radius..=@width() + @radius {
    every k in 0..4 { held(sums, x, k) == @expected(x, k, subtracted, added) }
  }
}

proof fn columns_grow(move: Move) {
  require move.is_sound()
  claim every x in 0..move.width() {
    every k in 0..4 {
      move.window().column(x, k) == move.kept.column(x, k) + move.entering[4 * x + k]
    }
  }
}

proof fn block_enters(
  move: Move,
  before: [u16],
  sums: [u16],
  pixels: Block,
  subtracted: Int,
  at: Int,
) {
  require move.is_sound(), move.is_under_way(before, subtracted, at), subtracted <= at
  require at % block_bytes == 0,
    0 <= at < move.last_block(),
    is_updated(sums, before, at / 4, pixels, 1)
  require every k in 0..block_bytes { pixels[k] == move.entering[at + k] }
  claim move.is_under_way(sums, subtracted, at + block_bytes)

  columns_grow(move)
}

proof fn block_leaves(move: Move, before: [u16], sums: [u16], pixels: Block, at: Int, added: Int) {
  require move.is_sound(), move.is_under_way(before, at, added), at + block_bytes <= added
  require at % block_bytes == 0,
    0 <= at < move.leaving.size,
    is_updated(sums, before, at / 4, pixels, -1)
  require every k in 0..block_bytes {
    pixels[k] == if at + k < move.leaving.size { move.leaving[at + k] } else { 0 }
  }

  claim move.is_under_way(sums, at + block_bytes, added)

  prove every x in 0..move.width() {
    every k in 0..4 {
      move.window().column(x, k) == move.left_over().column(x, k) + move.leaving[4 * x + k]
    }
  } by {
    column_ends(move.window(), x, k)
  }
}

// The totals. Lane k of a vector is one channel of a pair of pixels, in the block that starts at
// pixel `left`. Lanes beyond the row's end may hold anything.

// The total of pixel x's window. It starts at -1, and is taken to have been the same before that.
spec fn Move.total(self, x: Int, channel: Int) -> Int {
  @window().total(max(x, -1) - @radius, max(x, -1) + @radius + 1, channel)
}

spec fn odd_pixel(left: Int, k: Int) -> Int { left + k / 4 * 2 + 1 }

spec fn Move.has_totals(self, totals: Words, bias: Int, left: Int) -> Bool {
  every k in 0..32 {
    x = odd_pixel(left, k)
    if x <= @width() { is_congruent(totals[k], bias + @total(x, k % 4)) }
  }
}

// What each odd pixel's total has gained, over this many pairs.
spec fn Move.has_steps(self, steps: Words, pairs: Int, left: Int) -> Bool {
  every k in 0..32 {
    x = odd_pixel(left, k)
    if x <= @width() {
      is_congruent(steps[k], @total(x, k % 4) - @total(x - 2 * pairs, k % 4))
    }
  }
}

// What each even or odd pixel's total has gained over its neighbor's.
spec fn Move.has_single_steps(self, steps: Words, parity: Int, left: Int) -> Bool {
  every k in 0..32 {
    x = odd_pixel(left, k) - 1 + parity
    if x <= @width() {
      is_congruent(steps[k], @total(x, k % 4) - @total(x - 1, k % 4))
    }
  }
}

proof fn finds_steps(move: Move, sums: [u16], word: Int, parity: Int, steps: Words) {
  spec right = place(move.radius + parity, sums.size) + word
  spec left = place(-move.radius - 1 + parity, sums.size) + word

  require move.is_sound(), move.is_under_way(sums, 2 * word - lag, 2 * word + lead + block_bytes)
  require has_block(sums, word), 0 <= parity <= 1
  require every k in 0..32 { steps[k] == sums[right + k] -% sums[left + k] }

  claim move.has_single_steps(steps, parity, word / 2)

  prove every k in 0..32 {
    x = odd_pixel(word / 2, k) - 1 + parity
    if x <= move.width() {
      is_congruent(steps[k], move.total(x, k % 4) - move.total(x - 1, k % 4))
    }
  } by {
    lane_holds(sums, move.radius + parity, word, k)
    lane_holds(sums, -move.radius - 1 + parity, word, k)
  }
}

proof fn lane_holds(sums: [u16], column: Int, word: Int, k: Int) {
  require has_block(sums, word), -margin <= column < margin, 0 <= k < 32
  claim sums[place(column, sums.size) + word + k]
    == held(sums, column + word / 2 + k / 4 * 2, k % 4)
}

spec fn has_earlier_added(sums: Words, words: Words, earlier: Words, distance: Int) -> Bool {
  0 <= distance <= 32 and every k in 0..32 {
    sums[k]
      == words[k] +% if k < distance { earlier[k - distance + 32] } else { words[k - distance] }
  }
}

proof fn steps_double(
  move: Move,
  earlier: Words,
  steps: Words,
  doubled: Words,
  pairs: Int,
  left: Int,
) {
  require move.has_steps(earlier, pairs, left - 16), move.has_steps(steps, pairs, left)
  require has_earlier_added(doubled, steps, earlier, 4 * pairs)
  claim move.has_steps(doubled, 2 * pairs, left)
}

proof fn totals_move_on(
  move: Move,
  earlier: Words,
  steps: Words,
  totals: Words,
  bias: Int,
  left: Int,
) {
  require move.has_totals(earlier, bias, left - 16), move.has_steps(steps, 8, left)
  require every k in 0..32 { totals[k] == earlier[k] +% steps[k] }
  claim move.has_totals(totals, bias, left)
}

// The averages

spec fn area_of(radius: Int) -> Int { (2 * radius + 1) * (2 * radius + 1) }

spec fn change_of(radius: ShortRadius) -> Int { (255 + 2 * radius) / (2 * radius + 1) }

// Byte i of the blur, if any rows that its window lacks are clear.
spec fn average_at(rows: Rows, radius: Int, i: Int) -> Int {
  nearest(rows.total(i / 4 - radius, i / 4 + radius + 1, i % 4), area_of(radius))
}

// The row has the averages of these rows, and perhaps of one more.
spec fn is_near(row: [u8], rows: Rows, radius: ShortRadius) -> Bool {
  row.size == 4 * rows.grid.width and every i in 0..row.size {
    0 <= row[i] - average_at(rows, radius, i) <= change_of(radius)
  }
}

// `more` is `rows` with one more, at its top or its bottom.
spec fn has_one_more(more: Rows, rows: Rows) -> Bool {
  rows.top <= rows.bottom
    and (more == rows.grid.rows(rows.top - 1, rows.bottom)
      or more == rows.grid.rows(rows.top, rows.bottom + 1))
}

proof fn one_row_adds_little(more: Rows, rows: Rows, left: Int, right: Int, channel: Int) {
  require has_one_more(more, rows), left <= right
  claim 0
    <= more.total(left, right, channel) - rows.total(left, right, channel)
    <= 255 * (right - left)
  decreases right - left

  if left < right {
    one_row_adds_little(more, rows, left, right - 1, channel)
    column_ends(more, right - 1, channel)
  }
}

proof fn one_row_changes_little(more: Rows, rows: Rows, radius: ShortRadius, i: Int) {
  require has_one_more(more, rows)
  claim 0 <= average_at(more, radius, i) - average_at(rows, radius, i) <= change_of(radius)

  one_row_adds_little(more, rows, i / 4 - radius, i / 4 + radius + 1, i % 4)
  cases radius
}

proof fn row_above_is_near(row: [u8], grid: Grid, radius: ShortRadius, y: Int) {
  require is_blurred(row, grid, radius, y - 1)
  claim is_near(row, grid.rows(y - radius, y + radius), radius)

  above = grid.rows(y - 1 - radius, y + radius)
  kept = grid.rows(y - radius, y + radius)
  prove every i in 0..row.size {
    0 <= row[i] - average_at(kept, radius, i) <= change_of(radius)
  } by {
    one_row_changes_little(above, kept, radius, i)
  }
}

spec fn fits_bias(radius: ShortRadius, most_change: Int) -> Bool {
  9 <= area_of(radius) <= 2401
    and 0 <= most_change <= 255
    and (most_change + 1) * area_of(radius) <= 1 << 15
}

// What a guess leaves of the biased total isn't negative, and is small enough to divide.
spec fn Move.is_close(self, guess: Int, most_change: Int, i: Int) -> Bool {
  change = average_at(@window(), @radius, i) + most_change - guess
  change >= 0 and (change + 1) * area_of(@radius) <= 1 << 15
}

spec fn guessed(guess: Guess, out: [u8], i: Int) -> Int {
  match guess {
    :zero => 0
    :above(row) => row.get(i) else 0
    :in_place => out.get(i) else 0
  }
}

proof fn window_total_fits(move: Move, i: Int) {
  spec total = move.window().total(i / 4 - move.radius, i / 4 + move.radius + 1, i % 4)

  require move.is_sound()

  claim 0 <= total <= 255 * area_of(move.radius)
  claim 0 <= average_at(move.window(), move.radius, i) <= 255
  claim average_at(move.window(), move.radius, i)
    == (total + area_of(move.radius) / 2) / area_of(move.radius)
}

proof fn guesses_are_close(move: Move, row: [u8]) {
  require move.is_sound(), is_near(row, move.kept, move.radius)
  claim fits_bias(move.radius, 0) and fits_bias(move.radius, change_of(move.radius))

  claim every i in 0..row.size {
    if move.radius <= 5 { move.is_close(0, 0, i) }
  }

  claim every i in 0..row.size { move.is_close(row[i], change_of(move.radius), i) } by {
    one_row_changes_little(move.window(), move.kept, move.radius, i)
  }
}

// The biased total of byte k's pixel, modulo 2^16.
spec fn total_in_lane(totals: Words, odd_steps: Words, k: Int) -> u16 {
  require 0 <= k < block_bytes

  lane = k / 8 * 4 + k % 4
  if k % 8 < 4 { totals[lane] -% odd_steps[lane] } else { totals[lane] }
}

proof fn recovers_average(
  move: Move,
  totals: Words,
  odd_steps: Words,
  guess: u8,
  most_change: Int,
  at: Int,
  k: Int,
) {
  spec area = area_of(move.radius)
  spec rest = total_in_lane(totals, odd_steps, k) -% u16(guess) *% u16(area)

  require move.is_sound(),
    fits_bias(move.radius, most_change),
    at >= 0,
    at % block_bytes == 0,
    0 <= k < block_bytes,
    at + k < 4 * move.width()
  require move.has_totals(totals, most_change * area + area / 2, at / 4),
    move.has_single_steps(odd_steps, 1, at / 4)
  require move.is_close(guess, most_change, at + k)

  claim rest < 1 << 15
    and guess + rest / area - most_change == average_at(move.window(), move.radius, at + k)
  claim 0 <= average_at(move.window(), move.radius, at + k) <= 255

  window_total_fits(move, at + k)
  total = move.total((at + k) / 4, k % 4)
  lane = k / 8 * 4 + k % 4
  prove lane % 4 == k % 4 and odd_pixel(at / 4, lane) == (at + k) / 4 + Int(k % 8 < 4)
  prove is_congruent(total_in_lane(totals, odd_steps, k), most_change * area + area / 2 + total)
}

// From one turn to the next

pub proof fn starts_ready(sums: [u16], grid: Grid, radius: Int) {
  require grid.width > 0,
    sums.size == (grid.width + 15) / 16 * block_bytes + margin_count,
    every sum in sums { sum == 0 }
  claim is_ready(sums, grid, radius, 0)
}

pub proof fn stays_ready(sums: [u16], grid: Grid, later: Grid, radius: Int, y: Int) {
  require is_ready(sums, grid, radius, y), later.extends(grid), y == 0 or grid.reaches(y + radius)
  claim is_ready(sums, later, radius, y)

  exact.columns_stay(grid.kept_rows(radius, y), later)
}
