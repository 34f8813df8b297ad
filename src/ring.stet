// The last few rows that one stage has made, in a buffer that never grows.

import ./exact { Picture, Grid, is_blank, within }

pub type Ring {
  bytes: List<u8>,
  pub readonly row_bytes: Size,
  pub readonly height: Size,
  // How many rows have been written so far, which is also the number of the next one.
  pub readonly written: Size,
  // All of those rows, even the ones that are gone.
  pub readonly picture: ProofOnly<Picture>,
  // Whether a write has failed, which may have left part of a row over the oldest one.
  pub readonly is_spoiled: ProofOnly<Bool>,
}
  claim @bytes.size == @height * @row_bytes
  claim @picture.size == @written and every row in @picture { row.size == @row_bytes }
  claim every y in 0..@written {
    if @keeps(y) { @slot(y % @height) == @picture[y] }
  }
  claim if @written == 0 and not @is_spoiled { is_blank(@bytes) }

pub spec fn Ring.keeps(self, y: Int) -> Bool {
  0 <= y < @written and y >= @written - @height + Int(@is_spoiled)
}

pub spec fn Ring.slot(self, number: Int) -> [u8] {
  require 0 <= number < @height, @bytes.size == @height * @row_bytes

  @bytes[number * @row_bytes..][..@row_bytes]
}

pub fn Ring.new(height: Size, row_bytes: Size) -> Ring {
  claim result.size() == height * row_bytes
  claim result.height == height and result.row_bytes == row_bytes and result.written == 0
  claim not result.is_spoiled and every number in 0..height { is_blank(result.slot(number)) }

  bytes = List.filled(height * row_bytes, u8(0))
  Ring {
    bytes,
    row_bytes,
    height,
    written: 0,
    picture: proof_only([]),
    is_spoiled: proof_only(false),
  }
}

pub spec fn Ring.size(self) -> Int { @bytes.size }

pub fn Ring.holds(self, y: Int) -> Bool { 0 <= y < @written and y >= @written - @height }

// Returns row y of the picture. Asking too early or too late panics, and never gives another row.
pub fn Ring.row(self, y: Int) -> [u8] {
  require @holds(y)
  claim never panics
  claim result.size == @row_bytes and if @keeps(y) { result == @picture[y] } else { true }

  start = y % @height * @row_bytes
  @bytes[start..start + @row_bytes]
}

// Has `fill` write the next row over the oldest one. It doesn't count until `count_row` is called.
pub inline fn Ring.fill_next<E>(edit self, fill: fn(edit [u8]) fails E) fails E {
  require @height > 0
  claim @has_filled(old self)

  // Only the oldest row is lost.
  claim every y: Int {
    if 0 <= y and @written - @height < y < @written { @row(y) == (old self).row(y) }
  }

  start = @written % @height * @row_bytes
  @is_spoiled = proof_only(true)
  fill(edit @bytes[start..start + @row_bytes])
}

pub spec fn Ring.has_filled(self, before: Ring) -> Bool {
  @height == before.height
    and @row_bytes == before.row_bytes
    and @picture == before.picture
    and @is_spoiled
    and every number in 0..@height {
      number == @written % @height or @slot(number) == before.slot(number)
    }
}

pub fn Ring.next_slot(self) -> [u8] {
  require @height > 0
  claim never panics
  claim result == @slot(@written % @height)

  @bytes[@written % @height * @row_bytes..][..@row_bytes]
}

// Writes the next row, and counts it. `fill` also gets the last row that was written, or none in a
// ring of one row, where it's writing over that. Before the first row, all of them are zeros.
pub inline fn Ring.write_below(edit self, fill: fn([u8]?, edit [u8])) {
  require @height > 0

  size = @row_bytes
  start = @written % @height * size
  @is_spoiled = proof_only(true)
  if @height == 1 {
    fill(none, edit @bytes[..])
  } else if start == 0 {
    @bytes.edit_split(size, (edit first, edit rest) => fill(rest.last_items(size), edit first))
  } else {
    @bytes.edit_split(
      start,
      (edit before, edit rest) => fill(before.last_items(size), edit rest[..size]),
    )
  }

  @count_row()
}

internal inline fn Ring.count_row(edit self) {
  proved require @height > 0
  claim @picture == old @picture + [@slot(old @written % @height)] and not @is_spoiled

  @picture = proof_only(@picture + [@slot(@written % @height)])
  @is_spoiled = proof_only(false)
  @written += 1
}

// The part of a ring that a filter may read: the columns of its strip, in the rows of its window.
pub type Band { ring: read Ring, start: Size, pub readonly row_bytes: Size, span: ProofOnly<Span> }
  claim @start + @row_bytes <= @ring.row_bytes and @row_bytes % 4 == 0 and @row_bytes > 0
  claim @ring.keeps_all(@span)

// Rows `top..bottom` of a picture that's `height` rows tall.
pub spec data Span { top: Int, bottom: Int, height: Int }

pub spec fn Ring.keeps_all(self, span: Span) -> Bool {
  @keeps(span.top) and @keeps(span.bottom - 1) and span.bottom <= span.height
}

internal fn Ring.band(self, start: Size, row_bytes: Size, span: ProofOnly<Span>) -> Band {
  require start + row_bytes <= @row_bytes
  proved require row_bytes % 4 == 0, row_bytes > 0, @keeps_all(span)

  Band { ring: self, start, row_bytes, span }
}

pub spec fn Band.grid(self) -> Grid {
  Grid { picture: @ring.picture, start: @start, width: @row_bytes / 4, height: @span.height }
}

// Whether these rows may be read, apart from any that are outside a picture of this height.
pub spec fn Band.has_rows(self, top: Int, bottom: Int, height: Int) -> Bool {
  @span.height == height and @span.top <= max(top, 0) and min(bottom, height) <= @span.bottom
}

internal fn Band.row(self, y: Int) -> [u8] {
  proved require @span.top <= y < @span.bottom
  claim never panics
  claim result.size == @row_bytes and @grid().has_row(y, result)

  @ring.row(y)[@start..][..@row_bytes]
}

// Beyond the picture's top or bottom, its first or last row is repeated.
internal inline fn Band.nearest_row(self, y: Int, height: Size) -> [u8] {
  proved require height == @span.height, @span.top <= within(y, height) < @span.bottom
  claim never panics
  claim result.size == @row_bytes and @grid().has_row(y, result)

  row = @row(y.clamp(0, height - 1))
  row
}
