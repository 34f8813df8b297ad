// The last few rows that one stage has made, in a buffer that never grows.

pub type Ring {
  bytes: List<u8>,
  pub readonly row_bytes: Size,
  pub readonly height: Size,
  // How many rows have been written so far, which is also the number of the next one.
  pub readonly written: Size,
}
  claim @bytes.size == @height * @row_bytes

pub fn Ring.new(height: Size, row_bytes: Size) -> Ring {
  claim result.size() == height * row_bytes
  claim result.height == height and result.row_bytes == row_bytes and result.written == 0

  Ring { bytes: List.filled(height * row_bytes, u8(0)), row_bytes, height, written: 0 }
}

pub spec fn Ring.size(self) -> Int { @bytes.size }

pub fn Ring.holds(self, y: Int) -> Bool { 0 <= y < @written and y >= @written - @height }

// Returns row y of the picture. Asking too early or too late panics, and never gives another row.
pub fn Ring.row(self, y: Int) -> [u8] {
  require @holds(y)
  claim result.size == @row_bytes

  start = y % @height * @row_bytes
  @bytes[start..start + @row_bytes]
}

// Has `fill` write the next row over the oldest one. If it fails, the row doesn't count as written,
// but the oldest may be spoiled.
pub fn Ring.write<E>(edit self, fill: fn(edit [u8]) fails E) fails E {
  require @height > 0
  claim @written == old @written + if succeeds { 1 } else { 0 }

  // Only the oldest row is lost.
  claim every y: Int {
    if 0 <= y and old @written - @height < y < old @written { @row(y) == (old self).row(y) }
  }

  start = @written % @height * @row_bytes
  fill(edit @bytes[start..start + @row_bytes])
  @written += 1
}

// Like `write`, but `fill` also gets the last row that was written. In a ring of one row it gets
// none, since that's the row that it's writing over. Before the first row, all of them are zeros.
pub fn Ring.write_below(edit self, fill: fn([u8]?, edit [u8])) {
  require @height > 0
  claim @written == old @written + 1

  // Only the oldest row is lost.
  claim every y: Int {
    if 0 <= y and old @written - @height < y < old @written { @row(y) == (old self).row(y) }
  }

  size = @row_bytes
  start = @written % @height * size
  if @height == 1 {
    fill(none, edit @bytes[..])
  } else if start == 0 {
    @bytes.edit_split(size, (edit first, edit rest) => fill(rest.last_items(size), edit first))
  } else {
    @bytes.edit_split(
      start,
      (edit before, edit rest) => fill(before.last_items(size), edit rest[..size]),
    )
  }

  @written += 1
}

// A ring's rows, cut down to the columns that one strip of the picture works on.
pub type Band { ring: read Ring, start: Size, pub readonly row_bytes: Size }

pub fn Ring.band(self, start: Size, row_bytes: Size) -> Band {
  require start + row_bytes <= @row_bytes

  Band { ring: self, start, row_bytes }
}

pub fn Band.row(self, y: Int) -> [u8] {
  claim result.size == @row_bytes

  @ring.row(y)[@start..][..@row_bytes]
}
