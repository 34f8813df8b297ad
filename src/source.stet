// Takes a source's rows into its ring, and checks them.
//
// When strips read the ring, each write has to take its cache line back from another core, which is
// slow. So while a picture is mostly clear, its rows are drawn somewhere else first, and only the
// blocks that have something in them, or had, are written to the ring.

import masks
import ./block { Block, block_bytes }
import ./exact { alpha_of, is_blank, is_premultiplied }
import ./marks { group_bytes, has_mark }
import ./pipeline { BadRow }
import ./pixel
import ./ring { Ring }

pub type Source {
  pub readonly ring: Ring,
  // For each row of the ring, a bit for each block that may not be all zeros. It's empty if the
  // ring isn't shared.
  drawn: List<u64>,
  is_mostly_clear: Bool,
  pub readonly is_shared: ProofOnly<Bool>,
}
  claim @ring.row_bytes % 4 == 0 and every row in @ring.picture { is_premultiplied(row) }
  claim @drawn.size == @ring.height * words_per_row(@ring.row_bytes, @is_shared)
  claim if @is_mostly_clear { @is_shared }

  // The marks are right even for a slot that has a refused row in it.
  claim if @is_shared { marks_every_slot(@drawn, @ring) }

spec fn marks_every_slot(drawn: [u64], ring: Ring) -> Bool {
  words = words_per_row(ring.row_bytes, true)
  drawn.size == ring.height * words and every number in 0..ring.height {
    marks_all_drawn(marks_of(drawn, number, words), ring.slot(number))
  }
}

spec fn marks_of(drawn: [u64], number: Int, words: Int) -> [u64] {
  require 0 <= number * words, words >= 0, number * words + words <= drawn.size

  drawn[number * words..][..words]
}

spec fn marks_all_drawn(drawn: [u64], row: [u8]) -> Bool {
  row.size <= drawn.size * group_bytes
    and every i in 0..row.size { row[i] == 0 or has_mark(drawn[i / group_bytes], i) }
}

internal fn Source.new(rows: Size, row_bytes: Size, is_shared: Bool) -> Source {
  proved require row_bytes % 4 == 0
  claim result.size() == rows * bytes_per_row(row_bytes, is_shared)
  claim result.ring.height == rows
    and result.ring.row_bytes == row_bytes
    and result.is_shared == is_shared
  claim result.ring.written == 0 and not result.ring.is_spoiled

  drawn = List.filled(rows * words_per_row(row_bytes, is_shared), u64(0))
  Source {
    ring: Ring.new(rows, row_bytes),
    drawn,
    is_mostly_clear: false,
    is_shared: proof_only(is_shared),
  }
}

pub spec fn Source.size(self) -> Int { @ring.size() + 8 * @drawn.size }

pub fn bytes_per_row(row_bytes: Size, is_shared: Bool) -> Int {
  row_bytes + 8 * words_per_row(row_bytes, is_shared)
}

fn words_per_row(row_bytes: Size, is_shared: Bool) -> Size {
  if is_shared { marks.count_for(row_bytes) } else { 0 }
}

pub spec fn Source.has_room(self, transit: [u8]) -> Bool {
  @ring.height > 0
    and 0 < @ring.row_bytes <= 1 << 48
    and @ring.written < 1 << 56
    and (not @is_shared or @ring.row_bytes <= transit.size)
}

// Has `fill` write the next row. If it fails or a pixel is invalid, the row doesn't count as
// written, but the oldest may be spoiled.
internal inline fn Source.take_row<E>(
  edit self,
  edit transit: [u8],
  fill: fn(edit [u8]) fails E | BadRow,
) fails E | BadRow {
  proved require @has_room(transit)
  claim @has_taken(old self, succeeds)

  if @is_mostly_clear {
    edit row = transit[..@ring.row_bytes]
    fill(edit row)
    @take_sparse(row)
  } else {
    @mark_next_slot()
    spec before = self
    @ring.fill_next(fill) catch e {
      proof marks_stay_right(before, @ring)
      fail e
    }

    proof marks_stay_right(before, @ring)
    @take_next_slot()
  }
}

// Takes a row that's already drawn.
internal fn Source.copy_row(edit self, edit transit: [u8], row: [u8]) fails BadRow {
  proved require @has_room(transit), row.size == @ring.row_bytes
  claim never panics
  claim succeeds == is_premultiplied(row) and @has_taken(old self, succeeds)
  claim if succeeds { @ring.picture == old @ring.picture + [row] }

  @take_row(edit transit, (edit slot) => slot.copy_from(row))
}

// Takes a clear row in place of one that no output uses. The slot's old row would give the same
// picture, but a dense one that came round again and again would slow the filters down.
internal fn Source.skip_row(edit self) {
  proved require @ring.height > 0, @ring.written < 1 << 56
  claim never panics
  claim @has_taken(old self, true)

  @ring.fill_next(erase)
  prove is_blank(@ring.slot(@ring.written % @ring.height))
  @ring.count_row()
}

// A slot that's already clear isn't written to, so it stays in the other cores' caches.
simd fn erase(edit slot: [u8]) {
  claim never panics
  claim is_blank(slot)

  var bits: u8 = 0
  for byte in slot { bits |= byte }

  if bits != 0 { slot.fill(0) }
}

// The ring has one more row. Or else it has the same ones, though the oldest may be spoiled.
pub spec fn Source.has_taken(self, before: Source, is_accepted: Bool) -> Bool {
  @size() == before.size()
    and @ring.height == before.ring.height
    and @ring.row_bytes == before.ring.row_bytes
    and @is_shared == before.is_shared
    and before.ring.picture.is_prefix_of(@ring.picture)
    and @ring.written == before.ring.written + Int(is_accepted)
    and not (is_accepted and @ring.is_spoiled)
}

fn Source.take_sparse(edit self, row: [u8]) fails BadRow {
  proved require @is_shared, @has_room(row), row.size == @ring.row_bytes
  claim never panics
  claim succeeds == is_premultiplied(row) and @has_taken(old self, succeeds)
  claim if succeeds { @ring.picture == old @ring.picture + [row] }

  (number, words) = (@ring.written % @ring.height, @drawn.size / @ring.height)
  @is_mostly_clear = looks_mostly_clear(row)
  var is_valid = false
  edit drawn = @drawn.chunk(number, words)
  @ring.fill_next((edit slot) => { is_valid = copy_drawn(row, edit drawn, edit slot) })
  prove @ring.slot(number) == row and marks_all_drawn(marks_of(@drawn, number, words), row)
  prove every other in 0..@ring.height {
    other == number or marks_of(@drawn, other, words) == marks_of(old @drawn, other, words)
  }

  if not is_valid and pixel.find_invalid(row) is some(x) {
    fail :not_premultiplied(x, @ring.written)
  }

  @ring.count_row()
}

// Anything may be drawn in the next slot, even by a call that then fails.
fn Source.mark_next_slot(edit self) {
  proved require @ring.height > 0
  claim never panics
  claim @has_open_slot() and @drawn.size == old @drawn.size

  (number, words) = (@ring.written % @ring.height, @drawn.size / @ring.height)
  prove words == words_per_row(@ring.row_bytes, @is_shared)
  @drawn.chunk(number, words).fill(u64.max_value())
  prove every other in 0..@ring.height {
    other == number or marks_of(@drawn, other, words) == marks_of(old @drawn, other, words)
  }
}

spec fn Source.has_open_slot(self) -> Bool {
  @ring.height > 0
    and every group in marks_of(
      @drawn,
      @ring.written % @ring.height,
      words_per_row(@ring.row_bytes, @is_shared),
    ) {
      group == u64.max_value()
    }
}

proof fn marks_stay_right(before: Source, ring: Ring) {
  require before.has_open_slot(), ring.has_filled(before.ring)
  claim if before.is_shared { marks_every_slot(before.drawn, ring) }
}

// Counts what's in the next slot as a row, unless a pixel is invalid.
fn Source.take_next_slot(edit self) fails BadRow {
  spec row = (old @ring).slot(old @ring.written % old @ring.height)
  proved require @ring.height > 0, @ring.row_bytes > 0, @ring.written < 1 << 56
  claim never panics
  claim succeeds == is_premultiplied(row) and @has_taken(old self, succeeds)
  claim if succeeds { @ring.picture == old @ring.picture + [row] }

  @is_mostly_clear = not @drawn.is_empty() and looks_mostly_clear(@ring.next_slot())
  if pixel.find_invalid(@ring.next_slot()) is some(x) { fail :not_premultiplied(x, @ring.written) }
  @ring.count_row()
}

// Goes by a few pixels. A wrong guess only costs time.
fn looks_mostly_clear(row: [u8]) -> Bool {
  require row.size >= 4, row.size % 4 == 0
  claim never panics

  var clear = 0
  for sample in 0..31 { clear += Int(row[(sample * row.size / 31) | 3] == 0) }
  clear >= 25
}

// Makes `slot` the same as `row`, and marks its blocks. Returns whether every pixel is valid.
simd fn copy_drawn(row: [u8], edit drawn: [u64], edit slot: [u8]) -> Bool {
  require slot.size == row.size, drawn.size == marks.count_for(row.size)
  claim never panics
  claim marks_all_drawn(drawn, row)
  claim if marks_all_drawn(old drawn, old slot) { slot == row }
  claim if result and row.size % 4 == 0 { is_premultiplied(row) }

  var excess = [u8(0); block_bytes]
  for number, edit group in drawn {
    spec done = min(number * group_bytes, row.size)

    invariant every i in done..row.size { slot[i] == (old slot)[i] }
    invariant if marks_all_drawn(old drawn, old slot) {
      every i in 0..done { slot[i] == row[i] }
    }

    invariant if is_blank(excess) and row.size % 4 == 0 {
      every i in 0..done { row[i] <= row[alpha_of(i)] }
    }

    part = row.chunk_up_to(number, group_bytes)
    copy_group(part, edit group, edit excess, edit slot[number * group_bytes..][..part.size])
  }

  block.is_zero(excess, 0)
}

inline fn copy_group(part: [u8], edit group: u64, edit excess: Block, edit place: [u8]) {
  proved require place.size == part.size, part.size <= group_bytes
  claim never panics
  claim every i in 0..part.size { part[i] == 0 or has_mark(group, i) }
  claim every i in 0..part.size {
    if (old place)[i] == 0 or has_mark(old group, i) { place[i] == part[i] }
  }

  claim if is_blank(excess) {
    is_blank(old excess) and (part.size % 4 != 0 or is_premultiplied(part))
  }

  found = marks.mark_group(part, at => not block.is_zero(part, at))
  var left = found | (group & marks.all_blocks(part.size))

  group = found
  while left != 0 {
    invariant every bit in 0..64 {
      if has_bit(left, bit) { bit * block_bytes < part.size }
    }

    invariant every i in 0..part.size {
      if (old place)[i] == 0 or has_mark(old group, i) { place[i] == part[i] or has_mark(left, i) }
    }

    invariant if is_blank(excess) {
      is_blank(old excess)
        and (part.size % 4 != 0
          or every i in 0..part.size { part[i] <= part[alpha_of(i)] or has_mark(left, i) })
    }

    at = masks.first_set_bit(left) * block_bytes
    pixels = block.load_padded(part, at)
    pixel.note_excess(pixels, edit excess)
    block.store_clipped(edit place, at, pixels)
    left = masks.clear_first_set_bit(left)
  }
}
