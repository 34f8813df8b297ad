// Takes a source's rows into its ring, and checks them.
//
// When strips read the ring, each write has to take its cache line back from another core, which is
// slow. So while a picture is mostly clear, its rows are drawn somewhere else first, and only the
// blocks that have something in them, or had, are written to the ring.

import masks
import ./block { block_bytes }
import ./marks { group_bytes }
import ./pipeline { BadRow }
import ./pixel
import ./ring { Ring }

pub type Source {
  pub readonly ring: Ring,
  // For each row of the ring, a bit for each block that may not be all zeros. It's empty if the
  // ring isn't shared.
  drawn: List<u64>,
  is_mostly_clear: Bool,
}

pub fn Source.new(rows: Size, row_bytes: Size, is_shared: Bool) -> Source {
  claim result.size() == rows * bytes_per_row(row_bytes, is_shared)

  drawn = List.filled(rows * words_per_row(row_bytes, is_shared), u64(0))
  Source { ring: Ring.new(rows, row_bytes), drawn, is_mostly_clear: false }
}

pub spec fn Source.size(self) -> Int { @ring.size() + 8 * @drawn.size }

pub fn bytes_per_row(row_bytes: Size, is_shared: Bool) -> Int {
  row_bytes + 8 * words_per_row(row_bytes, is_shared)
}

fn words_per_row(row_bytes: Size, is_shared: Bool) -> Size {
  if is_shared { marks.count_for(row_bytes) } else { 0 }
}

// Has `fill` write the next row. If it fails or a pixel is invalid, the row doesn't count as
// written, but the oldest may be spoiled.
pub fn Source.take_row<E>(edit self, edit transit: [u8], fill: fn(edit [u8]) fails E | BadRow)
    fails E | BadRow {
  (y, words) = (@ring.written, @drawn.size / @ring.height)
  edit drawn = @drawn.chunk(y % @ring.height, words)
  edit is_mostly_clear = @is_mostly_clear
  @ring.write((edit slot) => {
    is_sparse = is_mostly_clear
    if not is_sparse { drawn.fill(u64.max_value()) }
    edit row = if is_sparse { transit[..slot.size] } else { slot[..] }
    fill(edit row)
    is_mostly_clear = words > 0 and looks_mostly_clear(row)
    if not is_sparse or not copy_drawn(transit[..slot.size], edit drawn, edit slot) {
      if pixel.find_invalid(slot) is some(x) { fail BadRow.not_premultiplied(x, y) }
    }
  })
}

// Goes by a few pixels. A wrong guess only costs time.
fn looks_mostly_clear(row: [u8]) -> Bool {
  require row.size >= 4, row.size % 4 == 0

  var clear = 0
  for sample in 0..31 { clear += Int(row[(sample * row.size / 31) | 3] == 0) }
  clear >= 25
}

// Makes `slot` the same as `row`, and marks its blocks. Returns whether every pixel is valid.
simd fn copy_drawn(row: [u8], edit drawn: [u64], edit slot: [u8]) -> Bool {
  require slot.size == row.size, drawn.size == marks.count_for(row.size)

  var excess = [u8(0); block_bytes]
  for number, edit group in drawn {
    part = row.chunk_up_to(number, group_bytes)
    edit place = slot[number * group_bytes..][..part.size]
    found = marks.mark_group(part, at => not block.is_zero(part, at))
    var left = found | (group & marks.all_blocks(part.size))
    group = found
    while left != 0 {
      at = masks.first_set_bit(left) * block_bytes
      pixels = block.load_padded(part, at)
      pixel.note_excess(pixels, edit excess)
      block.store_clipped(edit place, at, pixels)
      left = masks.clear_first_set_bit(left)
    }
  }

  block.is_zero(excess, 0)
}
