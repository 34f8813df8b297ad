// Which blocks of a sliding window may have something drawn in them. Line art is mostly clear, and
// a filter can pass over the rest. A mark too many only costs time.

import masks
import ./block { block_bytes }

// Each has a bit for each of 64 blocks, side by side.
pub type Marks {
  // Marks can't be taken off row by row, so they're kept in two generations, and the older is
  // dropped.
  recent: u64,
  earlier: u64,
  // The blocks that are within the window's reach of those.
  reached: u64,
}

pub const marks_bytes = 24

pub const group_bytes = 64 * block_bytes

// Whether the block that has byte i is marked, among the marks of that byte's group.
pub spec fn has_mark(group: u64, i: Int) -> Bool { has_bit(group, i % group_bytes / block_bytes) }

pub fn count_for(row_bytes: Size) -> Size { row_bytes.ceil_div(group_bytes) }

// The spare room keeps one strip's marks out of the cache line that has the next one's.
pub fn blank(count: Size) -> List<Marks> {
  claim result.size == count

  var marks = List<Marks>()
  if count > 0 { marks.reserve(count + 5) }
  marks.grow_by(count, Marks { recent: 0, earlier: 0, reached: 0 })
  marks
}

pub inline fn Marks.drawn(self) -> u64 { @recent | @earlier }

pub inline fn Marks.within_reach(self) -> u64 { @reached }

// Forgets the rows that were noted before the last call.
pub fn age(edit marks: [Marks]) {
  for edit group in marks { (group.earlier, group.recent) = (group.recent, 0) }
}

pub simd fn note(edit marks: [Marks], row: [u8]) {
  for number, edit group in marks {
    part = row.chunk_up_to(number, group_bytes)
    if group.recent == u64.max_value() { continue }
    group.recent |= mark_group(part, at => not block.is_clear(part, at))
  }
}

// Returns a bit for each block of `part`. One that's cut short by the end of the row is always
// marked.
pub inline fn mark_group(part: [u8], is_marked: fn(Size) -> Bool) -> u64 {
  proved require part.size <= group_bytes
  claim every bit in 0..64 {
    has_bit(result, bit) == is_to_mark(part.size, bit * block_bytes, is_marked)
  }

  var found = u64(part.size % block_bytes != 0), end = part.size.round_down(block_bytes)
  while end >= block_bytes {
    invariant end % block_bytes == 0 and 0 <= end <= part.size
    invariant every bit in 0..64 {
      has_bit(found, bit) == is_to_mark(part.size, end + bit * block_bytes, is_marked)
    }

    end -= block_bytes
    proof shifts_in(found, is_marked(end))
    found = found *% 2 +% u64(is_marked(end))
  }

  found
}

spec fn is_to_mark(size: Size, at: Int, is_marked: fn(Size) -> Bool) -> Bool {
  0 <= at < size and (at + block_bytes > size or is_marked(at))
}

proof fn shifts_in(bits: u64, is_set: Bool) {
  claim every bit in 0..64 {
    has_bit(bits *% 2 +% u64(is_set), bit) == if bit == 0 { is_set } else { has_bit(bits, bit - 1) }
  }
}

// Returns a bit for each block of a group that starts this many bytes before the end of its row.
pub inline fn all_blocks(bytes_left: Size) -> u64 {
  claim every bit in 0..64 { has_bit(result, bit) == (bit * block_bytes < bytes_left) }

  blocks = bytes_left.ceil_div(block_bytes)
  if blocks < 64 { (u64(1) << blocks) - 1 } else { u64.max_value() }
}

// Works out which blocks are within `radius` pixels of a marked one.
pub fn reach(edit marks: [Marks], radius: Size, row_bytes: Size) {
  blocks = (4 * radius).ceil_div(block_bytes)
  for number in 0..marks.size {
    left = if number > 0 { marks[number - 1].drawn() } else { 0 }
    right = if number + 1 < marks.size { marks[number + 1].drawn() } else { 0 }
    drawn = marks[number].drawn()
    var reached = drawn
    if blocks >= 64 {
      reached = u64.max_value()
    } else {
      for by in 1..=blocks {
        reached |= (drawn <<% by) | (left >> (64 - by)) | (drawn >> by) | (right <<% (64 - by))
      }
    }

    marks[number].reached = reached & all_blocks(row_bytes - number * group_bytes)
  }
}

// Calls `visit` with where each chosen block starts, from left to right.
pub inline fn each_block(marks: [Marks], choose: fn(Marks) -> u64, visit: fn(Size)) {
  for number, group in marks {
    var left = choose(group)
    while left != 0 {
      visit(number * group_bytes + masks.first_set_bit(left) * block_bytes)
      left = masks.clear_first_set_bit(left)
    }
  }
}

pub inline fn each_block_backward(marks: [Marks], choose: fn(Marks) -> u64, visit: fn(Size)) {
  for number, group in reverse marks {
    var left = choose(group).reverse_bits()
    while left != 0 {
      visit(number * group_bytes + (63 - masks.first_set_bit(left)) * block_bytes)
      left = masks.clear_first_set_bit(left)
    }
  }
}
