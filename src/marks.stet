// Which blocks of a sliding window may have something drawn in them. Line art is mostly clear, and
// a filter can pass over the rest. A mark too many only costs time.

import masks
import ./block { block_bytes }
import ./graph { RowBytes }
import ./link { Radius }

// Each has a bit for each of 64 blocks, side by side.
pub type Marks {
  // Marks can't be taken off row by row, so they're kept in two generations, and the older is
  // dropped.
  recent: u64,
  earlier: u64,
  // The blocks that are within the window's reach of those.
  reached: u64,
}

pub const marks_bytes = 24

pub const group_bytes = 64 * block_bytes

// Whether the block that has byte i is marked, among the marks of that byte's group.
pub spec fn has_mark(group: u64, i: Int) -> Bool { has_bit(group, i % group_bytes / block_bytes) }

pub fn count_for(row_bytes: Size) -> Size { row_bytes.ceil_div(group_bytes) }

pub fn blank(count: Size) -> List<Marks> {
  claim result.size == count
    and every block in 0..64 * count { not is_marked(result, :drawn, block) }

  List.filled(count, Marks { recent: 0, earlier: 0, reached: 0 })
}

pub type Kind = recent | drawn | within_reach

inline fn Marks.of_kind(self, kind: Kind) -> u64 {
  match kind {
    :recent => @recent
    :drawn => @recent | @earlier
    :within_reach => @reached
  }
}

// Whether a block has this kind of mark. Blocks are numbered from the row's start.
pub spec fn is_marked(marks: [Marks], kind: Kind, block: Int) -> Bool {
  0 <= block < 64 * marks.size and has_bit(marks[block / 64].of_kind(kind), block % 64)
}

// No mark of this kind is beyond the row's end.
pub spec fn fit(marks: [Marks], kind: Kind, row_bytes: Int) -> Bool {
  marks.size == (row_bytes + group_bytes - 1) / group_bytes
    and row_bytes <= 1 << 48
    and every block in 0..64 * marks.size {
      if is_marked(marks, kind, block) { block * block_bytes < row_bytes }
    }
}

pub spec fn has_all(marks: [Marks], kind: Kind, others: [Marks], other_kind: Kind) -> Bool {
  every block in 0..64 * others.size {
    if is_marked(others, other_kind, block) { is_marked(marks, kind, block) }
  }
}

// Forgets the rows that were noted before the last call.
pub fn age(edit marks: [Marks]) {
  claim has_all(marks, :drawn, old marks, :recent) and has_all(old marks, :drawn, marks, :drawn)

  for edit group in marks { (group.earlier, group.recent) = (group.recent, 0) }
}

internal simd fn note(edit marks: [Marks], row: [u8]) {
  proved require fit(marks, :drawn, row.size)
  claim never panics
  claim fit(marks, :drawn, row.size)
  claim has_all(marks, :recent, old marks, :recent) and has_all(marks, :drawn, old marks, :drawn)

  // A block that isn't marked is really clear.
  claim every x in 0..row.size / 4 { row[4 * x + 3] == 0 or is_marked(marks, :recent, x / 16) }

  for number, edit group in marks { note_group(edit group, row.chunk_up_to(number, group_bytes)) }
}

inline fn note_group(edit group: Marks, part: [u8]) {
  proved require part.size <= group_bytes
  claim never panics
  claim is_noted(group, old group, part)

  if group.recent == u64.max_value() { return }
  group.recent |= mark_group(part, at => not block.is_clear(part, at))
}

spec fn is_noted(group: Marks, before: Marks, part: [u8]) -> Bool {
  group.earlier == before.earlier
    and (every bit in 0..64 {
      if has_bit(before.recent, bit) {
        has_bit(group.recent, bit)
      } else {
        not has_bit(group.recent, bit) or bit * block_bytes < part.size
      }
    })
    and every x in 0..part.size / 4 { part[4 * x + 3] == 0 or has_bit(group.recent, x / 16) }
}

// Returns a bit for each block of `part`. One that's cut short by the end of the row is always
// marked.
internal inline fn mark_group(part: [u8], wants_mark: fn(Size) -> Bool) -> u64 {
  proved require part.size <= group_bytes
  claim every bit in 0..64 {
    has_bit(result, bit) == is_to_mark(part.size, bit * block_bytes, wants_mark)
  }

  var found = u64(part.size % block_bytes != 0), end = part.size.round_down(block_bytes)
  while end >= block_bytes {
    invariant end % block_bytes == 0 and 0 <= end <= part.size
    invariant every bit in 0..64 {
      has_bit(found, bit) == is_to_mark(part.size, end + bit * block_bytes, wants_mark)
    }

    end -= block_bytes
    proof shifts_in(found, wants_mark(end))
    found = found *% 2 +% u64(wants_mark(end))
  }

  found
}

spec fn is_to_mark(size: Size, at: Int, wants_mark: fn(Size) -> Bool) -> Bool {
  0 <= at < size and (at + block_bytes > size or wants_mark(at))
}

proof fn shifts_in(bits: u64, is_set: Bool) {
  claim every bit in 0..64 {
    has_bit(bits *% 2 +% u64(is_set), bit) == if bit == 0 { is_set } else { has_bit(bits, bit - 1) }
  }
}

// Returns a bit for each block of a group that starts this many bytes before the end of its row.
pub inline fn all_blocks(bytes_left: Size) -> u64 {
  claim every bit in 0..64 { has_bit(result, bit) == (bit * block_bytes < bytes_left) }

  blocks = bytes_left.ceil_div(block_bytes)
  if blocks < 64 { (u64(1) << blocks) - 1 } else { u64.max_value() }
}

// Works out which blocks are within `radius` pixels of a marked one.
internal fn reach(edit marks: [Marks], radius: Radius, row_bytes: Size) {
  proved require fit(marks, :drawn, row_bytes)
  claim never panics
  claim fit(marks, :drawn, row_bytes) and fit(marks, :within_reach, row_bytes)
  claim has_all(marks, :recent, old marks, :recent) and has_all(marks, :drawn, old marks, :drawn)
  claim every block in 0..(row_bytes + block_bytes - 1) / block_bytes {
    every other in block - (radius + 15) / 16..=block + (radius + 15) / 16 {
      if is_marked(old marks, :drawn, other) { is_marked(marks, :within_reach, block) }
    }
  }

  blocks = (4 * radius).ceil_div(block_bytes)
  for number in 0..marks.size {
    invariant every block in 0..min(64 * number, (row_bytes + block_bytes - 1) / block_bytes) {
      every other in block - blocks..=block + blocks {
        if is_marked(old marks, :drawn, other) { is_marked(marks, :within_reach, block) }
      }
    }

    left = if number > 0 { marks[number - 1].of_kind(:drawn) } else { 0 }
    right = if number + 1 < marks.size { marks[number + 1].of_kind(:drawn) } else { 0 }
    drawn = marks[number].of_kind(:drawn)
    prove every other in 64 * number - 64..64 * number + 128 {
      is_marked(old marks, :drawn, other) == has_bit_among(left, drawn, right, other - 64 * number)
    }

    marks[number].reached =
      spread(left, drawn, right, blocks) & all_blocks(row_bytes - number * group_bytes)
  }
}

// Sets each bit that's within `distance` of one that's set, in this word or the two beside it.
inline fn spread(left: u64, bits: u64, right: u64, distance: Size) -> u64 {
  claim never panics
  claim every bit in 0..64 { distance < 64 or has_bit(result, bit) }
  claim every bit in 0..64 {
    every other in bit - distance..=bit + distance {
      if has_bit_among(left, bits, right, other) { has_bit(result, bit) }
    }
  }

  if distance >= 64 { return u64.max_value() }
  var reached = bits
  for by in 1..distance + 1 {
    beside = (bits <<% by) | (left >> (64 - by)) | (bits >> by) | (right <<% (64 - by))

    reached |= beside
  }

  reached
}

spec fn has_bit_among(left: u64, bits: u64, right: u64, bit: Int) -> Bool {
  has_bit(left, bit + 64) or has_bit(bits, bit) or has_bit(right, bit - 64)
}

// Goes through the blocks that have one kind of mark. `left` has those that remain of the group
// that's at byte `start`.
pub type Walk { marks: [Marks], kind: Kind, group: Int, start: RowBytes, left: u64 }
  claim @left == 0 or @start == @group * group_bytes

pub inline fn Walk.rightward(marks: [Marks], kind: Kind) -> Walk {
  Walk { marks, kind, group: -1, start: 0, left: 0 }
}

pub inline fn Walk.leftward(marks: [Marks], kind: Kind) -> Walk {
  Walk { marks, kind, group: marks.size, start: 0, left: 0 }
}

// The marked blocks that remain are those from `block` on.
pub spec fn Walk.is_before(self, marks: [Marks], kind: Kind, block: Int) -> Bool {
  @marks == marks
    and @kind == kind
    and -1 <= @group < marks.size
    and marks.size <= 1 << 36
    and 0 <= block <= 64 * @group + 64
    and (every bit in 0..64 {
      has_bit(@left, bit)
        == (64 * @group + bit >= block and is_marked(marks, kind, 64 * @group + bit))
    })
    and every other in block..64 * @group { not is_marked(marks, kind, other) }
}

// Returns where the next block starts.
internal inline fn Walk.next_right(edit self, passed: ProofOnly<Int>) -> Size? {
  proved require @is_before(@marks, @kind, passed)
  claim never panics
  claim if result is some(at) {
    at % block_bytes == 0
      and at / block_bytes >= passed
      and is_marked(@marks, @kind, at / block_bytes)
      and @is_before(old @marks, old @kind, at / block_bytes + 1)
  }

  claim every other in passed..(result else @marks.size * group_bytes) / block_bytes {
    not is_marked(old @marks, old @kind, other)
  }

  while @left == 0 {
    invariant @is_before(old @marks, old @kind, passed)

    if @group + 1 == @marks.size { return none }
    @group += 1
    @start = @group * group_bytes
    @left = @marks[@group].of_kind(@kind)
  }

  bit = masks.first_set_bit(@left)

  @left = masks.clear_first_set_bit(@left)
  @start + bit * block_bytes
}

// The marked blocks that remain are those before `block`. A leftward walk reverses a group's bits.
pub spec fn Walk.is_after(self, marks: [Marks], kind: Kind, block: Int) -> Bool {
  @marks == marks
    and @kind == kind
    and 0 <= @group <= marks.size <= 1 << 36
    and 64 * @group <= block <= 64 * marks.size
    and (every bit in 0..64 {
      has_bit(@left, bit)
        == (64 * @group + 63 - bit < block and is_marked(marks, kind, 64 * @group + 63 - bit))
    })
    and every other in 64 * @group + 64..block { not is_marked(marks, kind, other) }
}

internal inline fn Walk.next_left(edit self, passed: ProofOnly<Int>) -> Size? {
  proved require @is_after(@marks, @kind, passed)
  claim never panics
  claim if result is some(at) {
    at % block_bytes == 0
      and at / block_bytes < passed
      and is_marked(@marks, @kind, at / block_bytes)
      and @is_after(old @marks, old @kind, at / block_bytes)
  }

  claim every other in (if result is some(at) { at / block_bytes + 1 } else { 0 })..passed {
    not is_marked(old @marks, old @kind, other)
  }

  while @left == 0 {
    invariant @is_after(old @marks, old @kind, passed)

    prove every other in 64 * @group..passed { not is_marked(@marks, @kind, other) }

    if @group == 0 { return none }
    @group -= 1
    @start = @group * group_bytes
    proof reverses(@marks[@group].of_kind(@kind))
    @left = @marks[@group].of_kind(@kind).reverse_bits()
  }

  bit = masks.first_set_bit(@left)

  @left = masks.clear_first_set_bit(@left)
  @start + (63 - bit) * block_bytes
}

proof fn reverses(bits: u64) {
  claim every bit in 0..64 { has_bit(bits.reverse_bits(), bit) == has_bit(bits, 63 - bit) }
}
