// Sixteen pixels at a time, which is one vector with AVX-512 and two with AVX2.

import masks
import ./exact { scaled }

pub const block_bytes = 64

pub type Block = [u8; block_bytes]

// Half of a block's bytes, with room to multiply them or add them up.
pub type Words = [u16; 32]

pub inline fn load(row: [u8], at: Size) -> Block {
  require at + block_bytes <= row.size
  claim every k in 0..block_bytes { result[k] == row[at + k] }

  var block = [u8(0); block_bytes]
  for k in 0..block_bytes { block[k] = row[at + k] }
  block
}

pub inline fn store(edit row: [u8], at: Size, block: Block) {
  require at + block_bytes <= row.size
  claim is_stored(row, old row, at, block)

  for k in 0..block_bytes { row[at + k] = block[k] }
}

pub spec fn is_stored(row: [u8], before: [u8], at: Int, block: Block) -> Bool {
  row.size == before.size and every i in 0..row.size {
    row[i] == if at <= i < at + block_bytes { block[i - at] } else { before[i] }
  }
}

// The row may end inside the block, which is then filled up with zeros.
pub inline fn load_padded(row: [u8], at: Size) -> Block {
  claim every k in 0..block_bytes {
    result[k] == if at + k < row.size { row[at + k] } else { 0 }
  }

  if at + block_bytes <= row.size { return load(row, at) }

  var padded = [u8(0); block_bytes]
  padded[..row.size - at].copy_from(row[at..])
  load(padded, 0)
}

pub inline fn store_clipped(edit row: [u8], at: Size, block: Block) {
  claim is_stored(row, old row, at, block)

  if at + block_bytes <= row.size { return store(edit row, at, block) }

  var whole = [u8(0); block_bytes]
  store(edit whole, 0, block)
  row[at..].copy_from(whole[..row.size - at])
}

// Whether all sixteen pixels have an alpha of 0.
pub inline fn is_clear(row: [u8], at: Size) -> Bool {
  require at + block_bytes <= row.size
  claim never panics
  claim if result {
    every i in at..at + block_bytes {
      if (i - at) % 4 == 3 { row[i] == 0 }
    }
  }

  masks.bitmask_x16(x => row.load_le32(at + 4 * x) >= 1 << 24) == 0
}

// Whether their colors are 0 too, which isn't known until a row has been checked.
pub inline fn is_zero(row: [u8], at: Size) -> Bool {
  require at + block_bytes <= row.size
  claim never panics
  claim result == every i in at..at + block_bytes { row[i] == 0 }

  masks.bitmask_x16(x => row.load_le32(at + 4 * x) != 0) == 0
}

pub inline fn is_opaque(row: [u8], at: Size) -> Bool {
  require at + block_bytes <= row.size
  claim never panics
  claim if result {
    every i in at..at + block_bytes {
      if (i - at) % 4 == 3 { row[i] == 255 }
    }
  }

  masks.bitmask_x16(x => row.load_le32(at + 4 * x) < 255 << 24) == 0
}

// Widens the even bytes, which are red and blue, or the odd ones, which are green and alpha.
pub inline fn alternate_bytes(block: Block, first: Int) -> Words {
  require 0 <= first <= 1
  claim every k in 0..32 { result[k] == block[2 * k + first] }

  var words = [u16(0); 32]
  for k in 0..32 { words[k] = u16(block[2 * k + first]) }
  words
}

// Undoes `alternate_bytes`. Only the low byte of each word is kept.
pub inline fn weave_bytes(even: Words, odd: Words) -> Block {
  claim every k in 0..block_bytes {
    result[k] == (if k % 2 == 0 { even[k / 2] } else { odd[k / 2] }) % 256
  }

  var block = [u8(0); block_bytes]
  for k in 0..block_bytes {
    block[k] = u8.wrap(if k & 1 == 0 { even[k >> 1] } else { odd[k >> 1] })
  }

  block
}

// Widens the even pixels, or the odd ones.
pub inline fn alternate_pixels(block: Block, first: Int) -> Words {
  require 0 <= first <= 1
  claim every k in 0..32 { result[k] == block[2 * k - k % 4 + 4 * first] }

  var words = [u16(0); 32]
  for k in 0..32 { words[k] = u16(block[k + (k & 28) + 4 * first]) }
  words
}

// Undoes `alternate_pixels`. Only the low byte of each word is kept.
pub inline fn weave_pixels(even: Words, odd: Words) -> Block {
  claim every k in 0..block_bytes {
    result[k] == (if k % 8 < 4 { even } else { odd })[k / 8 * 4 + k % 4] % 256
  }

  var block = [u8(0); block_bytes]
  for k in 0..block_bytes {
    lane = (k & 3) | ((k >> 3) << 2)
    block[k] = u8.wrap(if k & 4 == 0 { even[lane] } else { odd[lane] })
  }

  block
}

// Returns value * fraction / 255, to the nearest whole number.
internal inline fn scale(value: u16, fraction: u16) -> u16 {
  proved require value <= 255, fraction <= 255
  claim result == scaled(value, fraction)

  u16.wrap((u32(value *% fraction +% 128) * 257) >> 16)
}
