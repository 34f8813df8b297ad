// Adding up pixels and averaging them, for blurs and reductions.
//
// The 32-bit loops wrap only so that they're vectorized. A column has at most `max_window_rows`
// bytes in it, and a Divisor's window at most `max_fast_area`, so every true sum fits in 32 bits.

pub simd fn add_row(edit sums: [u32], row: [u8]) {
  require sums.size == row.size

  for i in 0..row.size { sums[i] = sums[i] +% u32(row[i]) }
}

pub simd fn subtract_row(edit sums: [u32], row: [u8]) {
  require sums.size == row.size

  for i in 0..row.size { sums[i] = sums[i] -% u32(row[i]) }
}

// The average of `area` bytes that add up to `total`. A half is rounded up.
pub fn average(total: Int, area: Int) -> u8 { u8((total + area / 2) / area) }

// Averages windows of one size by multiplying, which vectors can do, with the answers of `average`.
pub type Divisor { half: u32, multiplier: u32, shift: Int } where 0 <= shift < 32

// A rounded total is under 256 * area, and the multiplier's error is under area. Their product has
// to stay under 2^(32 + shift), which is at least 2^31 * area.
const max_fast_area = 1 << 23

// Returns none if 32 bits can't do it, for a single pixel or a vast window.
pub fn Divisor.of(area: Int) -> Divisor? {
  if not 2 <= area <= max_fast_area { return none }
  shift = (area - 1).bit_width() - 1
  Divisor { half: u32(area / 2), multiplier: u32((1 << (32 + shift)).ceil_div(area)), shift }
}

pub simd fn Divisor.average_all(self, totals: [u32], edit out: [u8]) {
  require totals.size == out.size

  (half, multiplier, shift) = (@half, u64(@multiplier), @shift)
  for i in 0..out.size {
    out[i] = u8.wrap(u32((u64(totals[i] +% half) * multiplier) >> 32) >> shift)
  }
}

// Divides a number under 2^15 by multiplying in 16 bits. The multiplier's error is under the
// divisor, which is at most 2^(shift + 1), so their product is too small to change an answer.
pub type WordDivisor { multiplier: u16, shift: Int } where 0 <= shift < 16

pub fn WordDivisor.of(divisor: Int) -> WordDivisor? {
  if not 2 <= divisor < 1 << 15 { return none }
  shift = (divisor - 1).bit_width() - 1
  WordDivisor { multiplier: u16((1 << (16 + shift)).ceil_div(divisor)), shift }
}

pub inline fn WordDivisor.divide(self, number: u16) -> u16 {
  u16.wrap((u32(number) * u32(@multiplier)) >> 16) >> @shift
}

// How many totals to collect before averaging them. It's few enough to stay in the nearest cache.
pub const batch_size = 1024
