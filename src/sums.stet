// Adding up pixels and averaging them, for blurs and reductions.
//
// The 32-bit loops wrap only so that they're vectorized. A column has at most `max_window_rows`
// bytes in it, and a Divisor's window at most `max_fast_area`, so every true sum fits in 32 bits.

import ./exact { nearest }

pub simd fn add_row(edit sums: [u32], row: [u8]) {
  require sums.size == row.size
  claim every i in 0..row.size { sums[i] == (old sums)[i] +% u32(row[i]) }

  for i in 0..row.size { sums[i] = sums[i] +% u32(row[i]) }
}

pub simd fn subtract_row(edit sums: [u32], row: [u8]) {
  require sums.size == row.size
  claim every i in 0..row.size { sums[i] == (old sums)[i] -% u32(row[i]) }

  for i in 0..row.size { sums[i] = sums[i] -% u32(row[i]) }
}

// The average of `area` bytes that add up to `total`. A half is rounded up.
internal fn average(total: Int, area: Int) -> u8 {
  proved require 0 <= total <= 255 * area, 0 < area <= 1 << 50
  claim never panics
  claim result == nearest(total, area)

  u8((total + area / 2) / area)
}

// Averages windows of one size by multiplying, which vectors can do, with the answers of `average`.
pub type Divisor { half: u32, multiplier: u32, shift: Int, pub readonly area: ProofOnly<Int> }
  where 0 <= shift < 32
  claim 2 <= @area <= max_fast_area and @half == @area / 2
  claim is_reciprocal(@multiplier, @area, 32 + @shift) and @area <= 2 << @shift

// The multiplier is 2^bits / divisor, rounded up.
spec fn is_reciprocal(multiplier: Int, divisor: Int, bits: Int) -> Bool {
  bits >= 0 and 1 << bits <= multiplier * divisor < (1 << bits) + divisor
}

// Rounding the multiplier up adds less than `number * divisor` to `number * power`.
proof fn multiplying_divides(number: Int, divisor: Int, multiplier: Int, power: Int) {
  require number >= 0, divisor > 0, power > 0
  require power <= multiplier * divisor < power + divisor, number * divisor <= power
  claim number * multiplier / power == number / divisor

  quotient = number / divisor

  // The product is at least the quotient times the power, since the multiplier was rounded up.
  mul_monotonic(power, multiplier * divisor, number)
  mul_monotonic(quotient * divisor, number, power)

  // So the product stays between the same two multiples of the power.
  prove quotient * power <= number * multiplier < (quotient + 1) * power
}

// A rounded total is under 256 * area, and the multiplier's error is under area. Their product has
// to stay under 2^(32 + shift), which is at least 2^31 * area.
const max_fast_area = 1 << 23

// Returns none if 32 bits can't do it, for a single pixel or a vast window.
pub fn Divisor.of(area: Int) -> Divisor? {
  claim never panics
  claim if result is some(divisor) { divisor.area == area } else { not 2 <= area <= max_fast_area }

  if not 2 <= area <= max_fast_area { return none }
  shift = (area - 1).bit_width() - 1
  multiplier = u32((1 << (32 + shift)).ceil_div(area))
  Divisor { half: u32(area / 2), multiplier, shift, area: proof_only(area) }
}

pub simd fn Divisor.average_all(self, totals: [u32], edit out: [u8]) {
  require totals.size == out.size
  claim never panics
  claim every i, total in totals {
    if total <= 255 * @area { out[i] == nearest(total, @area) }
  }

  (half, multiplier, shift) = (@half, u64(@multiplier), @shift)
  for i in 0..out.size {
    proof if totals[i] <= 255 * @area { divisor_is_exact(self, totals[i]) }
    out[i] = u8.wrap(u32((u64(totals[i] +% half) * multiplier) >> 32) >> shift)
  }
}

proof fn divisor_is_exact(divisor: Divisor, total: u32) {
  require total <= 255 * divisor.area
  claim (((Int(total) + divisor.half) * divisor.multiplier) >> 32) >> divisor.shift
    == nearest(total, divisor.area)
  claim nearest(total, divisor.area) <= 255

  rounded = total + divisor.half
  multiplying_divides(rounded, divisor.area, divisor.multiplier, 1 << (32 + divisor.shift))
}

// Divides a number under 2^15 by multiplying in 16 bits. The multiplier's error is under the
// divisor, which is at most 2^(shift + 1), so their product is too small to change an answer.
pub type WordDivisor { multiplier: u16, shift: Int, pub readonly divisor: ProofOnly<Int> }
  where 0 <= shift < 16
  claim is_reciprocal(@multiplier, @divisor, 16 + @shift) and 2 <= @divisor <= 2 << @shift

pub fn WordDivisor.of(divisor: Int) -> WordDivisor? {
  claim never panics
  claim if result is some(word) { word.divisor == divisor } else { not 2 <= divisor < 1 << 15 }

  if not 2 <= divisor < 1 << 15 { return none }
  shift = (divisor - 1).bit_width() - 1
  multiplier = u16((1 << (16 + shift)).ceil_div(divisor))
  WordDivisor { multiplier, shift, divisor: proof_only(divisor) }
}

pub inline fn WordDivisor.divide(self, number: u16) -> u16 {
  claim if number < 1 << 15 { result == number / @divisor }

  proof if number < 1 << 15 {
    multiplying_divides(number, @divisor, @multiplier, 1 << (16 + @shift))
  }

  u16.wrap((u32(number) * u32(@multiplier)) >> 16) >> @shift
}

// How many totals to collect before averaging them. It's few enough to stay in the nearest cache.
pub const chunk_size = 1024
