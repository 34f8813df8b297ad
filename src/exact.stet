// What each pixel has to be, as README.md defines it. Only claims use this.

// Rounds to the nearest whole number, and a half up.
pub spec fn nearest(numerator: Int, denominator: Int) -> Int {
  if denominator <= 0 { 0 } else { (2 * numerator + denominator) / (2 * denominator) }
}

pub spec fn scaled(value: Int, fraction: Int) -> Int { nearest(value * fraction, 255) }
