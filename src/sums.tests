// Both ways only ever rise with the total, so if they agree on each side of every step from one
// answer to the next, they agree on all totals.
fn agrees_with_average(area: Int) -> Bool {
  divisor = Divisor.of(area) else return false
  var totals: List<u32> = [0, u32(255 * area)]
  for answer in 1..=255 {
    first = answer * area - area / 2
    totals.extend([u32(first - 1), u32(first)])
  }

  var averages = List.filled(totals.size, u8(0))
  divisor.average_all(totals, edit averages)
  averages == totals.map(total => average(total, area))
}

test "multiplying is exact for every square window that has a Divisor" {
  for side in 2..=max_fast_area.isqrt() { expect agrees_with_average(side * side) }
}

test "multiplying is exact around powers of two" {
  power = 1 << each(2..23)
  expect agrees_with_average(each(power - 1, power, power + 1, 2 * power))
}

expect Divisor.of(1) is none and Divisor.of(max_fast_area + 1) is none

test average {
  1, 4    => 0
  2, 4    => 1
  4, 9    => 0
  5, 9    => 1
  2295, 9 => 255
}

test "a WordDivisor is exact on each side of every step, for every small area and square" {
  for area in List.filled_by(120, i => i + 2) + List.filled_by(170, i => (i + 12) * (i + 12)) {
    divisor = WordDivisor.of(area) else panic("{area} is small enough")
    for first in area..1 << 15 by area {
      expect divisor.divide(u16(first)) == first / area
      expect divisor.divide(u16(first - 1)) == first / area - 1
    }

    expect divisor.divide(32_767) == 32_767 / area
  }
}
