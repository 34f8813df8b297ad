// How often each stage makes a row. Time is counted in ticks of one imaginary clock.

import ./groups { Groups }
import ./link { Link }
import ./refusal { Refusal }

type Positive = Int where it >= 1

pub type Ticks = Positive

// The time from one row of a stage to its next: this many rows take this many ticks. It needn't be
// whole ticks, so that one tick doesn't have to divide the rows of every picture.
pub data Period { ticks: Ticks, rows: Positive = 1 } where rows <= ticks

pub fn Period.rounded_down(self) -> Ticks { @ticks / @rows }

// The ticks that this many rows take, rounded up.
pub fn Period.times(self, count: Int) -> i128 {
  claim result * @rows >= count * @ticks

  -(-i128(count) * @ticks).floor_div(@rows)
}

pub spec fn Period.is_multiple(self, other: Period, step: Int) -> Bool {
  @ticks * other.rows == other.ticks * @rows * step
}

pub const last_tick: i128 = 1 << 125

// A time, or a distance across the page. One offset can come to 2^111 ticks.
pub type Tick = i128 where -last_tick <= it <= last_tick

pub fn as_tick(number: i128) -> Tick fails Refusal { Tick.of(number) else fail :too_large }

// A reader that steps k rows at a time has to be k times as slow, or it would drift from its input.
pub fn keeps_pace(link: Link, periods: [Period]) -> Bool {
  require link.reader < periods.size
  claim result == periods[link.reader].is_multiple(periods[link.producer], link.window.step)

  (producer, reader) = (periods[link.producer], periods[link.reader])
  wanted = (i128(producer.ticks) * reader.rows).checked_mul(link.window.step) else return false
  i128(reader.ticks) * producer.rows == wanted
}

// Finds periods at which every reader keeps pace with its inputs.
pub fn find_periods(stage_count: Size, links: [Link]) -> List<Period> fails Refusal {
  require every link in links { link.reader < stage_count }
  claim if succeeds {
    result.size == stage_count and every link in links {
      result[link.reader].is_multiple(result[link.producer], link.window.step)
    }
  }

  // Stages are in one group once a chain of links has fixed their speeds against each other. Within
  // a group, the ratios are in proportion to the periods.
  var groups = Groups.new(stage_count), ratios = List.filled(stage_count, Ratio {})
  for link in links {
    moved = groups.join(link) else continue
    wanted = ratios[link.producer].times(Ratio { over: link.window.step })
    change = wanted.times(ratios[link.reader].inverse())
    scale = if moved.end is :reader { change } else { change.inverse() }
    for stage in moved.stages { ratios[stage] = ratios[stage].times(scale) }
  }

  var periods = List.filled(stage_count, Period { ticks: 1 })
  for group in groups.members {
    for at, period in in_ticks(group.map(stage => ratios[stage])) { periods[group[at]] = period }
  }

  // The links that were skipped close a loop, whose two sides may disagree.
  for link in links {
    if not keeps_pace(link, periods) { fail :different_speeds(link.reader) }
  }

  periods
}

// Rounding to a tick is too little to add a row to a ring, if a row takes this many.
const fine_period = 1 << 24

// Returns periods in these proportions. They're whole ticks, unless those wouldn't fit in an Int.
fn in_ticks(ratios: [Ratio]) -> List<Period> fails Refusal {
  var fastest = ratios.first() else return []
  for ratio in ratios {
    if ratio.is_less(fastest) { fastest = ratio }
  }

  slowness = ratios.map(ratio => ratio.times(fastest.inverse()))
  whole_periods(slowness) catch _ {
    most = slowness.map(ratio => ratio.over).max() else panic("there's a first ratio")
    scaled(slowness, min(fine_period, Int.max_value() / most))
  }
}

fn whole_periods(ratios: [Ratio]) -> List<Period> fails Refusal {
  var unit: Ticks = 1
  for ratio in ratios { unit = product(unit, ratio.under / ratio.under.gcd(unit)) }
  scaled(ratios, unit)
}

fn scaled(ratios: [Ratio], unit: Ticks) -> List<Period> fails Refusal {
  ratios.map(ratio => {
    period = ratio.times(Ratio { over: unit })
    Period { ticks: period.over, rows: period.under }
  })
}

// A fraction in its lowest terms.
data Ratio { over: Positive = 1, under: Positive = 1 }

fn Ratio.inverse(self) -> Ratio { Ratio { over: @under, under: @over } }

fn Ratio.is_less(self, other: Ratio) -> Bool {
  i128(@over) * other.under < i128(other.over) * @under
}

fn Ratio.times(self, other: Ratio) -> Ratio fails Refusal {
  (first, second) = (@over.gcd(other.under), other.over.gcd(@under))
  Ratio {
    over: product(@over / first, other.over / second),
    under: product(@under / second, other.under / first),
  }
}

fn product(first: Positive, second: Positive) -> Positive fails Refusal {
  first.checked_mul(second) else fail :too_large
}
