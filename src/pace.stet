// How often each stage makes a row. Time is counted in ticks of one imaginary clock.

import ./link { Link }
import ./refusal { Refusal }

// The ticks from one row of a stage to its next.
pub type Period = Int where it >= 1

pub const last_tick: i128 = 1 << 125

// A time, or a distance across the page. One offset can come to 2^111 ticks.
pub type Tick = i128 where -last_tick <= it <= last_tick

pub fn as_tick(number: i128) -> Tick fails Refusal { Tick.of(number) else fail :too_large }

// A reader that steps k rows at a time has to be k times as slow, or it would drift from its input.
pub fn keeps_pace(link: Link, periods: [Period]) -> Bool {
  require link.reader < periods.size

  i128(periods[link.reader]) == i128(periods[link.producer]) * link.window.step
}

// Finds periods at which every reader keeps pace with its inputs.
pub fn find_periods(stage_count: Size, links: [Link]) -> List<Period> fails Refusal {
  require every link in links { link.reader < stage_count }
  claim if succeeds {
    result.size == stage_count and every link in links { keeps_pace(link, result) }
  }

  // Stages are in one group once a chain of links has fixed their speeds against each other.
  var groups = List.filled_by(stage_count, stage => stage)
  var periods = List<Period>.filled(stage_count, 1)
  var is_linked = List.filled(stage_count, false)
  for link in links {
    (producers, readers) = (groups[link.producer], groups[link.reader])
    if producers == readers { continue }

    wanted = slowed(periods[link.producer], link.window.step)
    if is_linked[link.reader] {
      // Both groups slow down until they agree, as for a source that's drawn at twice the size.
      current = periods[link.reader]
      common = wanted.gcd(current)
      for stage in 0..stage_count {
        if groups[stage] == producers {
          periods[stage] = slowed(periods[stage], current / common)
        } else if groups[stage] == readers {
          periods[stage] = slowed(periods[stage], wanted / common)
          groups[stage] = producers
        }
      }
    } else {
      periods[link.reader] = wanted
      groups[link.reader] = producers
    }

    is_linked[link.producer] = true
    is_linked[link.reader] = true
  }

  // The links that were skipped close a loop, whose two sides may disagree.
  for link in links {
    if not keeps_pace(link, periods) { fail :different_speeds(link.reader) }
  }

  periods
}

fn slowed(period: Period, times: Period) -> Period fails Refusal {
  period.checked_mul(times) else fail :too_large
}
