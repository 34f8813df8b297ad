// Moves stages in time, so that rows wait in the rings where that costs least.
//
// A ring's size goes with the time from a row being made to its last use. So each stage and
// the end of its ring are drawn together, by the bytes that it makes in a tick.

import ./balance { Gap, settle }
import ./groups { Groups }
import ./link { Link }
import ./pace { Period, Tick, as_tick }
import ./refusal { Refusal }
import ./timetable { Timetable, earliest_delays, wait_for_window }

// Returns the cheapest delays at which each output is still as early as its sources allow.
pub fn cheapest_delays(timetable: Timetable, row_bytes: [Int]) -> List<Tick> fails Refusal {
  (links, periods) = (timetable.links, timetable.periods())
  var is_source = periods.map(_ => true), is_output = periods.map(_ => true)
  for link in links {
    (is_source[link.reader], is_output[link.producer]) = (false, false)
  }

  // A group is the stages that are joined by links that aren't moved. The groups lie wherever is
  // cheapest. Each one's sources start together, so that an output isn't held back for a source
  // that only another output needs.
  leaders = find_leaders(timetable, is_source)
  var starts = leaders.map(leader => timetable.timings[leader].delay)
  if links.any(link => link.is_moved) {
    has_several = links.count(link => is_output[link.reader]) > 1
    var ties = List<Gap>()
    for stage, leader in leaders {
      if has_several and stage != leader {
        ties.extend([no_later(stage, leader), no_later(leader, stage)])
      }
    }

    starts = cheapest(links, periods, row_bytes, earliest_delays(links, periods, starts), ties)
  }

  // From there a source may only be put off, and an output can't be. So a force doesn't move an
  // output, but it joins them all to the clock from the start, which saves time if there are many.
  clock = periods.size
  var pins = List<Gap>()
  for stage in 0..periods.size {
    if is_source[stage] { pins.push(no_later(clock, stage)) }
    if is_output[stage] { pins.push(Gap { ..no_later(stage, clock), force: 1 }) }
  }

  cheapest(links, periods, row_bytes, earliest_delays(links, periods, starts), pins)
}

// The first can't be put off by more than the second is.
fn no_later(behind: Size, ahead: Size) -> Gap { Gap { behind, ahead, room: 0 } }

// Returns, for each source, the one in its group that starts first. Any other stage leads itself.
fn find_leaders(timetable: Timetable, is_source: [Bool]) -> List<Size> {
  var groups = Groups.new(is_source.size)
  for link in timetable.links {
    if not link.is_moved { _ = groups.join(link) }
  }

  var leaders: List<Size> = List.filled_by(is_source.size, stage => stage)
  for group in groups.members {
    sources = group.filter(stage => is_source[stage])
    first = sources.min_by(stage => (timetable.timings[stage].delay, stage)) else continue
    for source in sources { leaders[source] = first }
  }

  leaders
}

// The points are the stages, then a clock that stands still, and then the end of each stage's ring.
// The `rules` are further gaps among the stages and the clock.
fn cheapest(
  links: [Link],
  periods: [Period],
  row_bytes: [Int],
  delays: [Tick],
  rules: [Gap],
) -> List<Tick> fails Refusal {
  clock = periods.size
  var ends = List.filled(periods.size, i128.min_value())
  for link in links {
    ends[link.producer] = max(ends[link.producer], last_use(link, periods, delays))
  }

  var gaps = copy rules, has_force = periods.map(_ => false)
  for link in links {
    (producer, reader, end) = (link.producer, link.reader, clock + 1 + link.producer)
    wait = as_tick(delays[reader] - delays[producer] - wait_for_window(link, periods))
    spare = as_tick(ends[producer] - last_use(link, periods, delays))

    // A ring's force goes by way of just one reader. The rings' bytes fit in an Int, so all the
    // forces together fit in an i128.
    var force: i128 = 0
    if spare == 0 and not has_force[producer] {
      force = i128(row_bytes[producer]) * (1 << 62) / periods[producer].rounded_down()
      has_force[producer] = true
    }

    gaps.push(Gap { behind: producer, ahead: reader, room: wait, force })
    gaps.push(Gap { behind: reader, ahead: end, room: spare, force })
  }

  moves = settle(2 * periods.size + 1, gaps)
  List.filled_by(periods.size, stage => as_tick(delays[stage] + moves[stage] - moves[clock]))
}

// The tick until which this reader needs the producer's row 0 kept.
fn last_use(link: Link, periods: [Period], delays: [Tick]) -> i128 {
  delays[link.reader] - periods[link.producer].times(link.window.down - link.window.above)
}
