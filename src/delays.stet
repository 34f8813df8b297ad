// Decides each stage's delay, which is the tick at which it makes its first row.
//
// A short branch has to wait for a long one, and the delays say in which ring. What that costs
// depends on the strips, but the strips are chosen by the rings' sizes. So `lay_out`, in plan.stet,
// takes three steps:
//
// 1. `first_guess` guesses when each source starts, and runs every stage early or every stage late.
// 2. sharing.stet chooses the strips and batches by that guess's rings. It changes no delay.
// 3. `with_cheapest_waits` moves any stage, even a source, to where the waits cost least in those
//    strips. These are the plan's delays if they save bytes, and otherwise the guess stands.

import ./align { line_up }
import ./balance { Gap, settle }
import ./graph { Node }
import ./groups { Groups }
import ./layout { Layout }
import ./link { Link }
import ./pace { Period, Tick, as_tick, last_tick }
import ./refusal { Refusal }
import ./timetable { Timetable, waits_long_enough }
import ./wiring { has_links }

// Times stages whose rows have the given sizes.
//
// If stages run early, a short branch waits where it meets a long one, which is best once it's been
// reduced. If they run late, it waits where they part, in a ring that's often tall enough already,
// or at a source, for free. This takes whichever needs less memory.
pub fn first_guess(row_bytes: [Size], links: [Link]) -> Timetable fails Refusal {
  require every link in links { link.reader < row_bytes.size }
  require is_in_order(links)
  claim if succeeds {
    result.links == links and result.timings.size == row_bytes.size
  }

  periods = pace.find_periods(row_bytes.size, links)
  earliest = earliest_delays(links, periods, guess_starts(links, periods))
  early = Timetable.new(links, periods, earliest)
  late = Timetable.new(links, periods, latest_delays(links, periods, earliest))
  if early.ring_bytes(row_bytes) < late.ring_bytes(row_bytes) { early } else { late }
}

// Guesses when each source starts. One that's placed or cropped starts as much later or sooner as
// its offset says, so that no ring has to make up the distance. With no offsets, all start at 0.
fn guess_starts(links: [Link], periods: [Period]) -> List<Tick> fails Refusal {
  // Each piece is timed apart from what it's placed on, and then moved so that it's just in time.
  others = links.filter(link => not link.is_piece)
  tops = line_up(List<Tick>.filled(periods.size, 0), others, link => {
    periods[link.producer].times(link.window.down)
  })

  apart = earliest_delays(others, periods, tops)
  joined = line_up(apart, links, link => {
    if link.is_piece { return wait_for_window(link, periods) }
    apart[link.reader] - apart[link.producer]
  })

  // A piece that's placed twice may be late for one of them. It starts sooner, so that the rows
  // between wait in its own ring, and not in the wide one below it.
  latest = latest_delays(links, periods, joined)
  List.filled_by(periods.size, stage => min(joined[stage], latest[stage]))
}

// Returns the layout that was chosen by `guess`, with the waits moved to where they cost least.
internal fn with_cheapest_waits(take layout: Layout, nodes: [Node], guess: Timetable) -> Layout {
  proved require layout.suits(nodes)
  proved require guess.timings.size == nodes.size, has_links(nodes, guess.links)
  claim result.suits(nodes) and result.bytes <= layout.bytes

  row_bytes = nodes.map(node => layout.bytes_per_row(node))
  moved = layout.retimed(nodes, cheapest_timetable(guess, row_bytes)) catch _ {
    return layout  // It's too large to count, so it's no better.
  }

  // That's the least for rings of any height, but real ones are whole rows.
  if moved.bytes < layout.bytes { moved } else { layout }
}

// Returns the cheapest timetable in which each output is still as early as its sources allow.
fn cheapest_timetable(guess: Timetable, row_bytes: [Int]) -> Timetable fails Refusal {
  claim if succeeds {
    result.links == guess.links and result.timings.size == guess.timings.size
  }

  (links, periods) = (guess.links, guess.periods())
  waits = Waits.new(links, periods, row_bytes)
  delays = waits.cheapest_delays(waits.cheapest_starts(guess), waits.pins())

  // Nothing is proved of the search, so `put_off` makes sure that no stage runs too soon.
  Timetable.new(links, periods, put_off(links, periods, delays))
}

// The waits, as a problem for balance.stet. A ring's size goes with the time from a row being made
// to its last use. So each stage and the end of its ring are drawn together, by the bytes that it
// makes in a tick.
data Waits {
  links: [Link],
  periods: [Period],
  row_bytes: [Int],
  is_source: List<Bool>,
  is_output: List<Bool>,
}

fn Waits.new(links: [Link], periods: [Period], row_bytes: [Int]) -> Waits {
  var is_source = periods.map(_ => true), is_output = periods.map(_ => true)
  for link in links {
    (is_source[link.reader], is_output[link.producer]) = (false, false)
  }

  Waits { links, periods, row_bytes, is_source, is_output }
}

// The points are the stages, then a clock that stands still, and then the end of each stage's ring.
fn Waits.clock(self) -> Size { @periods.size }
fn Waits.ring_end(self, stage: Size) -> Size { @clock() + 1 + stage }
fn Waits.point_count(self) -> Size { @ring_end(@periods.size) }

// Bytes for each tick are a fraction, and a force is a whole number, so it's scaled up by this.
// That leaves a force even to one pixel at the longest period. And since the rings' bytes fit in an
// Int, all the forces together fit in an i128.
const force_scale = 1 << 62

fn Waits.force(self, stage: Size) -> i128 {
  i128(@row_bytes[stage]) * force_scale / @periods[stage].rounded_down()
}

// Returns the soonest that each source may start.
//
// A group is the stages that are joined by links that aren't moved. The groups lie wherever is
// cheapest. Each one's sources start together, so that an output isn't held back for a source that
// only another output needs.
fn Waits.cheapest_starts(self, guess: Timetable) -> List<Tick> fails Refusal {
  leaders = find_leaders(guess, @is_source)
  starts = leaders.map(leader => guess.timings[leader].delay)
  if not @links.any(link => link.is_moved) { return starts }

  var ties = List<Gap>()
  if @links.count(link => @is_output[link.reader]) > 1 {
    for stage, leader in leaders {
      if stage != leader {
        ties.extend([no_later(stage, leader), no_later(leader, stage)])
      }
    }
  }

  @cheapest_delays(starts, ties)
}

// Returns, for each source, the one in its group that starts first. Any other stage leads itself.
fn find_leaders(guess: Timetable, is_source: [Bool]) -> List<Size> {
  var groups = Groups.new(is_source.size)
  for link in guess.links {
    if not link.is_moved { _ = groups.join(link) }
  }

  var leaders: List<Size> = List.filled_by(is_source.size, stage => stage)
  for group in groups.members {
    sources = group.filter(stage => is_source[stage])
    first = sources.min_by(stage => (guess.timings[stage].delay, stage)) else continue
    for source in sources { leaders[source] = first }
  }

  leaders
}

// A source may only be put off from its start, and an output can't be. So a force doesn't move an
// output, but it joins them all to the clock from the start, which saves time if there are many.
fn Waits.pins(self) -> List<Gap> {
  var pins = List<Gap>()
  for stage in 0..@periods.size {
    if @is_source[stage] { pins.push(no_later(@clock(), stage)) }
    if @is_output[stage] { pins.push(Gap { ..no_later(stage, @clock()), force: 1 }) }
  }

  pins
}

// The first can't be put off by more than the second is.
fn no_later(behind: Size, ahead: Size) -> Gap { Gap { behind, ahead, room: 0 } }

// Runs every stage as soon as these starts allow, and then lets the forces move them. The `rules`
// are further gaps among the stages and the clock.
fn Waits.cheapest_delays(self, starts: [Tick], take rules: List<Gap>) -> List<Tick> fails Refusal {
  delays = earliest_delays(@links, @periods, starts)
  var ends = List.filled(delays.size, i128.min_value())
  for link in @links {
    ends[link.producer] = max(ends[link.producer], last_use(link, @periods, delays))
  }

  var gaps = rules, has_force = delays.map(_ => false)
  for link in @links {
    (producer, reader) = (link.producer, link.reader)
    wait = as_tick(delays[reader] - delays[producer] - wait_for_window(link, @periods))
    spare = as_tick(ends[producer] - last_use(link, @periods, delays))

    // A ring's force goes by way of just one reader.
    var force: i128 = 0
    if spare == 0 and not has_force[producer] {
      force = @force(producer)
      has_force[producer] = true
    }

    gaps.push(Gap { behind: producer, ahead: reader, room: wait, force })
    gaps.push(Gap { behind: reader, ahead: @ring_end(producer), room: spare, force })
  }

  moves = settle(@point_count(), gaps)
  List.filled_by(delays.size, stage => as_tick(delays[stage] + moves[stage] - moves[@clock()]))
}

// The tick until which this reader needs the producer's row 0 kept.
fn last_use(link: Link, periods: [Period], delays: [Tick]) -> i128 {
  delays[link.reader] - periods[link.producer].times(link.window.down - link.window.above)
}

// Every stage runs as soon as its inputs allow, or at its start if it has none.
fn earliest_delays(links: [Link], periods: [Period], starts: [Tick]) -> List<Tick> fails Refusal {
  require is_in_order(links), starts.size == periods.size
  claim if succeeds {
    result.size == periods.size and every link in links { waits_long_enough(link, periods, result) }
  }

  var delays = copy starts
  for link in links { delays[link.reader] = -last_tick }
  put_off(links, periods, delays)
}

// Puts off each stage that would run before its inputs allow.
fn put_off(links: [Link], periods: [Period], take delays: List<Tick>) -> List<Tick> fails Refusal {
  require is_in_order(links), delays.size == periods.size
  claim if succeeds {
    result.size == periods.size and every link in links { waits_long_enough(link, periods, result) }
  }

  for at, link in links {
    invariant every done in links[..at] { waits_long_enough(done, periods, delays) }

    ready = as_tick(delays[link.producer] + wait_for_window(link, periods))
    delays[link.reader] = max(delays[link.reader], ready)
  }

  delays
}

// Every stage runs as late as it can without holding up the stages that nothing reads.
fn latest_delays(links: [Link], periods: [Period], earliest: [Tick]) -> List<Tick> fails Refusal {
  require is_in_order(links), earliest.size == periods.size
  claim if succeeds {
    result.size == periods.size and every link in links { waits_long_enough(link, periods, result) }
  }

  var delays = copy earliest
  for link in links { delays[link.producer] = last_tick }
  for at, link in reverse links {
    invariant every done in links[at..] { waits_long_enough(done, periods, delays) }

    deadline = as_tick(delays[link.reader] - wait_for_window(link, periods))
    delays[link.producer] = min(delays[link.producer], deadline)
  }

  delays
}

fn is_in_order(links: [Link]) -> Bool { links.is_sorted_by(link => link.reader) }

// The ticks from the producer's first row to the last row of the reader's first window.
fn wait_for_window(link: Link, periods: [Period]) -> i128 {
  periods[link.producer].times(link.window.down + link.window.below)
}
