// When each stage makes each row, and so how many rows it has to remember.
//
// Nothing here knows how tall a picture is, which is why the rings can't depend on that.

part proofs/timetable

import ./align { line_up }
import ./link { Link, Window }
import ./pace { Period, Tick, Ticks, as_tick, last_tick }
import ./refusal { Refusal }

pub data Timing { period: Period, delay: Tick, ring_rows: Int }

// The tick at which the stage makes row y. Within a tick, stages go in order.
pub spec fn Timing.due(self, y: Int) -> Int {
  opaque

  @delay + (y * @period.ticks).floor_div(@period.rows)
}

pub inline fn Timing.tick_of(self, y: Size) -> i128 {
  claim never panics
  claim result == @due(y)

  // On a narrow picture, dividing for each row would show.
  ticks = i128(y) * @period.ticks
  @delay + if @period.rows == 1 { ticks } else { ticks / @period.rows }
}

pub type Timetable { pub readonly links: List<Link>, pub readonly timings: List<Timing> }
  claim every link in @links {
    link.reader < @timings.size
      and serves(@timings[link.producer], @timings[link.reader], link.window)
  }

// A batch has a turn for each of its rows, which a plan's bytes don't count. This many keep those
// within a stage's 1 KB of bookkeeping.
const most_batch_turns = 8

// How many of a batch's ticks this stage may take part in. The batch ends at its next turn.
pub inline fn Timing.share_of(self, ticks: Ticks) -> Ticks {
  claim never panics
  claim result <= ticks

  // This is asked on every turn, and on a narrow picture, dividing would show.
  if ticks <= most_batch_turns { return ticks }
  period = @period.rounded_down()
  if period <= ticks / most_batch_turns { most_batch_turns * period } else { ticks }
}

// The time from an input's row to the reader's row whose window starts there. It's counted in parts
// of a tick, of which each of the input's rows takes `period.ticks`.
pub spec fn lag(producer: Timing, reader: Timing, window: Window) -> Int {
  (reader.delay - producer.delay) * producer.period.rows - window.down * producer.period.ticks
}

// The reader keeps pace, waits for the bottom of its window, and still finds the top in the ring.
pub spec fn serves(producer: Timing, reader: Timing, window: Window) -> Bool {
  reader.period.is_multiple(producer.period, window.step)
    and lag(producer, reader, window) >= window.below * producer.period.ticks
    and producer.ring_rows > 0
    and has_slack(producer, reader, window, 0)
}

// The top of the window is still in the ring if the reader takes its turn up to `ticks` late.
pub spec fn has_slack(producer: Timing, reader: Timing, window: Window, ticks: Int) -> Bool {
  producer.ring_rows >= rows_behind(producer, reader, window, ticks) + window.above + 1
}

// It's still there when the producer has made all of its rows of a batch.
pub spec fn fits_batch(producer: Timing, reader: Timing, window: Window, ticks: Ticks) -> Bool {
  has_slack(producer, reader, window, producer.share_of(ticks) - 1)
}

// How many more rows the input has made by the end of that tick.
pub spec fn rows_behind(producer: Timing, reader: Timing, window: Window, ticks: Int) -> Int {
  (lag(producer, reader, window) + (ticks + 1) * producer.period.rows - 1) / producer.period.ticks
}

// Plans stages whose rows have the given sizes.
//
// A short branch has to wait for a long one somewhere. If stages run early, it waits where they
// meet, which is best once it's been reduced. If they run late, it waits where they part, in a ring
// that's often tall enough already, or at a source, for free. This takes whichever needs less
// memory. The strips are chosen by it, and then waits.stet finds the best place for each wait.
pub fn Timetable.new(row_bytes: [Size], links: [Link]) -> Timetable fails Refusal {
  require every link in links { link.reader < row_bytes.size }
  require is_in_order(links)
  claim if succeeds {
    result.links == links and result.timings.size == row_bytes.size
  }

  periods = pace.find_periods(row_bytes.size, links)
  earliest = earliest_delays(links, periods, find_starts(links, periods))
  early = with_rings(links, periods, earliest)
  late = with_rings(links, periods, latest_delays(links, periods, earliest))
  if early.ring_bytes(row_bytes) < late.ring_bytes(row_bytes) { early } else { late }
}

pub fn Timetable.periods(self) -> List<Period> { @timings.map(timing => timing.period) }

// The same stages at other times. Whatever those are, the rings serve their readers.
pub fn Timetable.with_delays(self, delays: [Tick]) -> Timetable fails Refusal {
  require is_in_order(@links), delays.size == @timings.size
  claim if succeeds {
    result.links == @links and result.timings.size == @timings.size
  }

  periods = @periods()
  with_rings(@links, periods, put_off(@links, periods, delays))
}

// Makes the rings tall enough for a reader to take its turn at the end of a batch of `ticks`,
// unless both it and its producer keep the timetable's order.
pub fn Timetable.with_slack(self, ticks: Ticks, keeps_order: [Bool]) -> Timetable fails Refusal {
  require keeps_order.size == @timings.size
  claim if succeeds {
    result.links == @links and only_grew(result.timings, @timings) and every link in @links {
      if not (keeps_order[link.producer] and keeps_order[link.reader]) {
        fits_batch(result.timings[link.producer], result.timings[link.reader], link.window, ticks)
      }
    }
  }

  var timings = copy @timings
  for link in @links {
    if keeps_order[link.producer] and keeps_order[link.reader] { continue }
    producer = @timings[link.producer]
    needed = rows_needed(producer, @timings[link.reader], link.window, producer.share_of(ticks) - 1)
    timings[link.producer].ring_rows = max(timings[link.producer].ring_rows, needed)
  }

  Timetable { links: @links, timings }
}

// The rings that are in use may be taller, and nothing else has changed.
pub spec fn only_grew(timings: [Timing], before: [Timing]) -> Bool {
  timings.size == before.size and every stage in 0..timings.size {
    timings[stage].period == before[stage].period
      and timings[stage].delay == before[stage].delay
      and timings[stage].ring_rows >= before[stage].ring_rows
      and (timings[stage].ring_rows > 0) == (before[stage].ring_rows > 0)
  }
}

fn Timetable.ring_bytes(self, row_bytes: [Size]) -> Int fails Refusal {
  require row_bytes.size == @timings.size

  var total = 0
  for stage, timing in @timings {
    total = countable(i128(total) + i128(timing.ring_rows) * row_bytes[stage])
  }

  total
}

fn is_in_order(links: [Link]) -> Bool { links.is_sorted_by(link => link.reader) }

// The ticks from the producer's first row to the last row of the reader's first window.
pub fn wait_for_window(link: Link, periods: [Period]) -> i128 {
  periods[link.producer].times(link.window.down + link.window.below)
}

spec fn waits_long_enough(link: Link, periods: [Period], delays: [Tick]) -> Bool {
  link.reader < min(periods.size, delays.size)
    and (delays[link.reader] - delays[link.producer]) * periods[link.producer].rows
      >= (link.window.down + link.window.below) * periods[link.producer].ticks
}

// When each source starts. One that's placed or cropped starts as much later or sooner as its
// offset says, so that no ring has to make up the distance. With no offsets, they all start at 0.
fn find_starts(links: [Link], periods: [Period]) -> List<Tick> fails Refusal {
  // Each piece is timed apart from what it's placed on, and then moved so that it's just in time.
  others = links.filter(link => not link.is_piece)
  tops = line_up(List<Tick>.filled(periods.size, 0), others, link => {
    periods[link.producer].times(link.window.down)
  })

  apart = earliest_delays(others, periods, tops)
  joined = line_up(apart, links, link => {
    if link.is_piece { return wait_for_window(link, periods) }
    apart[link.reader] - apart[link.producer]
  })

  // A piece that's placed twice may be late for one of them. It starts sooner, so that the rows
  // between wait in its own ring, and not in the wide one below it.
  latest = latest_delays(links, periods, joined)
  List.filled_by(periods.size, stage => min(joined[stage], latest[stage]))
}

// Every stage runs as soon as its inputs allow, or at its start if it has none.
pub fn earliest_delays(links: [Link], periods: [Period], starts: [Tick]) -> List<Tick>
    fails Refusal {
  require is_in_order(links), starts.size == periods.size
  claim if succeeds {
    result.size == periods.size and every link in links { waits_long_enough(link, periods, result) }
  }

  var delays = copy starts
  for link in links { delays[link.reader] = -last_tick }
  put_off(links, periods, delays)
}

// Puts off each stage that would run before its inputs allow.
fn put_off(links: [Link], periods: [Period], take delays: List<Tick>) -> List<Tick> fails Refusal {
  require is_in_order(links), delays.size == periods.size
  claim if succeeds {
    result.size == periods.size and every link in links { waits_long_enough(link, periods, result) }
  }

  for at, link in links {
    invariant every done in links[..at] { waits_long_enough(done, periods, delays) }

    ready = as_tick(delays[link.producer] + wait_for_window(link, periods))
    delays[link.reader] = max(delays[link.reader], ready)
  }

  delays
}

// Every stage runs as late as it can without holding up the stages that nothing reads.
fn latest_delays(links: [Link], periods: [Period], earliest: [Tick]) -> List<Tick> fails Refusal {
  require is_in_order(links), earliest.size == periods.size
  claim if succeeds {
    result.size == periods.size and every link in links { waits_long_enough(link, periods, result) }
  }

  var delays = copy earliest
  for link in links { delays[link.producer] = last_tick }
  for at, link in reverse links {
    invariant every done in links[at..] { waits_long_enough(done, periods, delays) }

    deadline = as_tick(delays[link.reader] - wait_for_window(link, periods))
    delays[link.producer] = min(delays[link.producer], deadline)
  }

  delays
}

// Gives each stage a ring that reaches back to the oldest row that any of its readers looks at.
fn with_rings(links: [Link], periods: [Period], delays: [Tick]) -> Timetable fails Refusal {
  proved require delays.size == periods.size
  proved require every link in links {
    waits_long_enough(link, periods, delays)
      and periods[link.reader].is_multiple(periods[link.producer], link.window.step)
  }

  claim if succeeds {
    result.links == links and result.timings.size == periods.size
  }

  var timings = List.filled_by(periods.size, stage => {
    Timing { period: periods[stage], delay: delays[stage], ring_rows: 0 }
  })

  for link in links {
    needed = rows_needed(timings[link.producer], timings[link.reader], link.window, 0)
    timings[link.producer].ring_rows = max(timings[link.producer].ring_rows, needed)
  }

  Timetable { links, timings }
}

// How tall the producer's ring has to be, if the reader may take its turn up to `ticks` late.
fn rows_needed(producer: Timing, reader: Timing, window: Window, ticks: Int) -> Int fails Refusal {
  claim if succeeds {
    result == rows_behind(producer, reader, window, ticks) + window.above + 1
  }

  period = producer.period
  until = (reader.delay - producer.delay + ticks + 1).checked_mul(period.rows) else fail :too_large
  behind = until.checked_sub(i128(window.down) * period.ticks + 1) else fail :too_large
  countable(behind / period.ticks + window.above + 1)
}

pub fn countable(number: i128) -> Int fails Refusal { Int.of(number) else fail :too_large }
