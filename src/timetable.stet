// When each stage makes each row, and so how many rows it has to remember. The periods come
// from pace.stet, and the delays from delays.stet.
//
// Nothing here knows how tall a picture is, which is why the rings can't depend on that.

part proofs/timetable

import ./link { Link, Window }
import ./pace { Period, Tick, Ticks }
import ./refusal { Refusal }

pub data Timing { period: Period, delay: Tick, ring_rows: Int }

// The tick at which the stage makes row y. Within a tick, stages go in order.
pub spec fn Timing.due(self, y: Int) -> Int {
  opaque

  @delay + (y * @period.ticks).floor_div(@period.rows)
}

pub inline fn Timing.tick_of(self, y: Size) -> i128 {
  claim never panics
  claim result == @due(y)

  // On a narrow picture, dividing for each row would show.
  ticks = i128(y) * @period.ticks
  @delay + if @period.rows == 1 { ticks } else { ticks / @period.rows }
}

pub type Timetable { pub readonly links: List<Link>, pub readonly timings: List<Timing> }
  claim every link in @links {
    link.reader < @timings.size
      and serves(@timings[link.producer], @timings[link.reader], link.window)
  }

// A batch has a turn for each of its rows, which a plan's bytes don't count. This many keep those
// within a stage's 1 KB of bookkeeping.
const most_batch_turns = 8

// How many of a batch's ticks this stage may take part in. The batch ends at its next turn.
pub inline fn Timing.share_of(self, ticks: Ticks) -> Ticks {
  claim never panics
  claim result <= ticks

  // This is asked on every turn, and on a narrow picture, dividing would show.
  if ticks <= most_batch_turns { return ticks }
  period = @period.rounded_down()
  if period <= ticks / most_batch_turns { most_batch_turns * period } else { ticks }
}

// The time from an input's row to the reader's row whose window starts there. It's counted in parts
// of a tick, of which each of the input's rows takes `period.ticks`.
pub spec fn lag(producer: Timing, reader: Timing, window: Window) -> Int {
  (reader.delay - producer.delay) * producer.period.rows - window.down * producer.period.ticks
}

// The reader keeps pace, waits for the bottom of its window, and still finds the top in the ring.
pub spec fn serves(producer: Timing, reader: Timing, window: Window) -> Bool {
  reader.period.is_multiple(producer.period, window.step)
    and lag(producer, reader, window) >= window.below * producer.period.ticks
    and producer.ring_rows > 0
    and has_slack(producer, reader, window, 0)
}

// The top of the window is still in the ring if the reader takes its turn up to `ticks` late.
pub spec fn has_slack(producer: Timing, reader: Timing, window: Window, ticks: Int) -> Bool {
  producer.ring_rows >= rows_behind(producer, reader, window, ticks) + window.above + 1
}

// It's still there when the producer has made all of its rows of a batch.
pub spec fn fits_batch(producer: Timing, reader: Timing, window: Window, ticks: Ticks) -> Bool {
  has_slack(producer, reader, window, producer.share_of(ticks) - 1)
}

// How many more rows the input has made by the end of that tick.
pub spec fn rows_behind(producer: Timing, reader: Timing, window: Window, ticks: Int) -> Int {
  (lag(producer, reader, window) + (ticks + 1) * producer.period.rows - 1) / producer.period.ticks
}

// The reader doesn't start until the last row of its first window has been made.
pub spec fn waits_long_enough(link: Link, periods: [Period], delays: [Tick]) -> Bool {
  link.reader < min(periods.size, delays.size)
    and (delays[link.reader] - delays[link.producer]) * periods[link.producer].rows
      >= (link.window.down + link.window.below) * periods[link.producer].ticks
}

// Gives each stage a ring that reaches back to the oldest row that any of its readers looks at.
internal fn Timetable.new(links: [Link], periods: [Period], delays: [Tick]) -> Timetable
    fails Refusal {
  proved require delays.size == periods.size
  proved require every link in links {
    waits_long_enough(link, periods, delays)
      and periods[link.reader].is_multiple(periods[link.producer], link.window.step)
  }

  claim if succeeds {
    result.links == links and result.timings.size == periods.size
  }

  var timings = List.filled_by(periods.size, stage => {
    Timing { period: periods[stage], delay: delays[stage], ring_rows: 0 }
  })

  for link in links {
    needed = rows_needed(timings[link.producer], timings[link.reader], link.window, 0)
    timings[link.producer].ring_rows = max(timings[link.producer].ring_rows, needed)
  }

  Timetable { links, timings }
}

pub fn Timetable.periods(self) -> List<Period> { @timings.map(timing => timing.period) }

// Makes the rings tall enough for a reader to take its turn at the end of a batch of `ticks`,
// unless both it and its producer keep the timetable's order.
pub fn Timetable.with_slack(self, ticks: Ticks, keeps_order: [Bool]) -> Timetable fails Refusal {
  require keeps_order.size == @timings.size
  claim if succeeds {
    result.links == @links and only_grew(result.timings, @timings) and every link in @links {
      if not (keeps_order[link.producer] and keeps_order[link.reader]) {
        fits_batch(result.timings[link.producer], result.timings[link.reader], link.window, ticks)
      }
    }
  }

  var timings = copy @timings
  for link in @links {
    if keeps_order[link.producer] and keeps_order[link.reader] { continue }
    producer = @timings[link.producer]
    needed = rows_needed(producer, @timings[link.reader], link.window, producer.share_of(ticks) - 1)
    timings[link.producer].ring_rows = max(timings[link.producer].ring_rows, needed)
  }

  Timetable { links: @links, timings }
}

// The rings that are in use may be taller, and nothing else has changed.
pub spec fn only_grew(timings: [Timing], before: [Timing]) -> Bool {
  timings.size == before.size and every stage in 0..timings.size {
    timings[stage].period == before[stage].period
      and timings[stage].delay == before[stage].delay
      and timings[stage].ring_rows >= before[stage].ring_rows
      and (timings[stage].ring_rows > 0) == (before[stage].ring_rows > 0)
  }
}

pub fn Timetable.ring_bytes(self, row_bytes: [Size]) -> Int fails Refusal {
  require row_bytes.size == @timings.size

  var total = 0
  for stage, timing in @timings {
    total = countable(i128(total) + i128(timing.ring_rows) * row_bytes[stage])
  }

  total
}

// How tall the producer's ring has to be, if the reader may take its turn up to `ticks` late.
fn rows_needed(producer: Timing, reader: Timing, window: Window, ticks: Int) -> Int fails Refusal {
  claim if succeeds {
    result == rows_behind(producer, reader, window, ticks) + window.above + 1
  }

  period = producer.period
  until = (reader.delay - producer.delay + ticks + 1).checked_mul(period.rows) else fail :too_large
  behind = until.checked_sub(i128(window.down) * period.ticks + 1) else fail :too_large
  countable(behind / period.ticks + window.above + 1)
}

pub fn countable(number: i128) -> Int fails Refusal { Int.of(number) else fail :too_large }
