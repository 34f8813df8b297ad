// Why rounding each row's time down to a tick keeps the rows in order.

part of timetable

// The whole ticks in `parts`, of which a tick has `size`.
spec fn is_floor(ticks: Int, parts: Int, size: Int) -> Bool {
  ticks * size <= parts < (ticks + 1) * size
}

proof fn due_is_floor(timing: Timing, y: Int) {
  claim is_floor(timing.due(y) - timing.delay, y * timing.period.ticks, timing.period.rows)
}

// A reader's row is rounded just as its input's row `y * step` is.
proof fn rounds_alike(producer: Timing, reader: Timing, step: Int, y: Int) {
  require reader.period.is_multiple(producer.period, step)
  claim is_floor(
    reader.due(y) - reader.delay,
    y * step * producer.period.ticks,
    producer.period.rows,
  )

  due_is_floor(reader, y)
}

// An input row is due by the reader's row y if it's in that row's window or above it.
pub proof fn window_comes_first(
  producer: Timing,
  reader: Timing,
  window: Window,
  y: Int,
  input_y: Int,
) {
  require serves(producer, reader, window), input_y < window.bottom(y)
  claim producer.due(input_y) <= reader.due(y)

  due_is_floor(producer, input_y)
}

// An input row that would push part of row y's window out of the ring is due after the slack.
pub proof fn overwrite_comes_later(
  producer: Timing,
  reader: Timing,
  window: Window,
  slack: Int,
  y: Int,
  input_y: Int,
) {
  require serves(producer, reader, window), has_slack(producer, reader, window, slack), slack >= 0
  require input_y - producer.ring_rows >= window.top(y)
  claim producer.due(input_y) > reader.due(y) + slack

  due_is_floor(producer, input_y)
  rounds_alike(producer, reader, window.step, y)
}

pub proof fn rows_take_time(timing: Timing, first: Int, last: Int) {
  require first <= last
  claim timing.due(first) + (last - first) * timing.period.rounded_down() <= timing.due(last)
}
