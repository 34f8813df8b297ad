// Why rounding each row's time down to a tick keeps the rows in order.

part of timetable

// The whole ticks in `parts`, of which a tick has `size`.
spec fn is_floor(ticks: Int, parts: Int, size: Int) -> Bool {
  ticks * size <= parts < (ticks + 1) * size
}

proof fn due_is_floor(timing: Timing, y: Int) {
  claim is_floor(timing.due(y) - timing.delay, y * timing.period.ticks, timing.period.rows)

  unfold timing.due(y)
}

proof fn cancel(less: Int, more: Int, factor: Int) {
  require factor > 0, less * factor < more * factor
  claim less < more
}

proof fn floors_agree(ticks: Int, parts: Int, size: Int, other_parts: Int, other_size: Int) {
  require size > 0, other_size > 0, parts * other_size == other_parts * size
  require is_floor(ticks, parts, size)
  claim is_floor(ticks, other_parts, other_size)

  mul_monotonic(ticks * size, parts, other_size)
  mul_monotonic(parts + 1, (ticks + 1) * size, other_size)
  cancel(other_parts, (ticks + 1) * other_size, size)
  if other_parts < ticks * other_size { mul_monotonic(other_parts + 1, ticks * other_size, size) }
}

// A reader's row is rounded just as its input's row `y * step` is.
proof fn rounds_alike(producer: Timing, reader: Timing, step: Int, y: Int) {
  require reader.period.is_multiple(producer.period, step)
  claim is_floor(
    reader.due(y) - reader.delay,
    y * step * producer.period.ticks,
    producer.period.rows,
  )

  due_is_floor(reader, y)
  floors_agree(
    reader.due(y) - reader.delay,
    y * reader.period.ticks,
    reader.period.rows,
    y * step * producer.period.ticks,
    producer.period.rows,
  )
}

// Parts that are at least `gap` ticks apart are rounded to ticks that are.
proof fn floors_keep_gap(
  first: Int,
  first_parts: Int,
  last: Int,
  last_parts: Int,
  size: Int,
  gap: Int,
) {
  require size > 0, is_floor(first, first_parts, size), is_floor(last, last_parts, size)
  require first_parts + gap * size <= last_parts
  claim first + gap <= last

  cancel(first + gap, last + 1, size)
}

// An input row is due by the reader's row y if it's in that row's window or above it.
pub proof fn window_comes_first(
  producer: Timing,
  reader: Timing,
  window: Window,
  y: Int,
  input_y: Int,
) {
  require serves(producer, reader, window), input_y < window.bottom(y)
  claim producer.due(input_y) <= reader.due(y)

  period = producer.period
  due_is_floor(producer, input_y)
  rounds_alike(producer, reader, window.step, y)
  mul_monotonic(input_y, window.bottom(y) - 1, period.ticks)
  floors_keep_gap(
    producer.due(input_y) - producer.delay,
    input_y * period.ticks,
    reader.due(y) - reader.delay,
    y * window.step * period.ticks,
    period.rows,
    producer.delay - reader.delay,
  )
}

// An input row that would push part of row y's window out of the ring is due after the slack.
pub proof fn overwrite_comes_later(
  producer: Timing,
  reader: Timing,
  window: Window,
  slack: Int,
  y: Int,
  input_y: Int,
) {
  require serves(producer, reader, window), has_slack(producer, reader, window, slack), slack >= 0
  require input_y - producer.ring_rows >= window.top(y)
  claim producer.due(input_y) > reader.due(y) + slack

  period = producer.period
  ahead = rows_behind(producer, reader, window, slack) + 1
  prove lag(producer, reader, window) + (slack + 1) * period.rows <= ahead * period.ticks
  due_is_floor(producer, input_y)
  rounds_alike(producer, reader, window.step, y)
  mul_monotonic(y * window.step + window.down + ahead, input_y, period.ticks)
  floors_keep_gap(
    reader.due(y) - reader.delay,
    y * window.step * period.ticks,
    producer.due(input_y) - producer.delay,
    input_y * period.ticks,
    period.rows,
    reader.delay - producer.delay + slack + 1,
  )
}

pub proof fn rows_take_time(timing: Timing, first: Int, last: Int) {
  require first <= last
  claim timing.due(first) + (last - first) * timing.period.rounded_down() <= timing.due(last)

  period = timing.period
  due_is_floor(timing, first)
  due_is_floor(timing, last)
  mul_monotonic(period.rounded_down() * period.rows, period.ticks, last - first)
  floors_keep_gap(
    timing.due(first) - timing.delay,
    first * period.ticks,
    timing.due(last) - timing.delay,
    last * period.ticks,
    period.rows,
    (last - first) * period.rounded_down(),
  )
}
