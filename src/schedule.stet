// Goes through a timetable for pictures of known heights, one row of one stage at a time.

import ./link { Link, Window }
import ./timetable { Timetable, Timing, has_slack, serves }

// One stage's way down its picture. Its next row is due at tick `due`.
pub data Progress { height: Size, made: Size, due: i128 } where made <= height

fn Progress.is_finished(self) -> Bool { @made == @height }

pub type Schedule {
  pub readonly timetable: Timetable,
  pub readonly stages: List<Progress>,
  // The stage that makes a row next, or none once all have finished.
  pub readonly turn: Size?,
}
  claim @stages.size == @timetable.timings.size
  claim every number, stage in @stages { stage.due == @timetable.timings[number].due(stage.made) }

  claim if @turn is some(current) {
    is_first_due(@stages, current) and follows_all_made(@stages, @timetable.timings, current)
  } else {
    every stage in @stages { stage.is_finished() }
  }

pub fn Schedule.new(take timetable: Timetable, heights: [Size]) -> Schedule {
  require heights.size == timetable.timings.size
  claim result.timetable == old timetable and result.heights() == heights
  claim every number, stage in result.stages { stage.height == heights[number] and stage.made == 0 }

  stages = List.filled_by(heights.size, number => {
    Progress { height: heights[number], made: 0, due: timetable.timings[number].tick_of(0) }
  })

  turn = first_due(stages)
  Schedule { timetable, stages, turn }
}

pub spec fn Schedule.heights(self) -> [Size] { @stages.map(stage => stage.height) }

pub spec fn Schedule.rows_left(self) -> Int { @stages.sum(stage => stage.height - stage.made) }

// Counts the current stage's row as made, and passes the turn on.
pub fn Schedule.advance(edit self) {
  require @turn is not none
  claim never panics
  claim @timetable == old @timetable and @heights() == (old self).heights()
  claim 0 <= @rows_left() and @rows_left() == (old self).rows_left() - 1
  claim every number, stage in @stages {
    before = (old @stages)[number]
    stage.height == before.height and stage.made == before.made + Int(old @turn == number)
  }

  current = @turn else panic("the require rules this out")
  now = @stages[current].due
  @stages[current].made += 1
  @stages[current].due = @timetable.timings[current].tick_of(@stages[current].made)

  // Most turns pass to a stage soon after this one in the same tick, which saves a full search.
  for number in current + 1..@stages.size {
    if @stages[number].due == now and not @stages[number].is_finished() {
      @turn = number
      return
    }
  }

  @turn = first_due(@stages)
}

fn first_due(stages: [Progress]) -> Size? {
  claim if result is some(first) {
    is_first_due(stages, first)
  } else {
    every stage in stages { stage.is_finished() }
  }

  var first: Size? = none
  for number, stage in stages {
    if stage.is_finished() { continue }
    if first is some(best) and stages[best].due <= stage.due { continue }
    first = number
  }

  first
}

// Rows are made in order of their ticks, and within a tick, in order of their stages.
spec fn is_before(tick: Int, stage: Int, other_tick: Int, other_stage: Int) -> Bool {
  tick < other_tick or (tick == other_tick and stage < other_stage)
}

spec fn is_first_due(stages: [Progress], first: Int) -> Bool {
  0 <= first < stages.size and not stages[first].is_finished() and every number, stage in stages {
    stage.is_finished() or not is_before(stage.due, number, stages[first].due, first)
  }
}

spec fn follows_all_made(stages: [Progress], timings: [Timing], current: Int) -> Bool {
  0 <= current < stages.size and timings.size == stages.size and every number, stage in stages {
    stage.made == 0
      or is_before(timings[number].due(stage.made - 1), number, stages[current].due, current)
  }
}

// On its turn, a stage finds its window in the ring. Turns are really taken in batches, so this is
// only a step toward Batch's claims, which are the rings' guarantee.
pub proof fn turn_finds_window(schedule: Schedule, producer: Int, reader: Int, window: Window) {
  spec stages = schedule.stages
  spec timings = schedule.timetable.timings

  require schedule.turn == reader, 0 <= producer < reader
  require serves(timings[producer], timings[reader], window)

  claim window.is_in_ring(
    stages[reader].made,
    timings[producer].ring_rows,
    stages[producer].made,
    stages[producer].height,
  )

  // The next input row isn't due yet, so it's below the window. The last one left its top alone.
  order_of_rows(
    timings[producer],
    timings[reader],
    window,
    stages[reader].made,
    stages[producer].made,
  )
  order_of_rows(
    timings[producer],
    timings[reader],
    window,
    stages[reader].made,
    stages[producer].made - 1,
  )
}

// An input row that's due within the slack of the reader's row y leaves its window in the ring.
pub proof fn slack_keeps_window(
  producer: Timing,
  reader: Timing,
  window: Window,
  slack: Int,
  y: Int,
  input_y: Int,
) {
  require serves(producer, reader, window), has_slack(producer, reader, window, slack), slack >= 0
  require producer.due(input_y) <= reader.due(y) + slack
  claim input_y - producer.ring_rows < window.top(y)

  if input_y - producer.ring_rows >= window.top(y) {
    timetable.overwrite_comes_later(producer, reader, window, slack, y, input_y)
  }
}

// An input row is due by the reader's row y if it's in that row's window or above it, and after it
// if it would push part of the window out of the ring.
proof fn order_of_rows(producer: Timing, reader: Timing, window: Window, y: Int, input_y: Int) {
  require serves(producer, reader, window)

  spec input_due = producer.due(input_y)
  spec due = reader.due(y)
  claim if input_y < window.bottom(y) { input_due <= due }
  claim if input_y - producer.ring_rows >= window.top(y) { input_due > due }

  if input_y < window.bottom(y) {
    timetable.window_comes_first(producer, reader, window, y, input_y)
  }

  // In the timetable's own order, a reader is never late, so it needs no slack.
  if input_y - producer.ring_rows >= window.top(y) {
    timetable.overwrite_comes_later(producer, reader, window, 0, y, input_y)
  }
}
