// Takes a schedule's turns a few ticks at a time, so that the filters have a stretch of work that
// doesn't involve the caller. A batch's sources go first, then its filters, and then its outputs.

import ./graph { Node }
import ./pace { Period }
import ./schedule { Schedule }

pub data Turn { stage: Size, y: Size }

pub type Batch {
  pub readonly schedule: Schedule,
  ticks: Period,
  pub reads: Queue,
  pub filters: Queue,
  pub writes: Queue,
}

// Starts with no turns. `nodes` says what each of the schedule's stages is.
pub fn Batch.new(take schedule: Schedule, ticks: Period, nodes: [Node]) -> Batch {
  var reads = 0, filters = 0, writes = 0
  for number, node in nodes {
    rows = if schedule.stages[number].height == 0 {
      0
    } else {
      ticks.ceil_div(schedule.timetable.timings[number].period)
    }

    match node.operation {
      :source => reads += rows
      :output(_) => writes += rows
      else => filters += rows
    }
  }

  Batch {
    schedule,
    ticks,
    reads: Queue.new(reads),
    filters: Queue.new(filters),
    writes: Queue.new(writes),
  }
}

pub spec fn Batch.is_empty(self) -> Bool {
  @reads.waiting().is_empty() and @filters.waiting().is_empty() and @writes.waiting().is_empty()
}

// Replaces the turns with those of the next ticks.
pub fn Batch.refill(edit self, nodes: [Node]) {
  claim if old @schedule.turn is not none {
    0 <= @schedule.rows_left() < (old @schedule).rows_left()
  }

  @reads.clear()
  @filters.clear()
  @writes.clear()
  first = @schedule.turn else return
  end = @schedule.stages[first].due + @ticks
  while @schedule.turn is some(stage) and @schedule.stages[stage].due < end {
    invariant @schedule == old @schedule or 0 <= @schedule.rows_left() < (old @schedule).rows_left()
    decreases @schedule.rows_left()

    turn = Turn { stage, y: @schedule.stages[stage].made }
    match nodes[stage].operation {
      :source => @reads.push(turn)
      :output(_) => @writes.push(turn)
      else => @filters.push(turn)
    }

    @schedule.advance()
  }
}

// Turns in the order that they're due, in a buffer that never grows.
pub type Queue { turns: List<Turn>, count: Size, taken: Size } where taken <= count <= turns.size

fn Queue.new(capacity: Size) -> Queue {
  Queue { turns: List.filled(capacity, Turn { stage: 0, y: 0 }), count: 0, taken: 0 }
}

pub fn Queue.waiting(self) -> [Turn] { @turns[@taken..@count] }

pub fn Queue.drop_first(edit self) { @taken += 1 }

pub fn Queue.clear(edit self) { (@taken, @count) = (0, 0) }

fn Queue.push(edit self, turn: Turn) {
  @turns[@count] = turn
  @count += 1
}
