// Takes a schedule's turns a few ticks at a time, so that the filters have a stretch of work that
// doesn't involve the caller. A batch's sources go first, then its filters, and then its outputs.

part proofs/batch

import ./graph { Node, Operation, Side, is_graph }
import ./pace { Ticks }
import ./schedule { Schedule }
import ./timetable { Timing }
import ./wiring { has_heights, is_timed }

pub data Turn { stage: Size, y: Size }

pub type Role = read | filter | write

pub fn role_of(operation: Operation) -> Role {
  match operation {
    :source => :read
    :output(_) => :write
    else => :filter
  }
}

pub type Batch {
  // What each of the schedule's stages is.
  pub readonly nodes: List<Node>,
  pub readonly schedule: Schedule,
  ticks: Ticks,
  pub readonly reads: Queue,
  pub readonly filters: Queue,
  pub readonly writes: Queue,
}
  claim is_graph(@nodes) and is_timed(@nodes, @schedule.timetable.timings, @ticks)
  claim has_heights(@nodes, @schedule.timetable.timings, @schedule.heights())

  // No row is read early, or overwritten while it's needed, if the queues are taken in this order.
  claim can_take(@reads.waiting(), :read, @nodes, @schedule)
  claim can_take(@filters.waiting(), :filter, @nodes, @schedule)
  claim can_take(@writes.waiting(), :write, @nodes, @schedule)

  claim @reads.turns.size
    == most_turns(:read, @nodes, @schedule.timetable.timings, @schedule.heights(), @ticks)
  claim @filters.turns.size
    == most_turns(:filter, @nodes, @schedule.timetable.timings, @schedule.heights(), @ticks)
  claim @writes.turns.size
    == most_turns(:write, @nodes, @schedule.timetable.timings, @schedule.heights(), @ticks)

// Each turn is for its stage's next row, and finds its window in each input's ring. That supposes
// that every other queue's turns have been taken, and a stage only reads from earlier queues.
pub spec fn can_take(turns: [Turn], role: Role, nodes: [Node], schedule: Schedule) -> Bool {
  nodes.size == schedule.stages.size and every at, turn in turns {
    turn.stage < nodes.size
      and role_of(nodes[turn.stage].operation) == role
      and is_next(turn, turns[at..], nodes[turn.stage].operation, schedule)
  }
}

pub spec fn is_next(turn: Turn, left: [Turn], operation: Operation, schedule: Schedule) -> Bool {
  stages = schedule.stages
  turn.stage < stages.size
    and turn.y == stages[turn.stage].made - turns_of(left, turn.stage)
    and finds_window(turn, left, operation, :first, schedule)
    and finds_window(turn, left, operation, :last, schedule)
}

pub spec fn finds_window(
  turn: Turn,
  left: [Turn],
  operation: Operation,
  side: Side,
  schedule: Schedule,
) -> Bool {
  if operation is :source { return true }
  input = operation.input(side).number
  input < schedule.stages.size
    and operation.window(side).is_in_ring(
      turn.y,
      schedule.timetable.timings[input].ring_rows,
      schedule.stages[input].made - turns_of(left, input),
      schedule.stages[input].height,
    )
}

pub spec fn turns_of(turns: [Turn], number: Int) -> Int {
  turns.count(turn => turn.stage == number)
}

// How many of a stage's turns have been taken. The schedule also counts those that are waiting.
pub spec fn Batch.taken(self, number: Int) -> Int {
  require 0 <= number < @schedule.stages.size
  claim result
    == @schedule.stages[number].made - turns_of(@waiting(role_of(@nodes[number].operation)), number)

  @schedule.stages[number].made
    - turns_of(@reads.waiting(), number)
    - turns_of(@filters.waiting(), number)
    - turns_of(@writes.waiting(), number)
}

pub spec fn Batch.waiting(self, role: Role) -> [Turn] {
  match role {
    :read => @reads.waiting()
    :filter => @filters.waiting()
    :write => @writes.waiting()
  }
}

// The first turn of a queue is for the row after those that have been taken.
pub proof fn first_is_next(batch: Batch) {
  claim if batch.reads.waiting().first() is some(turn) {
    turn.stage < batch.nodes.size
      and turn.y == batch.taken(turn.stage)
      and turn.y < batch.schedule.stages[turn.stage].made
  }

  claim if batch.writes.waiting().first() is some(turn) {
    turn.stage < batch.nodes.size
      and turn.y == batch.taken(turn.stage)
      and turn.y < batch.schedule.stages[turn.stage].made
  }
}

// Starts with no turns.
internal fn Batch.new(take nodes: List<Node>, take schedule: Schedule, ticks: Ticks) -> Batch {
  proved require is_graph(nodes), is_timed(nodes, schedule.timetable.timings, ticks)
  proved require has_heights(nodes, schedule.timetable.timings, schedule.heights())
  claim result.nodes == nodes and result.schedule == schedule and result.is_empty()

  reads = Queue.new(count_turns(:read, nodes, schedule, ticks))
  filters = Queue.new(count_turns(:filter, nodes, schedule, ticks))
  writes = Queue.new(count_turns(:write, nodes, schedule, ticks))
  Batch { nodes, schedule, ticks, reads, filters, writes }
}

fn count_turns(role: Role, nodes: [Node], schedule: Schedule, ticks: Ticks) -> Size {
  proved require nodes.size == schedule.stages.size
  spec timings = schedule.timetable.timings
  spec heights = schedule.heights()
  claim result == most_turns(role, nodes, timings, heights, ticks)

  var total: Size = 0
  for number, node in nodes {
    invariant total == range_list(0, number)
      .sum(each => most_rows(role, nodes[each], timings[each], heights[each], ticks))

    if role_of(node.operation) == role and schedule.stages[number].height > 0 {
      timing = schedule.timetable.timings[number]
      total += timing.share_of(ticks).ceil_div(timing.period.rounded_down())
    }
  }

  total
}

pub spec fn Batch.is_empty(self) -> Bool {
  @reads.waiting().is_empty() and @filters.waiting().is_empty() and @writes.waiting().is_empty()
}

// Queues the turns of the next ticks. No turn is dropped or repeated, and no queue overflows.
internal fn Batch.refill(edit self) {
  proved require @is_empty()
  claim never panics
  claim @schedule.timetable == old @schedule.timetable
    and @schedule.heights() == (old @schedule).heights()
  claim every number in 0..@nodes.size { @taken(number) == (old self).taken(number) }
  claim if old @schedule.turn is not none {
    0 <= @schedule.rows_left() < (old @schedule).rows_left()
  }

  claim @turns_left() == (old self).turns_left()

  @reads.clear()
  @filters.clear()
  @writes.clear()
  first = @schedule.turn else return
  start = @schedule.stages[first].due
  spec at_start = @schedule
  while @schedule.turn is some(stage)
      and @schedule.stages[stage].due
        < start + @schedule.timetable.timings[stage].share_of(@ticks) {
    invariant @schedule == at_start or 0 <= @schedule.rows_left() < at_start.rows_left()
    decreases @schedule.rows_left()

    turn = Turn { stage, y: @schedule.stages[stage].made }
    spec before = @schedule
    @schedule.advance()
    proof {
      stays_within(at_start, before, @schedule, start, @ticks)
      queues_turn(@reads.waiting(), :read, @nodes, at_start, before, @schedule, turn, start, @ticks)
      queues_turn(
        @filters.waiting(),
        :filter,
        @nodes,
        at_start,
        before,
        @schedule,
        turn,
        start,
        @ticks,
      )
      queues_turn(
        @writes.waiting(),
        :write,
        @nodes,
        at_start,
        before,
        @schedule,
        turn,
        start,
        @ticks,
      )
    }

    match role_of(@nodes[stage].operation) {
      :read => @reads.push(turn)
      :filter => @filters.push(turn)
      :write => @writes.push(turn)
    }
  }
}

pub spec fn Batch.turns_left(self) -> Int {
  claim result >= 0

  @schedule.rows_left() + @reads.waiting().size + @filters.waiting().size + @writes.waiting().size
}

internal fn Batch.end_read(edit self) {
  proved require not @reads.waiting().is_empty()
  claim never panics
  claim @reads.waiting() == (old @reads).waiting()[1..]
  claim every number in 0..@nodes.size {
    @taken(number) == (old self).taken(number) + Int(number == (old @reads).waiting()[0].stage)
  }

  @reads.taken += 1
}

pub fn Batch.end_filters(edit self) {
  claim @filters.waiting().is_empty()

  @filters.clear()
}

internal fn Batch.end_write(edit self) {
  proved require not @writes.waiting().is_empty()
  claim never panics
  claim @writes.waiting() == (old @writes).waiting()[1..]
  claim every number in 0..@nodes.size {
    @taken(number) == (old self).taken(number) + Int(number == (old @writes).waiting()[0].stage)
  }

  @writes.taken += 1
}

// Turns in the order that they're due, in a buffer that never grows.
pub type Queue { turns: List<Turn>, count: Size, taken: Size } where taken <= count <= turns.size

fn Queue.new(capacity: Size) -> Queue {
  Queue { turns: List.filled(capacity, Turn { stage: 0, y: 0 }), count: 0, taken: 0 }
}

pub fn Queue.waiting(self) -> [Turn] { @turns[@taken..@count] }

fn Queue.clear(edit self) { (@taken, @count) = (0, 0) }

fn Queue.push(edit self, turn: Turn) {
  proved require @count < @turns.size
  claim @waiting() == (old self).waiting() + [turn]
  claim @turns.size == old @turns.size

  @turns[@count] = turn
  @count += 1
}
