// Why a batch's queues can be taken one after another, and why they're long enough.

part of batch

spec fn most_turns(
  role: Role,
  nodes: [Node],
  timings: [Timing],
  heights: [Size],
  ticks: Ticks,
) -> Int {
  range_list(0, min(nodes.size, min(timings.size, heights.size)))
    .sum(each => most_rows(role, nodes[each], timings[each], heights[each], ticks))
}

spec fn most_rows(role: Role, node: Node, timing: Timing, height: Int, ticks: Ticks) -> Int {
  if role_of(node.operation) == role and height > 0 {
    (timing.share_of(ticks) + timing.period.rounded_down() - 1) / timing.period.rounded_down()
  } else {
    0
  }
}

// The rows that `now` has made since `first` were all due in their stages' shares of the ticks from
// `start` on.
spec fn is_within(first: Schedule, now: Schedule, start: Int, ticks: Ticks) -> Bool {
  now.timetable == first.timetable
    and now.heights() == first.heights()
    and every number in 0..now.stages.size {
      (was, stage) = (first.stages[number], now.stages[number])
      timing = now.timetable.timings[number]
      was.made <= stage.made
        and (was.made == was.height or start <= was.due)
        and (stage.made == was.made or timing.due(stage.made - 1) < start + timing.share_of(ticks))
    }
}

// The queue has just the turns of its role that `now` has handed out since `first`.
spec fn is_queued(
  turns: [Turn],
  role: Role,
  nodes: [Node],
  first: Schedule,
  now: Schedule,
) -> Bool {
  can_take(turns, role, nodes, now)
    and first.stages.size == nodes.size
    and every number in 0..nodes.size {
      turns_of(turns, number)
        == if role_of(nodes[number].operation) == role {
          now.stages[number].made - first.stages[number].made
        } else {
          0
        }
    }
}

spec fn is_advanced(before: Schedule, after: Schedule) -> Bool {
  after.timetable == before.timetable
    and after.heights() == before.heights()
    and before.turn is some(stage)
    and every number in 0..after.stages.size {
      after.stages[number].made == before.stages[number].made + Int(number == stage)
    }
}

proof fn stays_within(
  first: Schedule,
  before: Schedule,
  after: Schedule,
  start: Int,
  ticks: Ticks,
) {
  require is_within(first, before, start, ticks), is_advanced(before, after)
  require before.turn is some(stage)
    and before.stages[stage].due < start + before.timetable.timings[stage].share_of(ticks)
  claim is_within(first, after, start, ticks)
}

proof fn queues_turn(
  turns: [Turn],
  role: Role,
  nodes: [Node],
  first: Schedule,
  before: Schedule,
  after: Schedule,
  turn: Turn,
  start: Int,
  ticks: Ticks,
) {
  spec timings = before.timetable.timings

  require is_timed(nodes, timings, ticks), is_queued(turns, role, nodes, first, before)
  require is_within(first, before, start, ticks),
    is_within(first, after, start, ticks),
    is_advanced(before, after)
  require before.turn == turn.stage, turn.y == before.stages[turn.stage].made

  claim if role_of(nodes[turn.stage].operation) == role {
    is_queued(turns + [turn], role, nodes, first, after)
      and turns.size < most_turns(role, nodes, timings, after.heights(), ticks)
  } else {
    is_queued(turns, role, nodes, first, after)
  }

  if role_of(nodes[turn.stage].operation) == role {
    joins_own_queue(turns, role, nodes, before, after, turn, ticks)
    queue_is_long_enough(turns + [turn], role, nodes, first, after, start, ticks)
  } else {
    prove every at, other in turns {
      is_next(other, turns[at..], nodes[other.stage].operation, after)
    } by {
      passes_other_queue(other, turns[at..], nodes, first, before, after, turn, start, ticks)
    }
  }
}

// Turns of one role keep the timetable's order.
proof fn joins_own_queue(
  turns: [Turn],
  role: Role,
  nodes: [Node],
  before: Schedule,
  after: Schedule,
  turn: Turn,
  ticks: Ticks,
) {
  require is_timed(nodes, before.timetable.timings, ticks),
    can_take(turns, role, nodes, before),
    is_advanced(before, after)
  require before.turn == turn.stage,
    turn.y == before.stages[turn.stage].made,
    role_of(nodes[turn.stage].operation) == role
  claim can_take(turns + [turn], role, nodes, after)

  (longer, operation) = (turns + [turn], nodes[turn.stage].operation)
  prove every side: Side { finds_window(turn, [], operation, side, before) } by {
    if operation is not :source {
      schedule.turn_finds_window(
        before,
        operation.input(side).number,
        turn.stage,
        operation.window(side),
      )
    }
  }

  prove every at, other in turns {
    is_next(other, longer[at..], nodes[other.stage].operation, after)
  } by {
    prove longer[at..] == turns[at..] + [turn]
  }
}

// A turn that's due later in the batch may be taken first, and its ring has the slack for that.
proof fn passes_other_queue(
  waiting: Turn,
  left: [Turn],
  nodes: [Node],
  first: Schedule,
  before: Schedule,
  after: Schedule,
  turn: Turn,
  start: Int,
  ticks: Ticks,
) {
  spec timings = before.timetable.timings

  require is_timed(nodes, timings, ticks),
    waiting.stage < nodes.size,
    is_next(waiting, left, nodes[waiting.stage].operation, before)
  require is_within(first, after, start, ticks),
    is_advanced(before, after),
    before.turn == turn.stage
  require is_within(first, before, start, ticks), turns_of(left, turn.stage) == 0
  require first.stages[waiting.stage].made <= waiting.y < before.stages[waiting.stage].made
  require role_of(nodes[turn.stage].operation) != role_of(nodes[waiting.stage].operation)

  claim is_next(waiting, left, nodes[waiting.stage].operation, after)

  operation = nodes[waiting.stage].operation
  prove every side: Side { finds_window(waiting, left, operation, side, after) } by {
    prove finds_window(waiting, left, operation, side, before)
    if operation is not :source and operation.input(side).number == turn.stage {
      timetable.rows_take_time(timings[waiting.stage], first.stages[waiting.stage].made, waiting.y)
      schedule.slack_keeps_window(
        timings[turn.stage],
        timings[waiting.stage],
        operation.window(side),
        timings[turn.stage].share_of(ticks) - 1,
        waiting.y,
        before.stages[turn.stage].made,
      )
    }
  }
}

proof fn queue_is_long_enough(
  turns: [Turn],
  role: Role,
  nodes: [Node],
  first: Schedule,
  now: Schedule,
  start: Int,
  ticks: Ticks,
) {
  spec timings = now.timetable.timings
  spec heights = now.heights()

  require is_queued(turns, role, nodes, first, now), is_within(first, now, start, ticks)

  claim turns.size <= most_turns(role, nodes, timings, heights, ticks)

  prove every each in 0..nodes.size {
    turns_of(turns, each) <= most_rows(role, nodes[each], timings[each], heights[each], ticks)
  } by {
    rows = now.stages[each].made - first.stages[each].made
    if rows > 0 {
      timetable.rows_take_time(timings[each], first.stages[each].made, now.stages[each].made - 1)
    }
  }

  turns_add_up(turns, nodes.size)
}

proof fn turns_add_up(turns: [Turn], count: Int) {
  require count >= 0, every turn in turns { turn.stage < count }
  claim turns.size == range_list(0, count).sum(each => turns_of(turns, each))
  decreases turns.size

  if turns.is_empty() {} else {
    turns_add_up(turns[1..], count)
    sum_differs_at(
      range_list(0, count),
      turns[0].stage,
      each => turns_of(turns, each),
      each => turns_of(turns[1..], each),
    )
  }
}
