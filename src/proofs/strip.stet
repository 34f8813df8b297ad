// Why a strip's filters find their rows, and why what they've made stays right.

part of strip

// What the batch promises of a turn is true of the real rings.
proof fn finds_inputs(strip: Strip, batch: Batch, sources: [Source], left: [Turn]) {
  require strip.follows(batch, sources, left),
    has_sources(sources, batch),
    batch.reads.waiting().is_empty()
  require left.size > 0, left[0].stage < batch.nodes.size
  require every turn in left {
    turn.stage < batch.nodes.size and batch.nodes[turn.stage].operation.is_filter()
  }

  require is_next(left[0], left, batch.nodes[left[0].stage].operation, batch.schedule)
  claim strip.is_ready_for(left[0], batch.nodes[left[0].stage].operation, sources)

  // The same reasons hold for each of the two inputs.
  finds_input(strip, batch, sources, left, :first)
  finds_input(strip, batch, sources, left, :last)
}

proof fn finds_input(strip: Strip, batch: Batch, sources: [Source], left: [Turn], side: Side) {
  spec turn = left[0]
  spec node = batch.nodes[turn.stage]

  require strip.follows(batch, sources, left),
    has_sources(sources, batch),
    batch.reads.waiting().is_empty()
  require left.size > 0, turn.stage < batch.nodes.size
  require every each in left {
    each.stage < batch.nodes.size and batch.nodes[each.stage].operation.is_filter()
  }

  require is_next(turn, left, node.operation, batch.schedule)

  claim strip.inputs(turn.stage, sources)
    .feed(node.operation, side, turn.y, strip.rings[turn.stage].row_bytes)

  (input, window) = (node.operation.input(side), node.operation.window(side))
  input_has_ring(batch, turn.stage, input)
  prove turn.y < node.stage.height
  prove node.operation.moves(side)
    or (window.right == 0
      and is_reduced(input.height, window.step, node.stage.height)
      and is_reduced(input.width, window.step, node.stage.width))
  view_lines_up(strip.slats[turn.stage], window, node.stage.width, input.width)
  prove finds_window(turn, left, node.operation, side, batch.schedule)
  mul_monotonic(turn.y, node.stage.height - 1, window.step)
  prove batch.schedule.timetable.timings[input.number].ring_rows > 0
  prove batch.schedule.stages[input.number].height == input.height
  prove batch.nodes[input.number].operation is not :output(_)
  prove batch.nodes[input.number].operation.is_filter() or turns_of(left, input.number) == 0
  prove strip.inputs(turn.stage, sources).grid(input, window).is_premultiplied()
  prove lines_up(batch.nodes, strip.slats, turn.stage, side)
}

// Each ring has the same rows as before, and perhaps some more.
pub spec fn have_grown(sources: [Source], before: [Source]) -> Bool {
  sources.size == before.size and every number, source in sources {
    source.ring.height == before[number].ring.height
      and before[number].ring.picture.is_prefix_of(source.ring.picture)
  }
}

proof fn stays_exact(
  before: Strip,
  strip: Strip,
  earlier: [Source],
  sources: [Source],
  number: Int,
  operation: Operation,
) {
  require before.has_made(number, operation, earlier),
    have_grown(sources, earlier),
    strip.slats == before.slats
  require strip.rings.size == before.rings.size, strip.workspaces.size == before.workspaces.size
  require every each, ring in strip.rings { before.rings[each].picture.is_prefix_of(ring.picture) }
  require strip.rings[number].picture == before.rings[number].picture,
    strip.workspaces[number] == before.workspaces[number]
  claim strip.has_made(number, operation, sources)

  filter.stays_ready(
    strip.workspaces[number],
    strip.rings[number].picture,
    before.task(number, operation, earlier),
    strip.task(number, operation, sources),
  )
}

pub proof fn keep_following(
  strips: Strips,
  before: Batch,
  batch: Batch,
  earlier: [Source],
  sources: [Source],
) {
  require strips.follow(before, earlier), have_grown(sources, earlier)
  require batch.nodes == before.nodes,
    batch.schedule == before.schedule,
    batch.filters == before.filters
  claim strips.follow(batch, sources)

  prove every place in strips.places { is_ready(place, batch, sources) } by {
    if place is some(strip) {
      prove every number, node in batch.nodes {
        if node.operation.is_filter() { strip.has_made(number, node.operation, sources) }
      } by {
        stays_exact(strip, strip, earlier, sources, number, node.operation)
      }
    }
  }
}

pub proof fn start_following(strips: Strips, batch: Batch, sources: [Source]) {
  require strips.are_unused(batch.nodes, batch.schedule.timetable.timings),
    sources.size == batch.nodes.size
  require batch.is_empty(), every stage in batch.schedule.stages { stage.made == 0 }
  claim strips.follow(batch, sources)

  prove every place in strips.places { is_ready(place, batch, sources) } by {
    if place is some(strip) {
      prove every number, node in batch.nodes {
        if node.operation.is_filter() { strip.has_made(number, node.operation, sources) }
      } by {
        view_lines_up(
          strip.slats[number],
          node.operation.window(:first),
          node.stage.width,
          node.operation.input(:first).width,
        )
        filter.starts_ready(strip.workspaces[number], strip.task(number, node.operation, sources))
      }
    }
  }
}
