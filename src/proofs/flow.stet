// Why the rings keep step as rows come in, and why each row that goes out is right.

part of flow

// Flow's claims still hold once a source has refused a row, or its ring has accepted one, which may
// have been skipped.
proof fn keeps_step(flow: Flow, later: Batch, sources: [Source], number: Int, is_accepted: Bool) {
  spec supplied = supplied_to(sources, flow.asked)

  require flow.batch.reads.waiting().first() is some(turn) and turn.stage == number
  require sources.size == flow.sources.size,
    0 <= number < sources.size,
    sources[number].has_taken(flow.sources[number], is_accepted)
  require every other, source in sources { other == number or source == flow.sources[other] }
  require later.nodes == flow.batch.nodes,
    later.schedule == flow.batch.schedule,
    later.filters == flow.batch.filters
  require is_accepted or later == flow.batch
  require every each in 0..sources.size {
    later.taken(each) == flow.batch.taken(each) + Int(is_accepted and each == number)
  }

  claim has_sources(sources, later) and flow.strips.follow(later, sources)
  claim flow.asked[number].has(flow.sources[number].ring.written) == flow.is_asking()
  claim if is_accepted and flow.is_asking() {
    row = sources[number].ring.picture[flow.sources[number].ring.written]
    supplied == flow.supplied().with_item_at(number, flow.supplied()[number] + [row])
  } else {
    supplied == flow.supplied()
  }

  claim sources_size(sources) == sources_size(flow.sources)
  claim every wholes: Wholes {
    if wholes.follow(later.nodes, flow.asked, supplied) {
      wholes.follow(later.nodes, flow.asked, flow.supplied())
    }
  }

  batch.first_is_next(flow.batch)
  strip.keep_following(flow.strips, flow.batch, later, flow.sources, sources)
}

// However late in its batch an output is taken, its row is still in the ring.
proof fn finds_output(flow: Flow, output: Stage, y: Size) {
  require flow.is_due(output, y)
  claim flow.has_row(output, y)

  (turns, nodes) = (flow.batch.writes.waiting(), flow.batch.nodes)
  batch.first_is_next(flow.batch)
  strip.input_has_ring(flow.batch, turns[0].stage, output)
  prove batch.is_next(turns[0], turns[0..], nodes[turns[0].stage].operation, flow.batch.schedule)
  prove batch.turns_of(turns[0..], output.number) == 0
  if nodes[output.number].operation.is_filter() {
    strip.finds_row(flow.strips, flow.batch, flow.sources, output, y)
  }
}

proof fn output_is_used(flow: Flow, output: Stage, y: Size) {
  require flow.is_due(output, y), y < output.height
  claim flow.plan.used[output.number].has(y)

  number = flow.batch.writes.waiting()[0].stage
  prove flow.plan.nodes[number].stage.height == output.height
  prove flow.plan.used[number].has(y)
  strip.input_has_ring(flow.batch, number, output)
  usage.window_is_used(flow.plan.used, flow.plan.nodes, number, :first, y)
}

// No row that's used is ever skipped.
proof fn used_rows_were_supplied(flow: Flow, wholes: Wholes) {
  require wholes.follow(flow.batch.nodes, flow.asked, flow.supplied())
  claim strip.share_used_rows(flow.batch.nodes, flow.sources, wholes, flow.plan.used)
}

proof fn output_is_whole(flow: Flow, output: Stage, y: Size, row: [u8]) {
  require flow.is_due(output, y), flow.is_row(row, output, y)
  claim flow.is_whole_row(row, output, y)

  output_is_used(flow, output, y)
  prove every wholes: Wholes {
    if wholes.follow(flow.batch.nodes, flow.asked, flow.supplied()) {
      wholes.grid(output).picture.get(y) is some(whole) and row == whole
    }
  } by {
    used_rows_were_supplied(flow, wholes)
    if flow.batch.nodes[output.number].operation.is_filter() {
      strip.leaves_no_seam(
        flow.strips, flow.batch, flow.sources, wholes, flow.plan.used, output, y, row,
      )
    }
  }
}

pub proof fn delivers_all(flow: Flow) {
  claim if flow.has_made_all() { flow.was_supplied_all() and flow.has_delivered_all() }

  exact.wholes_exist(
    flow.batch.nodes,
    flow.asked,
    flow.supplied(),
    flow.sources.map(source => source.ring.picture),
  )
}
