// Why the rings keep step as rows come in, and why each row that goes out is right.

part of flow

// Flow's claims still hold once a source has accepted or refused a row.
proof fn keeps_step(flow: Flow, later: Batch, sources: [Source], number: Int, is_accepted: Bool) {
  spec supplied = sources.map(source => source.ring.picture)

  require flow.batch.reads.waiting().first() is some(turn) and turn.stage == number
  require sources.size == flow.sources.size,
    0 <= number < sources.size,
    sources[number].has_taken(flow.sources[number], is_accepted)
  require every other, source in sources { other == number or source == flow.sources[other] }
  require later.nodes == flow.batch.nodes,
    later.schedule == flow.batch.schedule,
    later.filters == flow.batch.filters
  require is_accepted or later == flow.batch
  require every each in 0..sources.size {
    later.taken(each) == flow.batch.taken(each) + Int(is_accepted and each == number)
  }

  claim has_sources(sources, later) and flow.strips.follow(later, sources)
  claim is_accepted or supplied == flow.supplied()
  claim sources_size(sources) == sources_size(flow.sources)
  claim every wholes: Wholes {
    if wholes.follow(later.nodes, supplied) { wholes.follow(later.nodes, flow.supplied()) }
  }

  strip.keep_following(flow.strips, flow.batch, later, flow.sources, sources)
}

// However late in its batch an output is taken, its row is still in the ring.
proof fn finds_output(flow: Flow, output: Stage, y: Size) {
  require flow.is_due(output, y)
  claim flow.has_row(output, y)

  (turns, nodes) = (flow.batch.writes.waiting(), flow.batch.nodes)
  batch.first_is_next(flow.batch)
  strip.input_has_ring(flow.batch, turns[0].stage, output)
  prove batch.is_next(turns[0], turns[0..], nodes[turns[0].stage].operation, flow.batch.schedule)
  prove batch.turns_of(turns[0..], output.number) == 0
  if nodes[output.number].operation.is_filter() {
    strip.finds_row(flow.strips, flow.batch, flow.sources, output, y)
  }
}

proof fn output_is_whole(flow: Flow, output: Stage, y: Size, row: [u8]) {
  require flow.is_row(row, output, y)
  claim flow.is_whole_row(row, output, y)

  prove every wholes: Wholes {
    if wholes.follow(flow.batch.nodes, flow.supplied()) {
      wholes.sheet(output).picture.get(y) is some(whole) and row == whole
    }
  } by {
    if flow.batch.nodes[output.number].operation.is_filter() {
      strip.leaves_no_seam(flow.strips, flow.batch, flow.sources, wholes, output, y, row)
    }
  }
}

pub proof fn delivers_all(flow: Flow) {
  claim if flow.has_made_all() { flow.has_delivered_all() }

  exact.wholes_exist(flow.batch.nodes, flow.supplied())
}
