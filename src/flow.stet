// A pipeline's rings, and the turns that they keep step with.

part proofs/flow

import ./batch { Batch, role_of }
import ./exact { Picture, Wholes, is_premultiplied }
import ./graph { Node, Stage }
import ./layout { source_rows }
import ./pipeline { BadRow }
import ./plan { Plan }
import ./schedule { Schedule }
import ./source { Source }
import ./strip { Strips, has_sources }
import ./usage { RowRange }

pub type Flow {
  pub readonly batch: Batch,
  // There's one for each stage, which is empty unless that's a source.
  sources: List<Source>,
  // The rows of each source that the caller is asked for. Its other turns are skipped.
  pub readonly asked: List<RowRange>,
  // Whether any source can skip. On a narrow picture, looking in `asked` for each row would show.
  pub readonly can_skip: Bool,
  strips: Strips,
  transit: List<u8>,
  // The rows of each output that the caller has had.
  pub readonly delivered: ProofOnly<List<Picture>>,
  pub readonly plan: ProofOnly<Plan>,
}
  claim @batch.nodes == @plan.nodes and @batch.schedule.heights() == @plan.heights

  claim @batch.schedule.timetable == @plan.layout.timetable and @strips.cuts == @plan.layout.strips
  claim @transit.size == @plan.layout.transit_bytes
    and every source in @sources { source.is_shared == (@strips.cuts.size > 1) }

  claim @asked.size == @plan.nodes.size
    and every number, rows in @asked { rows == @plan.rows_to_ask(number) }
  claim @can_skip or every node in @plan.nodes { not node.can_skip }

  // The buffers stay the size that was planned.
  claim @buffer_bytes() + @plan.layout.record_bytes == @plan.bytes

  // Each stage has had just one row for each of its turns that's been taken.
  claim has_sources(@sources, @batch)
  claim @strips.follow(@batch, @sources)
  claim @delivered.size == @batch.nodes.size and every number, node in @batch.nodes {
    if node.operation is :output(_) { @delivered[number].size == @batch.taken(number) }
  }

  // Each row that's been delivered is just what processing the whole pictures would give,
  // whatever is in the rows that were skipped.
  claim every wholes: Wholes {
    if wholes.follow(@batch.nodes, @asked, @supplied()) {
      has_delivered(@delivered, @batch.nodes, wholes)
    }
  }

spec fn has_delivered(delivered: [Picture], nodes: [Node], wholes: Wholes) -> Bool {
  delivered.size == nodes.size and every number, node in nodes {
    if node.operation is :output(output) {
      delivered[number].is_prefix_of(wholes.grid(output).picture)
    }
  }
}

pub fn Flow.new(plan: Plan) -> Flow {
  claim result.plan == plan and result.is_at_top()

  layout = plan.layout
  sources = List.filled_by(plan.nodes.size, number => {
    node = plan.nodes[number]
    Source.new(
      source_rows(node, layout.timetable.timings[number]),
      node.stage.row_bytes(),
      layout.strips.size > 1,
    )
  })

  batch = Batch.new(plan.nodes, Schedule.new(layout.timetable, plan.heights), layout.batch_ticks)
  strips = Strips.new(plan.nodes, layout)
  proof strip.start_following(strips, batch, sources)
  Flow {
    batch,
    sources,
    asked: List.filled_by(plan.nodes.size, number => plan.rows_to_ask(number)),
    can_skip: plan.nodes.any(node => node.can_skip),
    strips,
    transit: List.filled(layout.transit_bytes, u8(0)),
    delivered: proof_only(plan.nodes.map(_ => [])),
    plan: proof_only(plan),
  }
}

pub spec fn Flow.buffer_bytes(self) -> Int {
  sources_size(@sources) + @strips.size() + @transit.size
}

spec fn sources_size(sources: [Source]) -> Int {
  range_list(0, sources.size).sum(number => sources[number].size())
}

// The rows of each source that have been accepted.
pub spec fn Flow.supplied(self) -> [Picture] { supplied_to(@sources, @asked) }

spec fn supplied_to(sources: [Source], asked: [RowRange]) -> [Picture] {
  range_list(0, min(sources.size, asked.size))
    .map(number => part_of(sources[number].ring.picture, asked[number]))
}

spec fn part_of(picture: Picture, rows: RowRange) -> Picture {
  picture[min(rows.top, picture.size)..min(rows.bottom, picture.size)]
}

pub spec fn Flow.was_supplied_all(self) -> Bool {
  every number, node in @batch.nodes {
    if node.operation is :source {
      @asked[number].top + @supplied()[number].size == @asked[number].bottom
    }
  }
}

// No row has come in or gone out.
pub spec fn Flow.is_at_top(self) -> Bool {
  (every picture in @supplied() { picture.is_empty() })
    and every picture in @delivered { picture.is_empty() }
}

// Every row of every stage is really there: in each strip's ring, if it's a filter's.
pub spec fn Flow.has_made_all(self) -> Bool {
  every number, node in @batch.nodes {
    height = @batch.schedule.stages[number].height
    match role_of(node.operation) {
      :read => @sources[number].ring.written == height
      :filter => @strips.have_made(number, height)
      :write => @delivered[number].size == height
    }
  }
}

// The caller has had the whole of each output, just as processing whole pictures would give it.
pub spec fn Flow.has_delivered_all(self) -> Bool {
  (any wholes: Wholes { wholes.follow(@batch.nodes, @asked, @supplied()) })
    and every wholes: Wholes {
      if wholes.follow(@batch.nodes, @asked, @supplied()) {
        every number, node in @batch.nodes {
          if node.operation is :output(output) {
            @delivered[number].size == output.height
              and @delivered[number].is_prefix_of(wholes.grid(output).picture)
          }
        }
      }
    }
}

// Nothing can be done until the caller supplies a row or takes one.
pub spec fn Flow.is_waiting(self) -> Bool {
  @is_asking()
    or (@batch.reads.waiting().is_empty()
      and @batch.filters.waiting().is_empty()
      and (not @batch.writes.waiting().is_empty() or @batch.schedule.turn is none))
}

// The first waiting read is one that the caller has to supply.
pub spec fn Flow.is_asking(self) -> Bool {
  @batch.reads.waiting().first() is some(turn)
    and turn.stage < @asked.size
    and @asked[turn.stage].has(turn.y)
}

pub spec fn Flow.needs(self, source: Stage) -> Bool {
  @is_asking()
    and @batch.reads.waiting().first() is some(turn)
    and turn.stage == source.number
    and turn.stage < @batch.nodes.size
    and @batch.nodes[turn.stage].stage == source
}

// It has had the same rows, made the same ones and delivered the same ones.
pub spec fn Flow.is_as_far_on(self, before: Flow) -> Bool {
  @batch == before.batch
    and @supplied() == before.supplied()
    and @strips == before.strips
    and @delivered == before.delivered
}

// Takes the first waiting read. A failure may spoil the ring's oldest row, but by this turn nothing
// needs that one.
internal fn Flow.take_in<E>(edit self, fill: fn(edit [u8]) fails E | BadRow) fails E | BadRow {
  proved require @is_asking()
  claim if fails { @is_as_far_on(old self) }
  claim if succeeds { @batch.turns_left() < (old @batch).turns_left() }

  number = @next_source()
  @sources[number].take_row(edit @transit, fill) catch e {
    proof keeps_step(old self, @batch, @sources, number, false)
    fail e
  }

  @batch.end_read()
  proof keeps_step(old self, @batch, @sources, number, true)
}

// The same, for a row that's already drawn.
internal fn Flow.copy_in(edit self, source: Stage, row: [u8]) fails BadRow {
  spec supplied = (old self).supplied()
  proved require @needs(source), row.size == source.row_bytes()
  claim never panics
  claim succeeds == is_premultiplied(row)
  claim if fails { @is_as_far_on(old self) }
  claim if succeeds {
    @supplied() == supplied.with_item_at(source.number, supplied[source.number] + [row])
  }

  number = @next_source()
  @sources[number].copy_row(edit @transit, row) catch e {
    proof keeps_step(old self, @batch, @sources, source.number, false)
    fail e
  }

  @batch.end_read()
  proof keeps_step(old self, @batch, @sources, source.number, true)
}

// Takes the waiting reads, up to the first that the caller has to supply.
inline fn Flow.skip_reads(edit self) {
  claim never panics
  claim terminates
  claim @is_asking() or @batch.reads.waiting().is_empty()
  claim @supplied() == (old self).supplied() and @batch.schedule == old @batch.schedule
  claim @batch.turns_left() <= (old @batch).turns_left()

  if not @can_skip { return }

  while @batch.reads.waiting().first() is some(turn) and not @asked[turn.stage].has(turn.y) {
    decreases @batch.turns_left()

    @skip_read()
  }
}

fn Flow.skip_read(edit self) {
  proved require not @batch.reads.waiting().is_empty(), not @is_asking()
  claim never panics
  claim @supplied() == (old self).supplied() and @batch.schedule == old @batch.schedule
  claim @batch.turns_left() < (old @batch).turns_left()

  number = @next_source()
  @sources[number].skip_row()
  @batch.end_read()
  proof keeps_step(old self, @batch, @sources, number, true)
}

fn Flow.next_source(self) -> Size {
  proved require not @batch.reads.waiting().is_empty()
  claim never panics
  claim result == @batch.reads.waiting()[0].stage
    and result < @sources.size
    and @sources[result].has_room(@transit)

  @batch.reads.waiting()[0].stage
}

pub spec fn Flow.has_output(self) -> Bool {
  @batch.reads.waiting().is_empty()
    and @batch.filters.waiting().is_empty()
    and not @batch.writes.waiting().is_empty()
}

// The first waiting write is of this row.
pub spec fn Flow.is_due(self, output: Stage, y: Int) -> Bool {
  if not @has_output() { return false }
  turn = @batch.writes.waiting()[0]
  turn.stage < @batch.nodes.size
    and @batch.nodes[turn.stage].operation == :output(output)
    and turn.y == y
}

pub spec fn Flow.is_whole_row(self, row: [u8], output: Stage, y: Int) -> Bool {
  every wholes: Wholes {
    if wholes.follow(@batch.nodes, @asked, @supplied()) {
      wholes.grid(output).picture.get(y) is some(whole) and row == whole
    }
  }
}

// Takes the first waiting write, by lending its row to `write`.
internal fn Flow.hand_over<E>(edit self, output: Stage, y: Size, write: fn([u8]) fails E) fails E {
  proved require @is_due(output, y)
  claim if fails { @batch == old @batch and @delivered == old @delivered }
  claim if succeeds { @batch.turns_left() < (old @batch).turns_left() }

  proof finds_output(self, output, y)
  if @whole_row(output, y) is none { @strips.join(output, y, edit @transit[..output.row_bytes()]) }
  row = @whole_row(output, y) else @transit[..output.row_bytes()]
  proof output_is_whole(self, output, y, row)
  write(row)
  @end_write(proof_only(row), output, y)
}

// Takes the first waiting write, by copying its row.
internal fn Flow.copy_out(edit self, output: Stage, y: Size, edit row: [u8]) {
  proved require @is_due(output, y), row.size == output.row_bytes()
  claim never panics
  claim @delivered == (old self).delivered_with(row) and (old self).is_whole_row(row, output, y)

  proof finds_output(self, output, y)
  if @whole_row(output, y) is some(whole) {
    row.copy_from(whole)
  } else {
    @strips.join(output, y, edit row)
  }

  proof output_is_whole(self, output, y, row)
  @end_write(proof_only(row), output, y)
}

fn Flow.end_write(edit self, row: ProofOnly<List<u8>>, _output: Stage, _y: Size) {
  proved require @is_due(_output, _y), @is_whole_row(row, _output, _y)
  claim never panics
  claim @delivered == (old self).delivered_with(row)
  claim @batch.turns_left() < (old @batch).turns_left()

  proof batch.first_is_next(@batch)
  @delivered = proof_only(@delivered_with(row))
  @batch.end_write()
}

spec fn Flow.has_row(self, stage: Stage, y: Int) -> Bool {
  stage.number < @batch.nodes.size
    and y < stage.height
    and if @batch.nodes[stage.number].operation is :source {
      @sources[stage.number].ring.keeps(y)
        and @sources[stage.number].ring.row_bytes == stage.row_bytes()
    } else {
      strip.can_join(@strips, @batch, @sources, stage) and @strips.have_row(stage, y)
    }
}

spec fn Flow.is_row(self, row: [u8], stage: Stage, y: Int) -> Bool {
  @has_row(stage, y)
    and row.size == stage.row_bytes()
    and if @batch.nodes[stage.number].operation is :source {
      row == @sources[stage.number].ring.picture[y]
    } else {
      @strips.is_joined(row, stage, y)
    }
}

pub spec fn Flow.delivered_with(self, row: [u8]) -> [Picture] {
  require not @batch.writes.waiting().is_empty()

  number = @batch.writes.waiting()[0].stage
  @delivered.with_item_at(number, @delivered[number] + [row])
}

// Returns a stage's row, unless it's in segments among the strips.
fn Flow.whole_row(self, stage: Stage, y: Size) -> [u8]? {
  proved require @has_row(stage, y)
  claim never panics
  claim if result is some(row) {
    @is_row(row, stage, y)
  } else {
    @batch.nodes[stage.number].operation is not :source and @strips.cuts.size > 1
  }

  if @batch.nodes[stage.number].operation is :source { return @sources[stage.number].ring.row(y) }
  @strips.whole_row(stage, y)
}

// Runs the filters, and starts new batches, until it's the caller's turn again.
pub fn Flow.carry_on(edit self, make_rows: fn(edit Strips, Batch, [Source])) {
  claim never panics
  claim terminates
  claim @is_waiting() and @batch.turns_left() <= (old @batch).turns_left()
  claim @supplied() == (old self).supplied()

  @skip_reads()
  while @batch.reads.waiting().is_empty() {
    invariant @batch.turns_left() <= (old @batch).turns_left()
    invariant @strips.follow(@batch, @sources)
    invariant @is_asking() or @batch.reads.waiting().is_empty()
    invariant @supplied() == (old self).supplied()
    decreases @batch.schedule.rows_left()

    if not @batch.filters.waiting().is_empty() {
      make_rows(edit @strips, @batch, @sources)
      @batch.end_filters()
    }

    if not @batch.writes.waiting().is_empty() or @batch.schedule.turn is none { return }
    @start_batch()
  }
}

inline fn Flow.start_batch(edit self) {
  proved require @batch.is_empty(), @batch.schedule.turn is not none
  claim never panics
  claim terminates
  claim @is_asking() or @batch.reads.waiting().is_empty()
  claim @supplied() == (old self).supplied() and @batch.turns_left() <= (old @batch).turns_left()
  claim 0 <= @batch.schedule.rows_left() < (old @batch.schedule).rows_left()

  @batch.refill()
  @skip_reads()
}
