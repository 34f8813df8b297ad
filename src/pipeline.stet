// Runs a plan: takes source rows in, makes each stage's rows on its turns, and hands outputs back.

import ./batch { Batch, Turn }
import ./graph { Node, Stage }
import ./layout { source_rows }
import ./plan { Plan }
import ./refusal { OverBudget, Refusal }
import ./schedule { Schedule }
import ./source { Source }
import ./strip { Strips }

pub type Pipeline {
  batch: Batch,
  // There's one for each stage, which is empty unless that's a source.
  sources: List<Source>,
  strips: Strips,
  transit: List<u8>,
}

pub type Status =
  // This source's row y has to be pushed.
  | needs(Stage, Size)
  // This output's row y has to be pulled.
  | ready(Stage, Size)
  | done

// Why a row was refused. The pipeline is still waiting for the same row afterward.
pub type BadRow =
  | out_of_turn
  // The row didn't have this many bytes.
  | wrong_size(Size)
  // The pixel at this x and y has a color above its alpha.
  | not_premultiplied(Size, Size)

BadRow is Shown {
  fn text(self) -> Text {
    match self {
      :out_of_turn => "the pipeline isn't waiting for a row of this stage"
      :wrong_size(size) => "a row of this stage has to be {size} bytes long"
      :not_premultiplied(x, y) => "pixel {x} of row {y} has a color above its alpha"
    }
  }
}

// Allocates all the buffers that the run will need, unless they come to more than `budget` bytes.
pub fn Pipeline.new(plan: Plan, budget: Int) -> Pipeline fails Refusal {
  claim fails == (plan.bytes > budget)
  claim if succeeds {
    result.buffer_bytes() + plan.layout.record_bytes == plan.bytes
  }

  if plan.bytes > budget { fail :over_budget(OverBudget { needed: plan.bytes, budget }) }
  layout = plan.layout
  sources = List.filled_by(plan.nodes.size, number => {
    node = plan.nodes[number]
    Source.new(
      source_rows(node, layout.timetable.timings[number]),
      node.stage.row_bytes(),
      layout.strips.size > 1,
    )
  })

  var batch =
    Batch.new(plan.nodes, Schedule.new(layout.timetable, plan.heights), layout.batch_ticks)
  batch.refill()
  transit = List.filled(layout.transit_bytes, u8(0))
  Pipeline { batch, sources, strips: Strips.new(plan.nodes, layout), transit }
}

spec fn Pipeline.buffer_bytes(self) -> Int {
  range_list(0, @sources.size).sum(number => @sources[number].size())
    + @strips.size()
    + @transit.size
}

// Says what the pipeline is waiting for. The answer stays the same until that's been done.
pub fn Pipeline.status(self) -> Status {
  claim (result is :done)
    == (@batch.reads.waiting().is_empty() and @batch.writes.waiting().is_empty())

  if @batch.reads.waiting().first() is some(turn) {
    return :needs(@batch.nodes[turn.stage].stage, turn.y)
  }

  turn = @batch.writes.waiting().first() else return :done
  :output(output) = @batch.nodes[turn.stage].operation else panic("only outputs are written")
  :ready(output, turn.y)
}

// Supplies the row that's needed.
pub fn Pipeline.push(edit self, source: Stage, row: [u8]) fails BadRow {
  claim never allocates
  claim terminates
  claim if fails { @batch == old @batch }

  if not (@status() is :needs(needed, _) and needed == source) { fail :out_of_turn }
  if row.size != source.row_bytes() { fail :wrong_size(source.row_bytes()) }
  @take_in(source, (edit slot) => slot.copy_from(row))
  @carry_on(Strips.make_rows_in_order)
}

// Takes the row that's ready, by copying it into `row`.
pub fn Pipeline.pull(edit self, output: Stage, edit row: [u8]) fails BadRow {
  claim never allocates
  claim terminates
  claim if fails { self == old self }

  :ready(ready, y) = @status() else fail :out_of_turn
  if ready != output { fail :out_of_turn }
  if row.size != output.row_bytes() { fail :wrong_size(output.row_bytes()) }
  if @whole_row(output, y) is some(whole) {
    row.copy_from(whole)
  } else {
    @strips.join(output, y, edit row)
  }

  @batch.end_write()
  @carry_on(Strips.make_rows_in_order)
}

// Runs to the end, on several cores if the plan has strips. `read` sets every byte of a source's
// row y, and `write` gets each finished row. Both are called on the caller's own thread. After a
// failure, another call carries on from the row that failed.
pub fn Pipeline.run<E>(
  edit self,
  read: fn(Stage, Size, edit [u8]) fails E | BadRow,
  write: fn(Stage, Size, [u8]) fails E | BadRow,
) fails E | BadRow {
  claim if succeeds {
    @batch.is_empty() and every stage in @batch.schedule.stages { stage.made == stage.height }
  }

  loop {
    @carry_on(Strips.make_rows_side_by_side)
    match @status() {
      :needs(source, y) => @take_in(source, (edit slot) => read(source, y, edit slot))
      :ready(output, y) => {
        if @whole_row(output, y) is some(whole) {
          write(output, y, whole)
        } else {
          edit row = @transit[..output.row_bytes()]
          @strips.join(output, y, edit row)
          write(output, y, row)
        }

        @batch.end_write()
      }
      :done => return
    }
  }
}

// Returns a stage's row, unless it's in pieces among the strips.
fn Pipeline.whole_row(self, stage: Stage, y: Size) -> [u8]? {
  if @batch.nodes[stage.number].operation is :source { return @sources[stage.number].ring.row(y) }
  @strips.whole_row(stage, y)
}

// A failure may spoil the ring's oldest row, but by this turn nothing needs that one.
fn Pipeline.take_in<E>(edit self, source: Stage, fill: fn(edit [u8]) fails E | BadRow)
    fails E | BadRow {
  proved require not @batch.reads.waiting().is_empty()

  @sources[source.number].take_row(edit @transit, fill)
  @batch.end_read()
}

// Runs the filters, and starts new batches, until it's the caller's turn again.
fn Pipeline.carry_on(edit self, make_rows: fn(edit Strips, [Turn], [Node], [Source])) {
  claim if @batch.reads.waiting().is_empty() and @batch.writes.waiting().is_empty() {
    @batch.is_empty() and @batch.schedule.turn is none
  }

  while @batch.reads.waiting().is_empty() {
    decreases @batch.schedule.rows_left()

    if not @batch.filters.waiting().is_empty() {
      make_rows(edit @strips, @batch.filters.waiting(), @batch.nodes, @sources)
      @batch.end_filters()
    }

    if not @batch.writes.waiting().is_empty() or @batch.schedule.turn is none { return }
    @batch.refill()
  }
}
