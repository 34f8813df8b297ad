// Runs a plan: takes source rows in, makes each stage's rows on its turns, and hands outputs back.

import ./batch { first_is_next }
import ./exact { is_premultiplied }
import ./flow { Flow }
import ./graph { Stage }
import ./plan { Plan }
import ./refusal { OverBudget, Refusal }
import ./strip { Strips }

pub type Pipeline { flow: Flow }
  claim @flow.is_waiting()

pub type Status =
  // This source's row y has to be pushed.
  | needs(Stage, Size)
  // This output's row y has to be pulled.
  | ready(Stage, Size)
  | done

// Why a row was refused. The pipeline is still waiting for the same row afterward.
pub type BadRow =
  | out_of_turn
  // The row didn't have this many bytes.
  | wrong_size(Size)
  // The pixel at this x and y has a color above its alpha.
  | not_premultiplied(Size, Size)

BadRow is Shown {
  fn text(self) -> Text {
    match self {
      :out_of_turn => "the pipeline isn't waiting for a row of this stage"
      :wrong_size(size) => "a row of this stage has to be {size} bytes long"
      :not_premultiplied(x, y) => "pixel {x} of row {y} has a color above its alpha"
    }
  }
}

// Allocates all the buffers that the run will need, unless they come to more than `budget` bytes.
// Then it goes as far as the first row that has to be supplied or taken.
pub fn Pipeline.new(plan: Plan, budget: Int) -> Pipeline fails Refusal {
  claim fails == (plan.bytes > budget)
  claim if succeeds {
    result.flow.buffer_bytes() + plan.layout.record_bytes == plan.bytes
  }

  claim if succeeds { result.flow.plan == plan and result.flow.is_at_top() }

  if plan.bytes > budget { fail :over_budget(OverBudget { needed: plan.bytes, budget }) }
  var flow = Flow.new(plan)

  // Most of the filters' work may come before the first row that a skipping source is asked for.
  if flow.can_skip {
    flow.carry_on(Strips.make_rows_side_by_side)
  } else {
    flow.carry_on(Strips.make_rows_in_order)
  }

  Pipeline { flow }
}

// Says what the pipeline is waiting for. The answer stays the same until that's been done.
pub fn Pipeline.status(self) -> Status {
  claim never panics
  claim (result is :done)
    == (@flow.batch.reads.waiting().is_empty() and @flow.batch.writes.waiting().is_empty())
  claim if result is :done {
    @flow.was_supplied_all() and @flow.has_made_all() and @flow.has_delivered_all()
  }

  // Each picture goes from top to bottom, with no row asked for twice. None is left out, except
  // above and below those that the plan asks a source for.
  claim if result is :needs(source, y) {
    source.number < @flow.supplied().size
      and y == @flow.plan.rows_to_ask(source.number).top + @flow.supplied()[source.number].size
      and y < @flow.plan.rows_to_ask(source.number).bottom
      and y < source.height
  }

  claim if result is :ready(output, y) {
    any number, node in @flow.batch.nodes {
      node.operation == :output(output) and y == @flow.delivered[number].size
    } and y < output.height
  }

  claim if result is :needs(source, _) { @flow.needs(source) }
  claim if result is :ready(output, y) { @flow.is_due(output, y) }

  batch = @flow.batch
  proof first_is_next(batch)
  proof flow.delivers_all(@flow)
  if batch.reads.waiting().first() is some(turn) {
    return :needs(batch.nodes[turn.stage].stage, turn.y)
  }

  turn = batch.writes.waiting().first() else return :done
  :output(output) = batch.nodes[turn.stage].operation else panic("only outputs are written")
  :ready(output, turn.y)
}

// Supplies the row that's needed.
pub fn Pipeline.push(edit self, source: Stage, row: [u8]) fails BadRow {
  claim never allocates
  claim terminates
  claim never panics
  claim succeeds
    == ((old self).status() is :needs(needed, _)
      and needed == source
      and row.size == source.row_bytes()
      and is_premultiplied(row))
  claim @flow.delivered == old @flow.delivered
  claim if succeeds {
    supplied = (old @flow).supplied()
    @flow.supplied() == supplied.with_item_at(source.number, supplied[source.number] + [row])
  }

  // A refused row changes nothing that a later row depends on. Flow's claims, which still hold, say
  // that the rings have each row that's needed, and Source's that its marks are right.
  claim if fails {
    @flow.is_as_far_on(old @flow) and @status() == (old self).status()
  }

  if not (@status() is :needs(needed, _) and needed == source) { fail :out_of_turn }
  if row.size != source.row_bytes() { fail :wrong_size(source.row_bytes()) }
  @flow.copy_in(source, row)
  @flow.carry_on(Strips.make_rows_in_order)
}

// Takes the row that's ready, by copying it into `row`.
pub fn Pipeline.pull(edit self, output: Stage, edit row: [u8]) fails BadRow {
  claim never allocates
  claim terminates
  claim never panics
  claim if fails { self == old self }
  claim @flow.supplied() == (old @flow).supplied()
  claim succeeds
    == ((old self).status() is :ready(ready, _)
      and ready == output
      and row.size == output.row_bytes())
  claim if succeeds and (old self).status() is :ready(_, y) {
    (old @flow).is_whole_row(row, output, y) and @flow.delivered == (old @flow).delivered_with(row)
  }

  :ready(ready, y) = @status() else fail :out_of_turn
  if ready != output { fail :out_of_turn }
  if row.size != output.row_bytes() { fail :wrong_size(output.row_bytes()) }
  @flow.copy_out(output, y, edit row)
  @flow.carry_on(Strips.make_rows_in_order)
}

// Runs to the end, on several cores if the plan has strips. `read` sets every byte of a source's
// row y, and `write` gets each finished row. Both are called on the caller's own thread. After a
// failure, another call carries on from the row that failed.
pub fn Pipeline.run<E>(
  edit self,
  read: fn(Stage, Size, edit [u8]) fails E | BadRow,
  write: fn(Stage, Size, [u8]) fails E | BadRow,
) fails E | BadRow {
  claim if succeeds {
    @flow.batch.is_empty()
      and @flow.was_supplied_all()
      and @flow.has_made_all()
      and @flow.has_delivered_all()
  }

  loop {
    decreases @flow.batch.turns_left()

    match @status() {
      :needs(source, y) => @flow.take_in((edit slot) => read(source, y, edit slot))
      :ready(output, y) => @flow.hand_over(output, y, row => write(output, y, row))
      :done => return
    }

    @flow.carry_on(Strips.make_rows_side_by_side)
  }
}
