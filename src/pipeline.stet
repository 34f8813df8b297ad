// Runs a plan: takes source rows in, makes each stage's rows on its turns, and hands outputs back.

import ./filter { Workspace }
import ./graph { Node, Stage }
import ./pixel
import ./plan { Plan }
import ./refusal { OverBudget, Refusal }
import ./ring { Ring }
import ./schedule { Schedule }

pub type Pipeline {
  nodes: List<Node>,
  schedule: Schedule,
  rings: List<Ring>,
  workspaces: List<Workspace>,
}

pub type Status =
  // This source's row y has to be pushed.
  | needs(Stage, Size)
  // This output's row y has to be pulled.
  | ready(Stage, Size)
  | done

// Why a row was refused. The pipeline is still waiting for the same row afterward.
pub type BadRow =
  | out_of_turn
  // The row didn't have this many bytes.
  | wrong_size(Size)
  // The pixel at this x and y has a color above its alpha.
  | not_premultiplied(Size, Size)

BadRow is Shown {
  fn text(self) -> Text {
    match self {
      :out_of_turn => "the pipeline isn't waiting for a row of this stage"
      :wrong_size(size) => "a row of this stage has to be {size} bytes long"
      :not_premultiplied(x, y) => "pixel {x} of row {y} has a color above its alpha"
    }
  }
}

// Allocates all the buffers that the run will need, unless they come to more than `budget` bytes.
pub fn Pipeline.new(plan: Plan, budget: Int) -> Pipeline fails Refusal {
  claim fails == (plan.bytes > budget)
  claim if succeeds { result.buffer_bytes() == plan.bytes }

  if plan.bytes > budget { fail :over_budget(OverBudget { needed: plan.bytes, budget }) }
  rings = List.filled_by(plan.nodes.size, number => {
    Ring.new(plan.timetable.timings[number].ring_rows, plan.nodes[number].stage.row_bytes())
  })

  workspaces = plan.nodes.map(node => Workspace.new(node.operation))
  schedule = Schedule.new(plan.timetable, plan.heights)
  Pipeline { nodes: plan.nodes, schedule, rings, workspaces }
}

spec fn Pipeline.buffer_bytes(self) -> Int {
  range_list(0, min(@rings.size, @workspaces.size))
    .sum(number => @rings[number].size() + @workspaces[number].size())
}

// Says what the pipeline is waiting for. The answer stays the same until that's been done.
pub fn Pipeline.status(self) -> Status {
  number = @schedule.turn else return :done
  y = @schedule.stages[number].made
  node = @nodes[number]
  if node.operation is :output(output) { :ready(output, y) } else { :needs(node.stage, y) }
}

// Supplies the row that's needed.
pub fn Pipeline.push(edit self, source: Stage, row: [u8]) fails BadRow {
  claim never allocates
  claim if fails { @schedule == old @schedule }

  if not (@status() is :needs(needed, _) and needed == source) { fail :out_of_turn }
  if row.size != source.row_bytes() { fail :wrong_size(source.row_bytes()) }
  @take_in(source, (edit slot) => slot.copy_from(row))
}

// Takes the row that's ready, by copying it into `row`.
pub fn Pipeline.pull(edit self, output: Stage, edit row: [u8]) fails BadRow {
  claim never allocates
  claim if fails { self == old self }

  :ready(ready, y) = @status() else fail :out_of_turn
  if ready != output { fail :out_of_turn }
  if row.size != output.row_bytes() { fail :wrong_size(output.row_bytes()) }
  row.copy_from(@rings[output.number].row(y))
  @end_turn()
}

// Runs to the end with no copying. `read` sets every byte of a source's row y, and `write` gets
// each finished row. After a failure, another call carries on from the row that failed.
pub fn Pipeline.run<E>(
  edit self,
  read: fn(Stage, Size, edit [u8]) fails E | BadRow,
  write: fn(Stage, Size, [u8]) fails E | BadRow,
) fails E | BadRow {
  claim if succeeds {
    every stage in @schedule.stages { stage.made == stage.height }
  }

  loop {
    decreases @schedule.rows_left()

    match @status() {
      :needs(source, y) => @take_in(source, (edit slot) => read(source, y, edit slot))
      :ready(output, y) => {
        write(output, y, @rings[output.number].row(y))
        @end_turn()
      }
      :done => return
    }
  }
}

// A failure may spoil the ring's oldest row, but by this turn nothing needs that one.
fn Pipeline.take_in<E>(edit self, source: Stage, fill: fn(edit [u8]) fails E | BadRow)
    fails E | BadRow {
  y = @rings[source.number].written
  @rings[source.number].write((edit slot) => {
    fill(edit slot)
    if pixel.find_invalid(slot) is some(x) { fail BadRow.not_premultiplied(x, y) }
  })

  @end_turn()
}

// Ends a source's or an output's turn, and runs the filters until it's the caller's turn again.
fn Pipeline.end_turn(edit self) {
  claim terminates
  claim 0 <= @schedule.rows_left() < (old @schedule).rows_left()

  @schedule.advance()
  while @schedule.turn is some(number) and @nodes[number].operation.is_filter() {
    decreases @schedule.rows_left()

    y = @schedule.stages[number].made
    operation = @nodes[number].operation
    edit workspace = @workspaces[number]
    @rings.edit_item(number, (edit earlier, edit ring, edit _) => {
      ring.write_below(
        (above, edit out) => workspace.make_row(operation, y, earlier, above, edit out)
      )
    })

    @schedule.advance()
  }
}
