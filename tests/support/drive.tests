// Takes a pipeline that has no memory to spare from start to end, in either of the two ways.

import rowpipe { Pipeline, Plan, Stage }

// The rows that each source was asked for, in order, and all the bytes of each output.
pub data Traffic { asked: Map<Stage, List<Int>> = Map(), delivered: Map<Stage, List<u8>> = Map() }

// Each of an output's rows has to come once, in order.
fn add_row(edit delivered: Map<Stage, List<u8>>, output: Stage, y: Int, row: [u8]) {
  edit bytes = delivered.get_or_insert(output, [])
  expect bytes.size == y * row.size
  bytes.extend(row)
}

pub fn by_run(plan: Plan, draw: fn(Stage, Int, edit [u8])) -> Traffic {
  var pipeline = Pipeline.new(plan, budget: plan.bytes), traffic = Traffic {}
  pipeline.run(
    read: (source, y, edit row) => {
      draw(source, y, edit row)
      traffic.asked.get_or_insert(source, []).push(y)
    },
    write: (output, y, row) => add_row(edit traffic.delivered, output, y, row),
  )

  traffic
}

// Pushes and pulls the rows. Each source's row is refused once before it's supplied.
pub fn by_hand(plan: Plan, draw: fn(Stage, Int, edit [u8])) -> Traffic {
  var pipeline = Pipeline.new(plan, budget: plan.bytes), traffic = Traffic {}
  loop {
    match pipeline.status() {
      :needs(source, y) => {
        var row = [u8(255), 255, 255, 0].repeat(source.width)
        expect pipeline.push(source, row) fails :not_premultiplied(0, _)
        draw(source, y, edit row)
        pipeline.push(source, row)
        traffic.asked.get_or_insert(source, []).push(y)
      }
      :ready(output, y) => {
        var row = List.filled(output.row_bytes(), u8(0))
        pipeline.pull(output, edit row)
        add_row(edit traffic.delivered, output, y, row)
      }
      :done => return traffic
    }
  }
}
