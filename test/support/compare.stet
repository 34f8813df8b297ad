// Runs a scene's plan, and panics unless every row is that of its whole pictures.

import random
import rowpipe { Pipeline, Plan }
import ./scene { Scene }

data Interruption {}

// Some reads and writes fail, and a read that does leaves rubbish in its row.
// `rows` has the first that each source is asked for, and the one after its last.
pub fn check_run_of(rows: [(Int, Int)], scene: Scene, plan: Plan, seed: Int) {
  var pipeline = Pipeline.new(plan, budget: plan.bytes) catch e { panic("{e}") }
  var rng = random.new(u64(seed)), next_rows = List.filled(scene.pictures.size, 0)
  for at, source in scene.sources { next_rows[source.number] = rows[at].0 }
  var rows_written = List.filled(scene.pictures.size, 0), was_interrupted = false
  while pipeline.status() is not :done {
    pipeline.run(
      read: (source, y, edit row) => {
        if rng.below(8) == 0 {
          row.fill(7)
          fail Interruption {}
        }

        if y != next_rows[source.number] { panic("graph {seed} asked for row {y} out of turn") }
        row.copy_from(scene.pictures[source.number].row(y))
        next_rows[source.number] += 1
      },
      write: (output, y, row) => {
        if seed % 2 == 0 and y % 5 == 1 and not was_interrupted {
          was_interrupted = true
          fail Interruption {}
        }

        was_interrupted = false
        if y != rows_written[output.number] or row != scene.pictures[output.number].row(y) {
          panic("row {y} of stage {output.number} of graph {seed} is wrong")
        }

        rows_written[output.number] += 1
      },
    ) catch e {
      match e {
        Interruption(_) => {}
        rowpipe.BadRow(bad) => panic("{bad}")
      }
    }
  }

  if scene.outputs.any(output => rows_written[output.number] != output.height) {
    panic("graph {seed} left rows out")
  }

  if scene.sources.map(source => next_rows[source.number]) != rows.map(range => range.1) {
    panic("graph {seed} stopped reading at the wrong row")
  }
}

pub fn check_run(scene: Scene, plan: Plan, seed: Int) {
  check_run_of(scene.sources.map(source => (0, Int(source.height))), scene, plan, seed)
}
