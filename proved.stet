// Claims about `run` that depend on the closures it's given. They're made here, for two that end.

import ./src/pipeline { BadRow, Pipeline }

// A run ends, on any number of cores, and only its caller's closures can make it panic.
pub fn run_ends(edit pipeline: Pipeline, pattern: [u8]) -> u8 fails BadRow {
  claim terminates
  claim never panics

  var last: u8 = 0
  pipeline.run(
    read: (_, _, edit row) => {
      for i in 0..min(row.size, pattern.size) { row[i] = pattern[i] }
    },
    write: (_, _, row) => { last = row.last() else 0 },
  )

  last
}
