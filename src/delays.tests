// These are of the first guess. tests/waits.tests looks at where the waits end up in a plan.

import ./link { Offset, Reach, Window }
import ./timetable { Timing }

fn reads(reader: Size, producer: Size, radius: Reach = 0) -> Link {
  Link { producer, reader, window: Window { above: radius, below: radius } }
}

fn quarters(reader: Size, producer: Size) -> Link {
  Link { producer, reader, window: Window { step: 4, below: 3 } }
}

fn rings(row_bytes: [Size], links: [Link]) -> List<Int> {
  first_guess(row_bytes, links).timings.map(timing => timing.ring_rows)
}

test "in a chain, each ring is as tall as the next stage's window" {
  links = [reads(1, 0, 2), quarters(2, 1), reads(3, 2, 1), reads(4, 3)]
  timetable = first_guess([16, 16, 4, 4, 4], links)
  expect timetable.timings.map(timing => timing.ring_rows) == [5, 4, 3, 1, 0]
  expect timetable.timings.map(timing => timing.delay) == [0, 2, 5, 9, 9]
}

test "a short branch waits for a long one" {
  // The long branch is 6 rows behind, so the source holds those and the one being joined.
  links = [reads(1, 0, 2), reads(2, 1, 2), reads(3, 2, 2), reads(4, 3), reads(4, 0)]
  expect rings([8; 5], links) == [7, 5, 5, 1, 0]
}

test "a wait is free in a ring that's tall enough already" {
  expect rings([8; 4], [reads(1, 0, 10), reads(2, 0, 1), reads(3, 1), reads(3, 2)]) == [21, 1, 1, 0]
}

test "a source that's needed late is read late" {
  timetable = first_guess([8; 4], [reads(2, 0, 10), reads(3, 2), reads(3, 1)])
  expect timetable.timings[1] == Timing { period: Period { ticks: 1 }, delay: 10, ring_rows: 1 }
}

test "a branch that's reduced waits in its narrow rows" {
  long = [reads(1, 0, 4), reads(2, 1, 4), reads(3, 2, 4), quarters(4, 3)]
  links = long.list() + [quarters(5, 0), reads(6, 4), reads(6, 5)]
  expect rings([16, 16, 16, 16, 4, 4, 4], links) == [9, 9, 9, 4, 1, 4, 0]
}

test "rings whose bytes can't be counted are refused" {
  expect first_guess([1 << 56, 1], [reads(1, 0, 100)]) fails :too_large
}

fn places(reader: Size, producer: Size, y: Offset) -> Link {
  Link { producer, reader, window: Window { down: -y }, is_piece: true }
}

test "a piece is made just in time, wherever it is" (y: Offset) {
  // Stage 3 places the blurred piece on the pan. All three are outputs.
  links = [reads(1, 0, 8), places(3, 1, y), reads(3, 2), reads(4, 1), reads(5, 2), reads(6, 3)]
  expect rings([4, 4, 400, 400, 4, 400, 400], links) == [17, 1, 1, 1, 0, 0, 0]
}

test "two frames of one picture each take their rows as they pass" (down: Offset) {
  frame = Link { producer: 0, reader: 2, window: Window { down } }
  expect rings([8; 5], [reads(1, 0), frame, reads(3, 1), reads(4, 2)]) == [1, 1, 1, 0, 0]
}

test "a piece that's placed twice waits in its own ring, even if the pan is an output" {
  (first, second) = each((100, 130), (130, 100))
  links = [places(2, 0, first), reads(2, 1), places(3, 0, second), reads(3, 2)]
  expect rings([4, 400, 400, 400, 400, 400], links.list() + [reads(4, 1), reads(5, 3)])
    == [31, 1, 1, 1, 0, 0]
}

test "an offset's ticks needn't fit in an Int" {
  slow = Link { producer: 0, reader: 1, window: Window { step: 1 << 20 } }
  links = [slow, places(2, 1, each(1 << 48, -(1 << 48)))]
  expect rings([4; 3], links) == [1, 1, 0]
}

test "nor need a filter's delay" {
  slow = List.filled_by(3, stage => Link {
    producer: stage,
    reader: stage + 1,
    window: Window { step: 1 << 20 },
  })

  radius = each(7, 8)
  expect rings([4; 5], slow + [reads(4, 3, radius)]) == [1, 1, 1, 2 * radius + 1, 0]
}
