import ./delays { first_guess }

// Returns each turn as a stage and its row.
fn turns(links: [Link], heights: [Size]) -> List<(Int, Int)> {
  var schedule = Schedule.new(first_guess(heights.map(_ => 4), links), heights)
  var taken = List<(Int, Int)>()
  while schedule.turn is some(stage) {
    taken.push((stage, schedule.stages[stage].made))
    schedule.advance()
  }

  taken
}

test "a stage follows its input by the reach of its window, and then finishes alone" {
  links = [Link { producer: 0, reader: 1, window: Window { above: 1, below: 1 } }]
  expect turns(links, [3, 3]) == [(0, 0), (0, 1), (1, 0), (0, 2), (1, 1), (1, 2)]
}

test "a reduction runs after each block, even a short last one" {
  links = [Link { producer: 0, reader: 1, window: Window { step: 2, below: 1 } }]
  expect turns(links, [3, 2]) == [(0, 0), (0, 1), (1, 0), (0, 2), (1, 1)]
}

test "no time is spent on ticks when nothing is due" {
  window = Window { step: 1 << 24, below: (1 << 24) - 1 }
  links = [Link { producer: 0, reader: 1, window }, Link { producer: 1, reader: 2, window }]
  expect turns(links, [1, 1, 1]) == [(0, 0), (1, 0), (2, 0)]
}

expect turns([], []) == []

// A stage that reads an earlier one. If another is given, it also reads that, if it can keep pace.
data Reader { input: u8, other: u8?, step: SmallStep, radius: SmallRadius }
type SmallStep = Int where 1 <= it <= 2
type SmallRadius = Int where 0 <= it <= 3
type Readers = List<Reader> where it.size <= 6

test "every row of every ring is needed at some point" (readers: Readers) {
  var links = List<Link>(), scales: List<Int> = [1]
  for index, reader in readers {
    window = Window {
      step: reader.step,
      above: reader.radius,
      below: reader.radius + reader.step - 1,
    }

    input = Int(reader.input) % scales.size
    links.push(Link { producer: input, reader: index + 1, window })
    other = Int(reader.other else reader.input) % scales.size
    if scales[other] == scales[input] {
      links.push(Link { producer: other, reader: index + 1, window })
    }

    scales.push(scales[input] * reader.step)
  }

  // Watch how far back each stage's rows are read, in pictures that outlast every delay.
  timetable = first_guess(scales.map(scale => 64 / scale), links)
  var schedule = Schedule.new(timetable, scales.map(scale => 1024 / scale))
  var most_needed = List.filled(scales.size, 0)
  while schedule.turn is some(stage) {
    for link in links.filter(link => link.reader == stage) {
      top = max(schedule.stages[stage].made * link.window.step - link.window.above, 0)
      needed = schedule.stages[link.producer].made - top
      most_needed[link.producer] = max(most_needed[link.producer], needed)
    }

    schedule.advance()
  }

  expect most_needed == timetable.timings.map(timing => timing.ring_rows)
}
