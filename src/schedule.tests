// Returns each turn as a stage and its row.
fn turns(links: [Link], heights: [Size]) -> List<(Int, Int)> {
  var schedule = Schedule.new(Timetable.new(heights.map(_ => 4), links), heights)
  var taken = List<(Int, Int)>()
  while schedule.turn is some(stage) {
    taken.push((stage, schedule.stages[stage].made))
    schedule.advance()
  }

  taken
}

test "a stage follows its input by the reach of its window, and then finishes alone" {
  links = [Link { producer: 0, reader: 1, window: Window { above: 1, below: 1 } }]
  expect turns(links, [3, 3]) == [(0, 0), (0, 1), (1, 0), (0, 2), (1, 1), (1, 2)]
}

test "a reduction runs after each block, even a short last one" {
  links = [Link { producer: 0, reader: 1, window: Window { step: 2, below: 1 } }]
  expect turns(links, [3, 2]) == [(0, 0), (0, 1), (1, 0), (0, 2), (1, 1)]
}

test "no time is spent on ticks when nothing is due" {
  window = Window { step: 1 << 24, below: (1 << 24) - 1 }
  links = [Link { producer: 0, reader: 1, window }, Link { producer: 1, reader: 2, window }]
  expect turns(links, [1, 1, 1]) == [(0, 0), (1, 0), (2, 0)]
}

expect turns([], []) == []
