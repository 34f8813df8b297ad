import ./link { Step, Window }

fn reads(reader: Size, producer: Size, step: Step = 1) -> Link {
  Link { producer, reader, window: Window { step } }
}

// Returns periods that have to be whole ticks.
fn ticks(stage_count: Size, links: [Link]) -> List<Int> {
  periods = find_periods(stage_count, links)
  expect periods.all(period => period.rows == 1)
  periods.map(period => Int(period.ticks))
}

test "each reduction slows what follows it" {
  expect ticks(4, [reads(1, 0, 2), reads(2, 1), reads(3, 2, 3)]) == [1, 2, 2, 6]
}

test "a source slows down to match the reduced picture that it meets" {
  expect ticks(4, [reads(2, 0, 2), reads(3, 2), reads(3, 1)]) == [1, 2, 2, 2]
}

test "sources that are reduced by 4 and by 6 meet every 12 ticks" {
  links = [reads(2, 0, 4), reads(3, 1, 6), reads(4, 2), reads(4, 3)]
  expect ticks(5, links) == [3, 2, 12, 12, 12]
}

test "branches may reach the same speed by different routes" {
  links = [reads(1, 0, 2), reads(2, 1, 3), reads(3, 0, 6), reads(4, 2), reads(4, 3)]
  expect ticks(5, links) == [1, 2, 6, 6, 6]
}

test "branches of one picture can't meet at different speeds" {
  links = [reads(1, 0, 2), reads(2, 0, 3), reads(3, 1), reads(3, 2)]
  expect find_periods(4, links) fails :different_speeds(3)
}

test "a period that doesn't fit is refused" {
  halvings = List.filled_by(63, stage => reads(stage + 1, stage, 2))
  expect ticks(63, halvings[..62]).last() == 1 << 62
  expect find_periods(64, halvings) fails :too_large
}

test "where whole ticks wouldn't fit, a period is a fraction" {
  factors = [1 << 24, (1 << 24) - 1, (1 << 24) - 3]
  periods = find_periods(4, List.filled_by(3, stage => reads(3, stage, factors[stage])))
  expect periods == [
    Period { ticks: 1 << 24 },
    Period { ticks: 1 << 48, rows: factors[1] },
    Period { ticks: 1 << 48, rows: factors[2] },
    Period { ticks: 1 << 48 },
  ]
}
