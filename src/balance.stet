// Finds where points on a line come to rest, when some are drawn together and can't pass each
// other. That's where the gaps' forces, times the room that's left in them, add up to the least.
//
// This is the network simplex method, since the problem is the dual of a minimum-cost flow. std's
// flows have only 32-bit costs.

import ./pace { Tick, as_tick }
import ./refusal { Refusal }

// The point `behind` can gain `room` on the one `ahead`, and `force` draws the two together.
pub data Gap { behind: Size, ahead: Size, room: Tick, force: i128 = 0 } where room >= 0, force >= 0

// Returns how much later each point comes to rest. The gaps that have a force mustn't form a loop.
pub fn settle(count: Size, take gaps: List<Gap>) -> List<Tick> fails Refusal {
  total = gaps.size
  var forest = Forest.new(count, gaps)

  // This goes round the gaps a block at a time, and shuts the one that's been overrun the most.
  block = total.isqrt() + 1
  var next = 0, found_clear = 0
  while found_clear < total {
    var worst = next
    for _ in 0..block {
      if forest.room_in(next) < forest.room_in(worst) { worst = next }
      next = (next + 1) % total
    }

    if forest.room_in(worst) < 0 {
      forest.shut(worst)
      found_clear = 0
    } else {
      found_clear += block
    }
  }

  forest.points.map(point => point.move)
}

// The gaps that are shut join the points into trees. Only those gaps bear any force.
type Forest { gaps: List<Gap>, points: List<Point> }

// `shut` has all of the point's gaps that are, and `stem` is the one that leads to its tree's root.
data Point { shut: List<Size> = [], stem: Size? = none, depth: Size = 0, move: Tick = 0 }

fn Gap.other(self, point: Size) -> Size {
  if point == @behind { @ahead } else { @behind }
}

fn Forest.new(count: Size, take gaps: List<Gap>) -> Forest fails Refusal {
  var forest = Forest { gaps, points: List.filled(count, Point {}) }
  for number in 0..forest.gaps.size {
    if forest.gaps[number].force > 0 { forest.join(number) }
  }

  for point in reverse 0..count {
    if forest.points[point].stem is none { forest.hang(point, none) }
  }

  forest
}

fn Forest.room_in(self, number: Size) -> i128 {
  gap = @gaps[number]
  gap.room + @points[gap.ahead].move - @points[gap.behind].move
}

fn Forest.join(edit self, number: Size) {
  for point in [@gaps[number].behind, @gaps[number].ahead] { @points[point].shut.push(number) }
}

fn Forest.open(edit self, number: Size) {
  for point in [@gaps[number].behind, @gaps[number].ahead] {
    @points[point].shut.retain(other => other != number)
  }
}

// Hangs a point from this gap, or makes it a root. All that's joined to it moves with it.
fn Forest.hang(edit self, first: Size, first_stem: Size?) fails Refusal {
  var waiting: List<(Size, Size?)> = [(first, first_stem)]
  while waiting.pop() is some((point, stem)) {
    @points[point].stem = stem
    if stem is some(number) {
      gap = @gaps[number]
      parent = gap.other(point)
      @points[point].depth = @points[parent].depth + 1
      @points[point].move =
        as_tick(@points[parent].move + if point == gap.behind { gap.room } else { -gap.room })
    }

    for number in @points[point].shut {
      if number != stem { waiting.push((@gaps[number].other(point), number)) }
    }
  }
}

// A gap on the way round a loop. If it opens, the point `loose` is cut off from the root.
data Step { gap: Size, is_against: Bool, loose: Size }

// Shuts a gap that's been overrun. If that closes a loop, force goes round it until another opens.
fn Forest.shut(edit self, number: Size) fails Refusal {
  (steps, is_loop) = @way_round(@gaps[number])

  // Opening the last of the weakest gaps keeps the search from going round in circles.
  var force = if is_loop { i128.max_value() } else { 0 }, weakest: Step? = none
  for step in steps {
    if step.is_against and @gaps[step.gap].force <= force {
      (force, weakest) = (@gaps[step.gap].force, step)
    }
  }

  for step in steps {
    @gaps[step.gap].force += if step.is_against { -force } else { force }
  }

  @gaps[number].force = force
  if weakest is some(step) { @open(step.gap) }
  @join(number)
  @hang(weakest?.loose else @gaps[number].behind, number)
}

// Returns the stems down to the point behind this gap, and then those up from the one ahead. They
// start and end where the two ways meet, or at two roots. It also returns whether they meet.
fn Forest.way_round(self, gap: Gap) -> (List<Step>, Bool) {
  var steps = List<Step>(), up = List<Step>(), behind = gap.behind, ahead = gap.ahead
  while behind != ahead {
    if @points[behind].depth >= @points[ahead].depth {
      stem = @points[behind].stem else break
      steps.push(Step { gap: stem, is_against: @gaps[stem].behind == behind, loose: gap.behind })
      behind = @gaps[stem].other(behind)
    } else {
      stem = @points[ahead].stem else panic("a root is deeper than no other point")
      up.push(Step { gap: stem, is_against: @gaps[stem].ahead == ahead, loose: gap.ahead })
      ahead = @gaps[stem].other(ahead)
    }
  }

  steps.reverse()
  steps.append(up)
  (steps, behind == ahead)
}
