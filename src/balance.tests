import random

test "a point closes its gap, and stops at one that pulls back as hard" {
  expect settle([3, -3], [Gap { behind: 0, ahead: 1, room: 7 }]) == [7, 0]
}

fn is_allowed(moves: [i128], gaps: [Gap]) -> Bool {
  gaps.all(gap => moves[gap.behind] - moves[gap.ahead] <= gap.room)
}

// For costs of this kind, a place is the best of all if no set of points gains by moving one step.
test "no set of points could do better by moving" (seed: u32) {
  var rng = random.new(seed), pulls = List.filled(7, i128(0)), gaps = List<Gap>()
  for _ in 0..rng.below(20) {
    (behind, ahead, pull) = (rng.below(7), rng.below(7), rng.below(3) * rng.below(50))
    gaps.push(Gap { behind, ahead, room: rng.below(10) })
    pulls[behind] += pull
    pulls[ahead] -= pull
  }

  moves = settle(pulls, gaps).map(move => i128(move))
  expect is_allowed(moves, gaps)
  for set in 0..1 << 7 {
    steps = List.filled_by(7, point => (set >> point) & 1)
    if is_allowed(List.filled_by(7, point => moves[point] + steps[point]), gaps) {
      expect List.filled_by(7, point => Int(pulls[point]) * steps[point]).sum() <= 0
    }
  }
}
