import random

test "a force shuts its gap, unless another gap stops it first" {
  (room, gain) = each((9, 7), (4, 4))
  drawn = Gap { behind: 0, ahead: 1, room: 7, force: 3 }
  moves = settle(2, [drawn, Gap { behind: 0, ahead: 1, room }])
  expect moves[0] - moves[1] == gain
}

fn rooms(moves: [Int], gaps: [Gap]) -> List<Int> {
  gaps.map(gap => Int(gap.room) + moves[gap.ahead] - moves[gap.behind])
}

fn cost(moves: [Int], gaps: [Gap]) -> Int {
  left = rooms(moves, gaps)
  List.filled_by(gaps.size, at => left[at] * Int(gaps[at].force)).sum()
}

// For costs of this kind, a place is the best of all if no set of points gains by moving one step.
test "no set of points could do better by moving" (seed: u32) {
  var rng = random.new(seed), gaps = List<Gap>()
  for point in 1..7 {
    other = rng.below(point)
    (behind, ahead) = [(point, other), (other, point)][rng.below(2)]
    gaps.push(Gap { behind, ahead, room: rng.below(10), force: rng.below(4) * (1 + rng.below(3)) })
  }

  for _ in 0..rng.below(20) {
    gaps.push(Gap { behind: rng.below(7), ahead: rng.below(7), room: rng.below(3) * rng.below(5) })
  }

  moves = settle(7, gaps).map(move => Int(move))
  expect rooms(moves, gaps).all(room => room >= 0)
  for set in 0..1 << 7 {
    moved = List.filled_by(7, point => moves[point] + ((set >> point) & 1))
    if rooms(moved, gaps).all(room => room >= 0) { expect cost(moved, gaps) >= cost(moves, gaps) }
  }
}
