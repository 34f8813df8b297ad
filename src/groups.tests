import ./link { Window }

fn reads(reader: Size, producer: Size) -> Link { Link { producer, reader, window: Window {} } }

test "the smaller group moves, or the reader's in a tie, and a loop moves nothing" {
  var groups = Groups.new(4)
  expect groups.join(reads(2, 1)) == Moved { stages: [2], end: :reader }
  expect groups.join(reads(2, 0)) == Moved { stages: [0], end: :producer }
  expect groups.join(reads(1, 0)) is none
  expect groups.members == [[], [1, 2, 0], [], [3]]
}
