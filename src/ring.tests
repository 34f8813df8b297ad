fn Ring.write<E>(edit self, fill: fn(edit [u8]) fails E) fails E {
  @fill_next(fill)
  @count_row()
}

test "a ring holds exactly its last rows" {
  height = each(1..5)
  var ring = Ring.new(height, 3)
  for y in 0..12 {
    ring.write((edit row) => row.fill(u8(y)))

    for other in -2..14 {
      is_recent = other >= 0 and y - height < other <= y
      expect ring.holds(other) == is_recent
      if is_recent { expect ring.row(other) == [u8(other); 3] }
    }
  }
}

data Unreadable {}

test "a row that couldn't be filled can be written again" {
  var ring = Ring.new(2, 1)
  ring.write((edit row) => row.fill(1))
  expect ring.write((edit _) => fail Unreadable {}) fails Unreadable {}
  ring.write((edit row) => row.fill(2))
  expect ring.written == 2 and ring.row(0) == [1] and ring.row(1) == [2]
}

test "a row is written with the last one at hand" {
  height = each(1..5)
  var ring = Ring.new(height, 2)
  for y in 0..12 {
    ring.write_below((above, edit row) => {
      expect (above is none) == (height == 1)
      last = if above is some(other) { copy other } else { copy row }
      expect last == [u8(y); 2]
      row.fill(u8(y + 1))
    })
  }
}
