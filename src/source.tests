import random

data Unreadable {}

type TestWidth = Int where 1 <= it <= 1100

test "a shared ring gets each row exactly, through clear rows, full ones and refused ones" (
  seed: u32,
  width: TestWidth,
) {
  var rng = random.new(seed), transit = List.filled(4 * width, u8(9))
  var source = Source.new(1 + rng.below(3), 4 * width, is_shared: true)
  for y in 0..30 {
    var row = List.filled(4 * width, u8(if rng.below(5) == 0 { 7 } else { 0 }))
    for _ in 0..rng.below(3) { row[4 * rng.below(width)..][..4].fill(u8(rng.below(256))) }

    // A color under a clear pixel is the mistake that a search for drawn blocks could miss.
    if rng.below(3) == 0 {
      x = rng.below(width)
      var straight = copy row
      straight[4 * x..][..4].copy_from([0, 5, 0, 0])
      var refusal: BadRow? = none
      source.take_row(edit transit, (edit slot) => slot.copy_from(straight)) catch e { refusal = e }
      expect refusal == BadRow.not_premultiplied(x, y)
    }

    if rng.below(4) == 0 {
      expect source.take_row(edit transit, (edit slot) => {
        slot.fill(3)
        fail Unreadable {}
      }) fails Unreadable {}
    }

    source.take_row(edit transit, (edit slot) => slot.copy_from(row))
    expect source.ring.row(y) == row
  }
}

expect looks_mostly_clear([0; 400]) and not looks_mostly_clear([255; 400])

test "a skipped row is clear, and keeps its place among the others" {
  var source = Source.new(each(1, 2), 400, is_shared: each(false, true)), transit = [u8(0); 400]
  var row = [u8(0); 400]
  row[each(0, 396)..].fill(7)
  for y, is_skipped in [true, false, false, true, true, true] {
    if is_skipped {
      source.skip_row()
    } else {
      source.take_row(edit transit, (edit slot) => slot.copy_from(row))
    }

    expect source.ring.row(y) == if is_skipped { [u8(0); 400] } else { row }
  }
}
