test "a color above its alpha is found in any channel and any place" {
  var row = List.filled(4 * 19, u8(100))
  expect find_invalid(row) is none
  x = each(0..19)
  row[4 * x + each(0..3)] = 101
  expect find_invalid(row) == x
}
