test "a row's leftmost cell is its lowest bit" {
  column = each(0..row_width)
  expected = U128 { low: 1 }.shl(column)
  expect row_where(each_column => each_column == column) == expected
  expect parse_frame(".".repeat(column) + "#") == [expected]
}

test "a drawing has a row for each line, even a blank one" {
  expect parse_frame("") == []
  expect parse_frame("#.#\r\n\n.#\n") == [U128 { low: 0b101 }, u128.zero, U128 { low: 0b10 }]
  expect parse_frame("#".repeat(128)) == [u128.max_value]
}

test "a drawing is refused if it's too wide or has an unknown symbol" {
  expect parse_frame("#\n" + ".".repeat(129)) fails :too_wide(1)
  expect parse_frame("##\n#.o") fails :unknown_symbol(1, 2)
  expect parse_frame("#é") fails :unknown_symbol(0, 1)
  expect "{DrawingError.too_wide(1)}" == "row 1 has more than 128 cells"
  expect "{DrawingError.unknown_symbol(1, 2)}" == "row 1 has an unknown symbol in column 2"
}
