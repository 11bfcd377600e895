expect to_patterns(from_dots("125-42-0-78") else []) == "⠓⠊\u{2800}⣀"
expect to_dots(0b111000) == "456"

test "every cell reads back from its pattern and from its dots" {
  cell = u8(each(0..256))
  expect from_patterns(to_patterns([cell])) == [cell]
  expect from_dots(to_dots(cell)) == [cell]
}

test "anything else isn't a cell" {
  expect from_dots(each("", "9", "11", "10", "1-", "-1", "1 2", "a")) is none
  expect from_patterns(each("a", "⠁ ⠁", "\u{27ff}", "\u{2900}")) is none
}
