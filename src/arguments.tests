test "a list gives each block once, in rising order" {
  expect parse_blocks("2,5-7") == [2, 5, 6, 7]
  expect parse_blocks("64,4,2-3,02,3-3") == [2, 3, 4, 64]
  expect parse_blocks("1-64")?.size == 64
}

test "a malformed list, a backward range or a block that no ride has is refused" {
  expect parse_blocks(each("", ",", "2,", ",2", "2-", "-2", "1-2-3", "+2", "2, 3", "two")) is none
  expect parse_blocks(each("3-2", "1,7-5", "0", "0-3", "65", "1-99999999999999999999")) is none
}
