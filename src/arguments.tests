test "a list gives each block once, in rising order" {
  expect parse_blocks("2,5-7") == [2, 5, 6, 7]
  expect parse_blocks("64,4,2-3,02,3-3") == [2, 3, 4, 64]
  expect parse_blocks("1-64")?.size == 64
}

test "a malformed list, a backward range or a block that no ride has is refused" {
  expect parse_blocks(each("", ",", "2,", ",2", "2-", "-2", "1-2-3", "+2", "2, 3", "two")) is none
  expect parse_blocks(each("3-2", "1,7-5", "0", "0-3", "65", "1-99999999999999999999")) is none
}

test "a time is read to the millisecond" {
  expect parse_time("0:00:00") == 0
  expect parse_time("1:02:03.045") == 3_723_045
  expect parse_time("000000012:00:59") == 43_259_000
  expect parse_time("999999999:59:59.999") == 3_599_999_999_999_999
}

test "a malformed time is refused" {
  expect parse_time(each("", "5", "00:05", ":00:05", "0:00:00:05", "0:0:05", "0:00:5")) is none
  expect parse_time(each("0:60:00", "0:00:60", "0:000:05", "0:00:005", "0000000000:00:05")) is none
  expect parse_time("0:00:05{each(".", ".1", ".12", ".1234", ".1.2", ".+12", ",123", " ")}") is none
  expect parse_time(each("~0:00:05", "-0:00:05", "+0:00:05", " 0:00:05", "0:+1:05")) is none
}
