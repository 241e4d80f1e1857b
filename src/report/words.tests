test "times are exact to the millisecond" {
  expect time_text(Time { ms: 0, is_uncertain: false }) == "0:00:00.000"
  expect time_text(Time { ms: 3_723_045, is_uncertain: true }) == "~1:02:03.045"
  expect time_text(Time { ms: 363_599_999, is_uncertain: false }) == "100:59:59.999"
}

test "each other fault has its own words" {
  expect fault_text(:unreadable(48, 1)) == "1 unreadable byte at offset 48"
  expect fault_text(:stale(9600, 1200)) == "1,200 late or repeated records at offset 9600, left out"
  expect fault_text(:cut_off(72)) == "the file is cut off in the record at offset 72"
  expect fault_text(:contradicted(9)) == "record 9 shows that a change went unrecorded"
  expect break_text(:overdue) == "the next record is overdue"
  expect break_text(:restarted) == "the controller restarted"
}
