import ./controller { change, snapshot, trace_of }
import ./record { Record }

// Returns what follows the legend.
fn table_of(records: [Record]) -> Text {
  rows = timeline.rows_of(trace_of(records)) else panic("a test gives some records")
  var output = List<u8>()
  write(rows, piece => output.extend(piece))
  output.utf8_lossy().trim_prefix(legend).trim_prefix("\n")
}

test "times are exact to the millisecond" {
  expect time_text(Time { ms: 0, is_uncertain: false }) == "0:00:00.000"
  expect time_text(Time { ms: 3_723_045, is_uncertain: true }) == "~1:02:03.045"
  expect time_text(Time { ms: 363_599_999, is_uncertain: false }) == "100:59:59.999"
}

test "gaps, short and long" {
  records = [
    snapshot(1, 0, 0b1001),
    change(2, 250, 2, :occupied),
    snapshot(4, 2000, 0b0010),
    snapshot(10_000_000, 3000, 0b0100),
    change(10_000_001, 3001, 3, :clear),
  ]
  expect table_of(records) == """
            time    record  1 2 3 4
     0:00:00.000         1  # . . #  snapshot
     0:00:00.250         2  # # . #  block 2 occupied
     0:00:00.250         2  ? ? ? ?  record 3 is missing
     0:00:02.000         4  . # . .  snapshot
     0:00:02.000         4  ? ? ? ?  records 5 to 9999999 are missing and could hide a rollover, so later times are uncertain
    ~0:00:03.000  10000000  . . # .  snapshot
    ~0:00:03.001  10000001  . . . .  block 3 clear
    ~0:00:03.001  10000001  . . . .  last intact record

    """
}

test "a new number of blocks gets a new heading" {
  records = [change(1, 0, 1, :clear), Record { ..snapshot(2, 5, 0b10_0000_0001), block_count: 10 }]
  expect table_of(records) == """
            time  record  1 2 3 4
     0:00:00.000       1  ? ? ? ?  no snapshot yet
     0:00:00.000       1  ? ? ? ?  the number of blocks changed, so later times are uncertain

            time  record   1  2  3  4  5  6  7  8  9 10
    ~0:00:00.005       2   #  .  .  .  .  .  .  .  .  #  snapshot
    ~0:00:00.005       2   #  .  .  .  .  .  .  .  .  #  last intact record

    """
}

test "each other fault has its own words" {
  expect fault_text(:unreadable(48, 1)) == "1 unreadable byte at offset 48"
  expect fault_text(:cut_off(72)) == "the file is cut off in the record at offset 72"
  expect fault_text(:contradicted(9)) == "record 9 shows that a change went unrecorded"
  expect break_text(:overdue) == "the next record is overdue"
  expect break_text(:out_of_order) == "the next record is repeated or out of order"
  expect break_text(:restarted) == "the controller restarted"
}
