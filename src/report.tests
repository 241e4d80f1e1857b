import ./controller { change, snapshot, trace_of }
import ./page
import ./record { Record }
import ./report/words { cause_text }
import ./timeline { Time }
import ./track { Occupancy }

fn below_legend(rows: [Row]) -> Text {
  page.printed(rows).trim_prefix(legend(Request {})).trim_prefix("\n")
}

fn table_of(records: [Record]) -> Text {
  below_legend(timeline.rows_of(trace_of(records)) else panic("a test gives some records"))
}

fn number_in(digits: Str) -> Int { digits.parse_digits(10) else panic("{digits} is a number") }

fn read_time(text: Str) -> Time {
  [hours, minutes, rest] = text.trim_prefix("~").split(':').list() else panic("{text} is a time")
  [seconds, ms] = rest.split('.').list() else panic("{text} has milliseconds")
  expect (minutes.size, seconds.size, ms.size) == (2, 2, 3)
  expect number_in(minutes) < 60 and number_in(seconds) < 60
  Time {
    ms: ((number_in(hours) * 60 + number_in(minutes)) * 60 + number_in(seconds)) * 1000
      + number_in(ms),
    is_uncertain: text.starts_with("~"),
  }
}

// Where each word of the line ends, which is how the columns are lined up.
fn word_ends(line: Str) -> List<Int> {
  var ends = List<Int>()
  for at, byte in line.bytes {
    if byte != ' ' and (line.get(at + 1) else ' ') == ' ' { ends.push(at) }
  }

  ends
}

// Reads the printed table as a technician would, by the heading that's above each row.
fn expect_reads_back(rows: [Row]) {
  text = below_legend(rows)
  var heading_line = "", rows_read = 0
  for line in text.lines() {
    if line.is_empty() { continue }
    if line.trim().starts_with("time") {
      heading_line = line
      continue
    }

    row = rows[rows_read]
    count = row.point.block_count
    words = line.words().list()
    expect heading_line.words().list().join(" ")
      == "time record {List.filled_by(count, i => "{i + 1}").join(" ")}"
    expect word_ends(line)[..count + 2] == word_ends(heading_line)
    expect read_time(words[0]) == row.point.time
    expect number_in(words[1]) == row.point.sequence

    // The lowest bit comes first.
    digits = row.occupancy.map(known => known.bits.to_radix(2, 64)) else "?".repeat(64)
    marks = digits.replace("1", "#").replace("0", ".").bytes.reversed()
    expect words[2..count + 2].join("").bytes == marks[..count]
    expect words[count + 2..].join(" ") == cause_text(row.cause, Request {})
    if row.cause is :change(block, state) {
      expect line.ends_with("  block {block} {if state is :clear { "clear" } else { "occupied" }}")
    }

    rows_read += 1
  }

  expect rows_read == rows.size
}

type NonNegativeRow = Row where it.point.time.ms >= 0

test "any rows read back from the printed table" (rows: List<NonNegativeRow>) {
  expect_reads_back(rows.map(row => row))
}

test "each block of each size of ride has its own column" {
  block_count = each(1..=64)
  var rows = List<Row>()
  for block in 1..=block_count {
    time = Time { ms: block * 7_654_321, is_uncertain: block > 40 }
    point = timeline.Point { time, sequence: u32(block * 67_000_000), block_count }
    bit = u64(1) << (block - 1)
    rows.push(Row { point, occupancy: Occupancy { bits: bit }, cause: :change(block, :occupied) })
    rows.push(Row { point, occupancy: Occupancy { bits: ~bit }, cause: :change(block, :clear) })
    rows.push(Row { point, occupancy: none, cause: :fault(:contradicted(9)) })
  }

  expect_reads_back(rows)
}

test "gaps, short and long" {
  records = [
    snapshot(1, 0, 0b1001),
    change(2, 250, 2, :occupied),
    snapshot(4, 2000, 0b0010),
    snapshot(10_000_000, 3000, 0b0100),
    change(10_000_001, 3001, 3, :clear),
  ]
  expect table_of(records) == """
            time    record  1 2 3 4
     0:00:00.000         1  # . . #  snapshot
     0:00:00.250         2  # # . #  block 2 occupied
     0:00:00.250         2  ? ? ? ?  record 3 is missing
     0:00:02.000         4  . # . .  snapshot
     0:00:02.000         4  ? ? ? ?  records 5 to 9999999 are missing and could hide a rollover, so later times are uncertain
    ~0:00:03.000  10000000  . . # .  snapshot
    ~0:00:03.001  10000001  . . . .  block 3 clear
    ~0:00:03.001  10000001  . . . .  last intact record

    """
}

test "a new number of blocks gets a new heading" {
  records = [change(1, 0, 1, :clear), Record { ..snapshot(2, 5, 0b10_0000_0001), block_count: 10 }]
  expect table_of(records) == """
            time  record  1 2 3 4
     0:00:00.000       1  ? ? ? ?  no snapshot yet
     0:00:00.000       1  ? ? ? ?  the number of blocks changed, so later times are uncertain

            time  record   1  2  3  4  5  6  7  8  9 10
    ~0:00:00.005       2   #  .  .  .  .  .  .  .  .  #  snapshot
    ~0:00:00.005       2   #  .  .  .  .  .  .  .  .  #  last intact record

    """
}
