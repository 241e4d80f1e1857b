import ./controller { change, snapshot, trace_of }

// Gives each row's time, with ~ if it's uncertain, and its blocks, with block 1 on the right.
fn outline(trace: [u8]) -> Text {
  rows = rows_of(trace) else return "nothing"
  rows
    .map(row => {
      mark = if row.point.time.is_uncertain { "~" } else { "" }
      blocks = row.occupancy.map(known => known.bits.to_radix(2, 4)) else "????"
      "{mark}{row.point.time.ms} {blocks}"
    })
    .join(", ")
}

fn faults(trace: [u8]) -> List<Fault> {
  rows = rows_of(trace) else return []
  rows.filter_map(row => if row.cause is :fault(fault) { fault } else { none })
}

// A train moves from block 1 to block 3, as the counter rolls over.
const ride: List<Record> = [
  snapshot(10, 65_000, 0b0001),
  change(11, 65_500, 2, :occupied),
  change(12, 464, 1, :clear),
  change(13, 964, 3, :occupied),
  snapshot(14, 1464, 0b0110),
  change(15, 1964, 2, :clear),
  snapshot(16, 3464, 0b0100),
]

test "a whole trace has a row for each change, and one for its end" {
  expect outline(trace_of(ride)) == "0 0001, 500 0011, 1000 0010, 1500 0110, 2500 0100, 4000 0100"
  expect faults(trace_of(ride)).is_empty()
}

test "time runs on over many rollovers" {
  records = List.filled_by(1001, i => snapshot(u32(i), u16.wrap(i * 2000), 0))
  expect outline(trace_of(records)) == "0 0000, 2000000 0000"
}

test "a missing record makes all unknown from the record before it to the next snapshot" {
  trace = trace_of(ride[..2]) + trace_of(ride[3..])
  expect outline(trace) == "0 0001, 500 0011, 500 ????, 2000 0110, 2500 0100, 4000 0100"
  expect faults(trace) == [:broken(:short_gap(continuity.Missing { first: 12, last: 12 }))]
}

test "so does a damaged record" {
  var trace = trace_of(ride)
  trace[each(48..72)] ^= 0x10
  expect outline(trace) == "0 0001, 500 0011, 500 ????, 500 ????, 2000 0110, 2500 0100, 4000 0100"
  expect faults(trace)[0] == :unreadable(48, 24)
}

test "so do stray bytes, even if no sequence number is missing" {
  trace = concat([trace_of(ride[..2]), "x", trace_of(ride[2..])])
  expect outline(trace) == "0 0001, 500 0011, 500 ????, 2000 0110, 2500 0100, 4000 0100"
}

test "nothing is known before the first snapshot" {
  expect outline(trace_of(ride[1..])) == "0 ????, 1500 0110, 2000 0100, 3500 0100"
  expect outline(trace_of(ride[1..3])) == "0 ????, 500 ????"
  expect faults(trace_of(ride[1..])).is_empty()
}

test "damage before the first record and after the last" {
  trace = concat(["abc", trace_of(ride[..2]), [u8(0xff); 24]])
  expect outline(trace) == "0 ????, 0 0001, 500 0011, 500 0011, 500 ????"
  expect faults(trace) == [:unreadable(0, 3), :unreadable(51, 24)]
}

test "a cut keeps all that came before it" {
  trace = copy trace_of(ride)[..each(73..96)]
  expect outline(trace) == "0 0001, 500 0011, 1000 0010, 1000 0010, 1000 ????"
  expect faults(trace) == [:cut_off(72)]
}

test "times stay uncertain after a long gap, even past a snapshot or a short gap" {
  trace = trace_of([
    snapshot(0, 0, 0b0001),
    snapshot(100, 700, 0b0010),
    change(101, 800, 3, :occupied),
    snapshot(103, 900, 0b0100),
  ])
  expect outline(trace) == "0 0001, 0 ????, ~700 0010, ~800 0110, ~800 ????, ~900 0100, ~900 0100"
}

test "time runs on across a restart" {
  trace = trace_of([
    snapshot(5, 9000, 0b0001),
    snapshot(6, 10_000, 0b0001),
    Record { ..snapshot(0, 40, 0b0001), boot: 2 },
  ])
  expect outline(trace) == "0 0001, 1000 ????, ~1040 0001, ~1040 0001"
}

test "there's no timeline without an intact record" {
  expect outline(trace_of(ride)[..each(0..24)]) == "nothing"
}

test "a snapshot that contradicts the changes makes all unknown since the snapshot before" {
  trace = trace_of(ride[..6]) + trace_of([snapshot(16, 3464, 0b1100)])
  expect outline(trace) == "0 0001, 500 0011, 1000 0010, 1500 0110, 2000 ????, 4000 1100, 4000 1100"
  expect faults(trace) == [:contradicted(16)]
}

test "so does a change to the state that a block is already in" {
  var records = copy ride
  records[2] = change(12, 464, 2, :occupied)
  trace = trace_of(records)
  expect outline(trace) == "0 0001, 0 ????, 2000 0110, 2500 0100, 4000 0100"
  expect faults(trace) == [:contradicted(12)]
}

test "a record is stale unless it's less than half the sequence numbers ahead" {
  last: u32 = each(7, 2_147_483_648, 4_294_967_295)
  step: u32 = each(0, 1, 2_147_483_647, 2_147_483_648, 4_294_967_295)
  trace = trace_of([snapshot(last, 0, 0b0001), snapshot(last +% step, 500, 0b0001)])
  expect (faults(trace) == [:stale(24, 1)]) == (step is not 1 | 2_147_483_647)
}

test "a stale record doesn't move the mark that later ones are held to" {
  trace = trace_of([0, 4, 1, 2, 3, 4, 5].map(at => ride[at]))
  expect faults(trace)[1..] == [:stale(48, 4)]
  expect outline(trace) == "0 0001, 0 ????, 2000 0110, 2000 ????, 2500 ????"
}

test "stale records on either side of one that's used get a row each" {
  trace = trace_of([0, 0, 1, 1, 2].map(at => ride[at]))
  expect faults(trace) == [:stale(24, 1), :stale(72, 1)]
}

test "stray bytes before a last stale record follow the last intact record too" {
  trace = concat([trace_of(ride[..2]), "x", trace_of(ride[..1]), [u8(0xff); 24]])
  expect outline(trace) == "0 0001, 500 0011, 500 0011, 500 ????, 500 ????, 500 ????"
  expect faults(trace) == [:unreadable(48, 1), :stale(49, 1), :unreadable(73, 24)]
}

test "a stale record excuses a contradiction" {
  trace = trace_of(ride[..2] + [ride[0], snapshot(12, 464, 0b1000)])
  expect outline(trace) == "0 0001, 500 0011, 500 ????, 1000 1000, 1000 1000"
  expect faults(trace) == [:stale(48, 1)]
}

test "stale records that overlap share a row" {
  overlapped = trace_of([change(2, 68, 1, :clear)])
  newest = trace_of([snapshot(3, 100, 0b0000)])
  expect faults(concat([newest, overlapped[..23], overlapped])) == [:stale(24, 2)]
}

test "a record that lost a last byte of R doesn't hide the next record" {
  overlapped = trace_of([change(2, 68, 1, :clear)])
  expect overlapped[23] == 'R'
  trace = concat([
    trace_of([snapshot(1, 0, 0b0001)]),
    overlapped[..23],
    trace_of([change(3, 2000, 2, :occupied)]),
  ])
  expect outline(trace) == "0 0001, 68 0000, 2000 0010, 2000 0010"
}

test "nor does one that lost a last RT or RTC" {
  (lost, sequence): (Int, u32) = each((2, 43_319), (3, 1_728_702))
  overlapped = trace_of([change(sequence, 68, 1, :clear)])
  expect overlapped[24 - lost..] == "RTC".bytes[..lost]
  trace = concat([
    trace_of([snapshot(sequence - 1, 0, 0b0001)]),
    overlapped[..24 - lost],
    trace_of([change(sequence + 1, 2000, 2, :occupied)]),
  ])
  expect outline(trace) == "0 0001, 68 0000, 2000 0010, 2000 0010"
}

test "the end of one record and the start of the next don't make a third" {
  // These blocks spell the start of a snapshot, and the sequence number serves as its checksum.
  first = Record { ..snapshot(944_067_338, 0, 0x4053_5452), block_count: 64, boot: 7 }
  second = Record { ..first, sequence: first.sequence + 1, counter: 1000 }
  trace = trace_of([first, second])
  expect record.decode(trace[12..36]) is not none

  blocks = "1000000010100110101010001010010"
  expect outline(trace) == "0 {blocks}, 1000 {blocks}"
  expect outline(trace[..each(36..48)]) == "0 {blocks}, 0 {blocks}, 0 ????"
}
