import ./controller { snapshot }

fn at(sequence: u32, counter: u16) -> Record { snapshot(sequence, counter, 0) }

test "the next record, on time" {
  expect break_between(at(7, 100), at(8, each(100, 101, 2100))) is none
  expect break_between(at(7, 100), at(8, each(2101, 99))) == :overdue
}

test "the counter and the sequence number roll over" {
  expect break_between(at(4_294_967_295, 65_535), at(0, 0)) is none
  expect elapsed_ms(at(7, 65_535), at(8, 0)) == 1
  expect break_between(at(4_294_967_294, 65_000), at(1, 10))
    == :short_gap(Missing { first: 4_294_967_295, last: 0 })
}

test "a gap is long once a whole rollover fits in it" {
  expect break_between(at(0, 0), at(32, 0)) == :short_gap(Missing { first: 1, last: 31 })

  // 33 steps take at most 66,000 ms, which is a rollover and 464 ms.
  expect break_between(at(0, 0), at(33, 464)) == :long_gap(Missing { first: 1, last: 32 })
  expect break_between(at(0, 0), at(33, 465)) == :short_gap(Missing { first: 1, last: 32 })
  expect break_between(at(0, 0), at(2_147_483_647, 65_535)) is :long_gap(_)
}

test "a gap can't excuse more time than its records could cover" {
  expect break_between(at(0, 0), at(2, 4000)) == :short_gap(Missing { first: 1, last: 1 })
  expect break_between(at(0, 0), at(2, 4001)) == :overdue
}

test "a restart is noticed even if the sequence numbers line up" {
  later = Record { ..at(8, 300), boot: 2 }
  expect break_between(at(7, 100), later) == :restarted
  expect elapsed_ms(at(7, 100), later) == 300
}

test "after a restart, the whole of the new counter has passed" {
  counter: u16 = each(0, 4096, 50_000, 65_535)
  expect elapsed_ms(at(7, each(0, 60_000)), Record { ..at(0, counter), boot: 2 }) == counter
}

test "a different number of blocks" {
  expect break_between(at(7, 100), Record { ..at(8, 300), block_count: 5 }) == :block_count_changed
}

test "only a short gap keeps the time" (found: Break) {
  expect found.loses_time() == (found is not :short_gap(_))
}
