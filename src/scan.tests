import ./controller { change, encode, snapshot }

const first = snapshot(1, 0, 0b0001)
const second = change(2, 500, 2, :occupied)

test "records are found one after another" {
  trace = encode(first) + encode(second)
  expect next_record(trace, 0) == Found { offset: 0, record: first }
  expect next_record(trace, 24) == Found { offset: 24, record: second }
  expect next_record(trace, 48) is none
}

test "a record is found after any noise" (noise: List<u8>) {
  expect next_record(noise + encode(first), 0) == Found { offset: noise.size, record: first }
}

test "a record that lost its end doesn't swallow the next one" {
  kept = each(0..record_size)
  expect next_record(concat([encode(first)[..kept], encode(second)]), 0)
    == Found { offset: kept, record: second }
}

test "part of a record isn't one" {
  expect next_record(encode(first)[..each(0..record_size)], 0) is none
}
