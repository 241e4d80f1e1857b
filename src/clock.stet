// Moves a timeline's times to the clock, given the time at which it ends.
import ./timeline { Row, Time, has_no_negative_time }

const day_ms = 86_400_000

// The first row would come before 0:00:00.000. `later_day_ms` is the time that was given, with the
// fewest whole days added that would do.
pub data TooEarly { earliest_ms: Int, later_day_ms: Int }

// Whether `rows` are the rows `unset` with the clock set to end at that time, if one is given.
pub spec fn are_set(rows: [Row], unset: [Row], ends_at: Int?) -> Bool {
  ms = ends_at else return rows == unset
  rows.size == unset.size and every i in 0..rows.size {
    is_moved(rows[i], unset[i], unset[unset.size - 1].point.time, ms)
  }
}

pub spec fn is_moved(row: Row, unset: Row, end: Time, ends_at: Int) -> Bool {
  ends_at - row.point.time.ms == end.ms - unset.point.time.ms
    and row.point.time.is_uncertain == (unset.point.time.is_uncertain or end.is_uncertain)
    and row.point.sequence == unset.point.sequence
    and row.point.block_count == unset.point.block_count
    and row.occupancy == unset.occupancy
    and row.cause == unset.cause
}

// Takes the whole timeline. Any rows below `last intact record` share its time, so the last has it.
pub fn set(edit rows: List<Row>, ends_at: Size) {
  proved require rows.size > 0, has_no_negative_time(rows)
  proved require every row in rows { row.point.time.ms <= rows[rows.size - 1].point.time.ms }

  spec length = (old rows)[(old rows).size - 1].point.time.ms
  claim if ends_at < length {
    fails TooEarly {
      earliest_ms: length,
      later_day_ms: ends_at + (length - ends_at).ceil_div(86_400_000) * 86_400_000,
    }
  } else {
    succeeds and are_set(rows, old rows, ends_at)
  }

  end = rows[rows.size - 1].point.time
  if ends_at < end.ms {
    fail TooEarly { earliest_ms: end.ms, later_day_ms: first_recurrence(ends_at, end.ms) }
  }

  // If the end is uncertain, time was lost somewhere. The rows after that are marked already, and
  // those before it are now counted back across it, so they could be wrong too.
  for edit row in rows {
    row.point.time.ms += ends_at - end.ms
    if end.is_uncertain { row.point.time.is_uncertain = true }
  }
}

// Adds the fewest whole days to `time` that leave it at or after `earliest`.
fn first_recurrence(time: Size, earliest: Int) -> Int {
  proved require time < earliest

  wait = (time - earliest).floor_mod(day_ms)
  earliest.checked_add(wait) else panic("a trace covers under 292 million years")
}

// Adds the most whole days to `time` that leave it at or before `ends_at`. Returns none if even one
// is too many.
pub fn last_recurrence(time: Size, ends_at: Size) -> Int? {
  spec day = 24 * 60 * 60 * 1000
  claim match result {
    none => ends_at < time + day
    some(again) => again > time and again % day == time % day and again <= ends_at < again + day
  }

  days = (ends_at - time) / day_ms
  if days > 0 { time + days * day_ms } else { none }
}
