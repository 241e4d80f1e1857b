// Moves a timeline's times to the clock, given the time at which it ends.
import ./timeline { Row }

// The first row would come before 0:00:00.000.
pub data TooEarly { earliest_ms: Int }

// Takes the whole timeline. Any rows below `last intact record` share its time, so the last has it.
pub fn set(edit rows: List<Row>, ends_at: Int) {
  proved require rows.size > 0
  proved require every row in rows { 0 <= row.point.time.ms <= rows[rows.size - 1].point.time.ms }

  end = rows[rows.size - 1].point.time
  if ends_at < end.ms { fail TooEarly { earliest_ms: end.ms } }

  // If the end is uncertain, time was lost somewhere. The rows after that are marked already, and
  // those before it are now counted back across it, so they could be wrong too.
  for edit row in rows {
    row.point.time.ms += ends_at - end.ms
    if end.is_uncertain { row.point.time.is_uncertain = true }
  }
}
