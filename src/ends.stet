// Whether time may have been lost from a trace's end, where no later record can show how much.
import ./timeline { Row }

// Takes the whole timeline, and says whether a row for unreadable bytes or a cut comes below `last
// intact record`. The only other rows below it are for stale records, which don't count.
pub fn is_end_damaged(rows: [Row]) -> Bool {
  rows.last_where(row => row.cause is not :fault(:stale(_, _))) is some(last)
    and last.cause is :fault(:unreadable(_, _) | :cut_off(_))
}
