// Whether time may have been lost from a trace's start or end, where no record can show how much.
import ./timeline { Row }

// Takes the whole timeline, and says whether unreadable bytes come before the first intact record.
pub fn is_start_damaged(rows: [Row]) -> Bool {
  rows.first()?.cause is some(:fault(:unreadable(_, _)))
}

// Takes the whole timeline, and says whether a row for unreadable bytes or a cut comes below `last
// intact record`. The only other rows below it are for stale records, which don't count.
pub fn is_end_damaged(rows: [Row]) -> Bool {
  rows.last_where(row => row.cause is not :fault(:stale(_, _))) is some(last)
    and last.cause is :fault(:unreadable(_, _) | :cut_off(_))
}
