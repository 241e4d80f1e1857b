// What a stale record may do to the rows of any file. Only proofs are here.
import ./model
import ./record { Record }
import ./rules
import ./scan { Found }
import ./selection { Used }
import ./timeline { Row }

// Whether `others` are these records without the one at `left_out`, at any offsets.
spec fn lacks_just(others: [Found], records: [Found], left_out: Int) -> Bool {
  others.size == records.size - 1 and every at in 0..others.size {
    others[at].record == records[if at < left_out { at } else { at + 1 }].record
  }
}

spec fn are_the_same(used: [Used], others: [Used]) -> Bool {
  used.size == others.size and every at in 0..used.size { used[at].record == others[at].record }
}

// Rule 8: takes a file with a stale record, and another that has all its records but that one.
pub proof fn a_stale_record_changes_no_time(
  trace: [u8],
  rows: [Row],
  i: Int,
  other: [u8],
  other_rows: [Row],
  j: Int,
  stale: Int,
) {
  require rules.are_rows_of(rows, trace), 0 <= i < rows.size
  require rules.are_rows_of(other_rows, other), 0 <= j < other_rows.size
  require selection.is_stale(scan.records_in(trace), stale)
  require lacks_just(scan.records_in(other), scan.records_in(trace), stale)

  // They use the same records, and give each the same time, with the same mark.
  claim are_the_same(rules.used_in(trace), rules.used_in(other))
  claim if rules.place_of(trace, i) == rules.place_of(other, j) {
    rows[i].point.time == other_rows[j].point.time
  }

  records = scan.records_in(trace)
  the_same_records_are_used(records, scan.records_in(other), stale, records.size)
  rules.the_rows_span_the_records(trace, rows, i)
  rules.the_rows_span_the_records(other, other_rows, j)
  times_ignore_damage(rules.used_in(trace), rules.used_in(other), rules.place_of(trace, i))
}

spec fn last_record(records: [Found], count: Int, boot: u16) -> Record? {
  require 0 <= count <= records.size

  records[try selection.last_used(records, count, boot)].record
}

proof fn the_same_records_are_used(records: [Found], others: [Found], stale: Int, count: Int) {
  require selection.is_stale(records, stale), lacks_just(others, records, stale)
  require 0 <= count <= records.size <= 1 << 48
  decreases count

  spec other_count = if count <= stale { count } else { count - 1 }
  claim every boot: u16 {
    last_record(records, count, boot) == last_record(others, other_count, boot)
  }

  claim are_the_same(selection.used_to(records, count), selection.used_to(others, other_count))

  if count > 0 {
    the_same_records_are_used(records, others, stale, count - 1)
    boot = records[count - 1].record.boot
    prove if count - 1 != stale {
      last_record(records, count - 1, boot) == last_record(others, other_count - 1, boot)
        and selection.is_stale(records, count - 1) == selection.is_stale(others, other_count - 1)
    }
  }
}

proof fn times_ignore_damage(used: [Used], others: [Used], at: Int) {
  require are_the_same(used, others), 0 <= at < used.size
  decreases at

  claim model.ms_at(used, at) == model.ms_at(others, at)
  claim model.is_uncertain_at(used, at) == model.is_uncertain_at(others, at)

  if at > 0 { times_ignore_damage(used, others, at - 1) }
}
