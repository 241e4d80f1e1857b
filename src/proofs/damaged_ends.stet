// What ends.stet judges from the rows is true of the file's bytes. Rule 12 rests on this.
import ../clock
import ../ends { is_end_damaged, is_start_damaged }
import ../scan { Found }
import ../timeline { Row }
import ./bounds { max_list_size }
import ./rules
import ./sieve_model { Used }
import ./timeline_model

// Whether some byte after the last record used is part of no intact record.
pub spec fn ends_in_stray_bytes(trace: [u8]) -> Bool {
  require trace.size <= max_list_size

  records = scan.records_in(trace)
  has_stray_bytes(records, records.size)
    or sieve_model.end_offset(records, records.size) < trace.size
}

// The same, among the first `count` records.
spec fn has_stray_bytes(records: [Found], count: Int) -> Bool {
  require 0 <= count <= records.size <= max_list_size

  last = sieve_model.used_to(records, count).last() else return false
  any at in 1..count {
    at > last.index and records[at].offset > records[at - 1].offset + 24
  }
}

// For any file, whether or not its clock is set.
pub proof fn the_end_is_judged_rightly(trace: [u8], unset: [Row], rows: [Row], ends_at: Int?) {
  require rules.are_rows_of(unset, trace), clock.are_set(rows, unset, ends_at)

  claim is_end_damaged(rows) == any end in 0..rows.size {
    rows[end].cause is :last_record and any below in end + 1..rows.size {
      rows[below].cause is :fault(:unreadable(_, _) | :cut_off(_))
    }
  }

  claim is_end_damaged(rows) == ends_in_stray_bytes(trace)

  records = scan.records_in(trace)
  used = rules.used_in(trace)
  damage = sieve_model.last_damage(records, trace.size)
  end = timeline_model.lines_to(used, used.size - 1).size
  stray_bytes_are_listed(records, records.size)
  rules.no_earlier_line_is_the_last(used, used.size - 1)
  prove rows.size == end + 1 + damage.size and rows[end].cause is :last_record
  prove every i in 0..damage.size { rows[end + 1 + i].cause == :fault(damage[i]) }
  prove every i in end + 1..rows.size { rows[i].cause == :fault(damage[i - end - 1]) }
  prove ends_in_stray_bytes(trace) == any fault in damage { fault is not :stale(_, _) }
}

pub proof fn the_start_is_judged_rightly(trace: [u8], rows: [Row]) {
  require rules.are_rows_of(rows, trace)

  spec records = scan.records_in(trace)
  claim is_start_damaged(rows) == (records[0].offset > 0)

  used = rules.used_in(trace)
  sieve_model.used_records_are_kept(records, 1, records.size)
  the_first_line_stays(used, used.size - 1)
}

proof fn the_first_line_stays(used: [Used], last: Int) {
  require 0 <= last < used.size
  decreases last

  claim timeline_model.lines_to(used, last).size > 0
  claim timeline_model.lines_to(used, last)[0] == timeline_model.lines_to(used, 0)[0]

  if last > 0 {
    the_first_line_stays(used, last - 1)
    the_first_line_stays(used, timeline_model.snapshot_for(used, last - 1))
  }
}

proof fn stray_bytes_are_listed(records: [Found], count: Int) {
  require 0 <= count <= records.size <= max_list_size
  decreases count

  spec damage = sieve_model.damage_to(records, count)
  claim every fault in damage { fault is :stale(_, _) | :unreadable(_, _) }
  claim has_stray_bytes(records, count) == any fault in damage { fault is :unreadable(_, _) }

  sieve_model.just_the_stale_are_left_out(records, count)
  if count > 0 { stray_bytes_are_listed(records, count - 1) }
}
