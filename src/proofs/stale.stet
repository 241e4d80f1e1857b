// Rule 8: what a stale record may do to the rows of any file.
import ../record { Record }
import ../scan { Found }
import ../timeline { Cause, Fault, Row }
import ./bounds { max_list_size }
import ./rules
import ./sieve_model { Used }
import ./timeline_model { Line }

// Whether `others` are these records without the one at `left_out`, at any offsets.
spec fn lacks_just(others: [Found], records: [Found], left_out: Int) -> Bool {
  others.size == records.size - 1 and every at in 0..others.size {
    others[at].record == records[if at < left_out { at } else { at + 1 }].record
  }
}

spec fn are_the_same(used: [Used], others: [Used]) -> Bool {
  used.size == others.size and every at in 0..used.size { used[at].record == others[at].record }
}

// Rule 8: takes a file with a stale record, and another that has all its records but that one.
pub proof fn a_stale_record_changes_no_time(
  trace: [u8],
  rows: [Row],
  i: Int,
  other: [u8],
  other_rows: [Row],
  j: Int,
  stale: Int,
) {
  require rules.are_rows_of(rows, trace), 0 <= i < rows.size
  require rules.are_rows_of(other_rows, other), 0 <= j < other_rows.size
  require sieve_model.is_stale(scan.records_in(trace), stale)
  require lacks_just(scan.records_in(other), scan.records_in(trace), stale)

  // They use the same records, and give each the same time, with the same mark.
  claim are_the_same(rules.used_in(trace), rules.used_in(other))
  claim if rules.place_of(trace, i) == rules.place_of(other, j) {
    rows[i].point.time == other_rows[j].point.time
  }

  records = scan.records_in(trace)
  the_same_records_are_used(records, scan.records_in(other), stale, records.size)
  rules.the_rows_span_the_records(trace, rows, i)
  rules.the_rows_span_the_records(other, other_rows, j)
  times_ignore_damage(rules.used_in(trace), rules.used_in(other), rules.place_of(trace, i))
}

spec fn last_record(records: [Found], count: Int, boot: u16) -> Record? {
  require 0 <= count <= records.size

  records[try sieve_model.last_used(records, count, boot)].record
}

proof fn the_same_records_are_used(records: [Found], others: [Found], stale: Int, count: Int) {
  require sieve_model.is_stale(records, stale), lacks_just(others, records, stale)
  require 0 <= count <= records.size <= max_list_size
  decreases count

  spec other_count = if count <= stale { count } else { count - 1 }
  claim every boot: u16 {
    last_record(records, count, boot) == last_record(others, other_count, boot)
  }

  claim are_the_same(sieve_model.used_to(records, count), sieve_model.used_to(others, other_count))

  if count > 0 {
    the_same_records_are_used(records, others, stale, count - 1)
    boot = records[count - 1].record.boot
    prove if count - 1 != stale {
      last_record(records, count - 1, boot) == last_record(others, other_count - 1, boot)
        and sieve_model.is_stale(records, count - 1)
          == sieve_model.is_stale(others, other_count - 1)
    }
  }
}

proof fn times_ignore_damage(used: [Used], others: [Used], at: Int) {
  require are_the_same(used, others), 0 <= at < used.size
  decreases at

  claim timeline_model.ms_at(used, at) == timeline_model.ms_at(others, at)
  claim timeline_model.is_uncertain_at(used, at) == timeline_model.is_uncertain_at(others, at)

  if at > 0 { times_ignore_damage(used, others, at - 1) }
}

// Rule 8: the rows' counts add up to the number of stale records, whatever rows are taken back.
pub proof fn every_stale_record_is_counted(trace: [u8], rows: [Row]) {
  require rules.are_rows_of(rows, trace)

  spec records = scan.records_in(trace)
  claim rows.sum(row => counted_by(row.cause))
    == range_list(0, records.size).count(at => sieve_model.is_stale(records, at))

  used = rules.used_in(trace)
  last_damage = sieve_model.last_damage(records, trace.size)
  lines = timeline_model.lines_of(used, last_damage)
  the_damage_counts_them(records, records.size)
  the_lines_count_the_damage(used, used.size - 1)
  damage_keeps_its_count(used.size - 1, last_damage)
  prove counted_in(last_damage) == counted_in(sieve_model.damage_to(records, records.size))
  prove counted_on(lines) == counted_before(used) + counted_in(last_damage)
  rows_keep_their_count(rows, lines, used)
}

spec fn counted_by(cause: Cause) -> Int {
  if cause is :fault(:stale(_, count)) { count } else { 0 }
}

spec fn counted_in(damage: [Fault]) -> Int { damage.sum(fault => counted_by(:fault(fault))) }
spec fn counted_on(lines: [Line]) -> Int { lines.sum(line => counted_by(line.cause)) }
spec fn counted_before(used: [Used]) -> Int { used.sum(next => counted_in(next.damage_before)) }

proof fn the_damage_counts_them(records: [Found], count: Int) {
  require 0 <= count <= records.size <= max_list_size
  decreases count

  claim counted_before(sieve_model.used_to(records, count))
      + counted_in(sieve_model.damage_to(records, count))
    == range_list(0, count).count(at => sieve_model.is_stale(records, at))

  if count > 0 {
    the_damage_counts_them(records, count - 1)
    prove counted_in(sieve_model.unreadable_before(records, count - 1)) == 0
    prove if sieve_model.is_stale(records, count - 1) {
      counted_in(sieve_model.damage_to(records, count))
        == counted_in(sieve_model.damage_to(records, count - 1)) + 1
    }
  }
}

proof fn the_lines_count_the_damage(used: [Used], at: Int) {
  require 0 <= at < used.size
  decreases at

  claim counted_on(timeline_model.lines_to(used, at)) == counted_before(used[..at + 1])

  // So a contradiction takes back no line that counts any.
  claim if timeline_model.occupancy_at(used, at) is not none {
    counted_before(used[..timeline_model.snapshot_for(used, at) + 1])
      == counted_before(used[..at + 1])
  }

  damage_keeps_its_count(max(at - 1, 0), used[at].damage_before)
  prove counted_on(timeline_model.event_lines(used, at)) == 0
  prove counted_before(used[..at + 1])
    == counted_before(used[..at]) + counted_in(used[at].damage_before)
  if at > 0 {
    the_lines_count_the_damage(used, at - 1)
    the_lines_count_the_damage(used, timeline_model.snapshot_for(used, at - 1))
    prove counted_on(timeline_model.gap_lines(used, at)) == counted_in(used[at].damage_before)
  }
}

proof fn damage_keeps_its_count(at: Int, damage: [Fault]) {
  claim counted_on(timeline_model.damage_lines(at, damage)) == counted_in(damage)
}

proof fn rows_keep_their_count(rows: [Row], lines: [Line], used: [Used]) {
  require timeline_model.are_lines(rows, lines, used)

  claim rows.sum(row => counted_by(row.cause)) == counted_on(lines)
}
