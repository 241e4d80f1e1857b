// NOTES.md's rules 1, 2, 3, 5 and 6, proved of the rows of any file at all.
import ../scan
import ../timeline { Row, has_no_negative_time }
import ../track { Occupancy }
import ./bounds { max_list_size }
import ./sieve_model { Used }
import ./timeline_model { Line }

// Whether these are the rows of the trace.
pub spec fn are_rows_of(rows: [Row], trace: [u8]) -> Bool {
  trace.size <= max_list_size and timeline.rows_of(trace) is some(found) and found == rows
}

pub spec fn used_in(trace: [u8]) -> List<Used> {
  require trace.size <= max_list_size

  sieve_model.used_in(scan.records_in(trace))
}

// The index, among those used, of the record that dates the row `i`. Past the last row, it's the
// last one's.
pub spec fn place_of(trace: [u8], i: Int) -> Int {
  require trace.size <= max_list_size

  used = used_in(trace)
  if used.size == 0 { return 0 }
  last_damage = sieve_model.last_damage(scan.records_in(trace), trace.size)
  timeline_model.lines_of(used, last_damage).get(i)?.at else used.size - 1
}

// That record's index among all that are intact.
pub spec fn record_of(trace: [u8], i: Int) -> Int {
  require trace.size <= max_list_size

  used_in(trace).get(place_of(trace, i))?.index else 0
}

// Rules 5 and 6: the rows run from the first intact record to the last that's used, whatever is
// between.
pub proof fn the_rows_span_the_records(trace: [u8], rows: [Row], i: Int) {
  require are_rows_of(rows, trace), 0 <= i < rows.size

  spec used = used_in(trace)
  spec at = place_of(trace, i)
  claim place_of(trace, 0) == 0 and record_of(trace, 0) == 0
  claim place_of(trace, rows.size - 1) == used.size - 1
  claim 0 <= at <= place_of(trace, i + 1) < used.size
  claim timeline_model.is_point_at(rows[i].point, used, at)
  claim if rows[i].occupancy is some(shown) { timeline_model.occupancy_at(used, at) == shown }

  lines_are_in_order(used, used.size - 1)
}

pub proof fn time_starts_at_zero(trace: [u8], rows: [Row]) {
  require are_rows_of(rows, trace)

  claim rows.size > 0 and rows[0].point.time == timeline.Time { ms: 0, is_uncertain: false }
  claim has_no_negative_time(rows)

  the_rows_span_the_records(trace, rows, 0)
}

// Rule 3, for any two rows.
pub proof fn time_never_goes_back(trace: [u8], rows: [Row], above: Int, below: Int) {
  require are_rows_of(rows, trace), 0 <= above <= below < rows.size
  decreases below

  claim rows[above].point.time.ms <= rows[below].point.time.ms

  if above < below { time_never_goes_back(trace, rows, above, below - 1) }
}

// So the last row's time can stand for that of `last intact record`.
pub proof fn time_ends_at_the_last_record(trace: [u8], rows: [Row]) {
  require are_rows_of(rows, trace), rows.size > 0

  spec end = rows[rows.size - 1].point.time
  claim any row in rows { row.cause is :last_record }
  claim every row in rows {
    if row.cause is :last_record { row.point.time == end }
  }

  claim every i in 0..rows.size { rows[i].point.time.ms <= end.ms } by {
    time_never_goes_back(trace, rows, i, rows.size - 1)
  }

  used = used_in(trace)
  no_earlier_line_is_the_last(used, used.size - 1)
  prove rows[timeline_model.lines_to(used, used.size - 1).size].cause is :last_record
}

// So dropping one hides nothing about the other blocks, or about how many there are.
pub proof fn a_change_row_changes_one_block(trace: [u8], rows: [Row], i: Int) {
  require are_rows_of(rows, trace), 0 <= i < rows.size

  claim if rows[i].cause is :change(block, state) {
    0 < i < rows.size - 1
      and rows[i - 1].occupancy is some(before)
      and rows[i].occupancy == before.changed(block, state)
      and rows[i].point.block_count == rows[i - 1].point.block_count
  }

  // It comes from a change record that directly follows the last one used.
  spec used = used_in(trace)
  spec at = place_of(trace, i)
  claim if rows[i].cause is :change(block, state) {
    timeline_model.is_unbroken(used, at) and used[at].record.event == :change(block, state)
  }

  change_lines_follow_on(used, used.size - 1, i)
}

// No row is dated from a stale record, or from one that's earlier in the file than a row above.
pub proof fn the_rows_keep_the_order_of_the_file(trace: [u8], rows: [Row], above: Int, below: Int) {
  require are_rows_of(rows, trace), 0 <= above <= below < rows.size
  decreases below

  spec records = scan.records_in(trace)
  claim 0 <= record_of(trace, above) <= record_of(trace, below) < records.size
  claim not sieve_model.is_stale(records, record_of(trace, below))

  sieve_model.just_the_stale_are_left_out(records, records.size)
  if above < below {
    the_rows_span_the_records(trace, rows, below - 1)
    the_rows_keep_the_order_of_the_file(trace, rows, above, below - 1)
  }
}

// Rules 1 and 2: takes the time between any record that's used and the next, and the row that holds
// then.
pub proof fn unknown_lasts_from_a_fault_to_a_snapshot(trace: [u8], rows: [Row], i: Int, at: Int) {
  require are_rows_of(rows, trace), 0 <= i < rows.size
  require place_of(trace, i) <= at < place_of(trace, i + 1)

  spec used = used_in(trace)
  claim rows[i].occupancy == known_after(used, at, used.size - 1)

  // Any unreadable bytes, however many, make it unknown. So does any stale or missing record.
  spec records = scan.records_in(trace)
  spec earlier = used[at].index
  spec later = used[at + 1].index
  claim if later != earlier + 1
      or records[later].offset > records[earlier].offset + 24
      or records[later].record.sequence != (records[earlier].record.sequence + 1) % (1 << 32) {
    rows[i].occupancy is none
  }

  lines_hold(used, used.size - 1, i, at)
  sieve_model.just_the_stale_are_left_out(records, records.size)
  sieve_model.damage_is_listed(records, records.size, at + 1)
}

// No fault goes unmarked, and none is made up. The exit code follows from this.
pub proof fn only_a_flawless_trace_has_no_fault(trace: [u8], rows: [Row]) {
  require are_rows_of(rows, trace)

  spec records = scan.records_in(trace)
  spec used = used_in(trace)
  spec is_used_to_the_end = used[used.size - 1].index == records.size - 1
    and records[records.size - 1].offset + 24 == trace.size
  claim (every row in rows { row.cause is not :fault(_) })
    == (is_flawless_to(used, used.size - 1) and is_used_to_the_end)

  faults_stay(used, used.size - 1)
  sieve_model.just_the_stale_are_left_out(records, records.size)
  prove (sieve_model.last_damage(records, trace.size).size == 0) == is_used_to_the_end
  prove (rows[rows.size - 1].cause is :fault(_)) == not is_used_to_the_end
}

pub spec fn is_flawless_to(used: [Used], last: Int) -> Bool {
  0 <= last < used.size and used[0].damage_before.size == 0 and every at in 1..last + 1 {
    timeline_model.is_unbroken(used, at) and not timeline_model.is_contradiction(used, at)
  }
}

// What the records up to `last` say of the time between the record `at` and the next.
pub spec fn known_after(used: [Used], at: Int, last: Int) -> Occupancy? {
  if timeline_model.is_unbroken(used, at + 1) and not is_doubted(used, at, last) {
    timeline_model.occupancy_at(used, at)
  } else {
    none
  }
}

// Whether a contradiction comes later, with no snapshot before it to settle that time.
pub spec fn is_doubted(used: [Used], at: Int, last: Int) -> Bool {
  any later in at + 1..last + 1 {
    timeline_model.is_contradiction(used, later)
      and timeline_model.snapshot_for(used, later - 1) <= at
  }
}

// The record that a line holds until.
spec fn holds_until(lines: [Line], i: Int, last: Int) -> Int { lines.get(i + 1)?.at else last }

// The record whose lines the record `at` adds to.
spec fn base_of(used: [Used], at: Int) -> Int {
  if timeline_model.is_contradiction(used, at) {
    timeline_model.snapshot_for(used, at - 1)
  } else {
    at - 1
  }
}

proof fn lines_are_in_order(used: [Used], last: Int) {
  require 0 <= last < used.size
  decreases last

  spec lines = timeline_model.lines_to(used, last)
  claim lines.size > 0 and lines[0].at == 0
  claim every i in 0..lines.size { 0 <= lines[i].at <= holds_until(lines, i, last) <= last }
  claim every line in lines {
    if line.occupancy is some(shown) { timeline_model.occupancy_at(used, line.at) == shown }
  }

  claim lines[lines.size - 1].occupancy == timeline_model.occupancy_at(used, last)

  if last > 0 { lines_are_in_order(used, base_of(used, last)) }
}

proof fn lines_hold(used: [Used], last: Int, i: Int, at: Int) {
  require 0 <= last < used.size

  spec lines = timeline_model.lines_to(used, last)

  require 0 <= i < lines.size, 0 <= at < last, lines[i].at <= at < holds_until(lines, i, last)
  decreases last

  claim lines[i].occupancy == known_after(used, at, last)

  base = base_of(used, last)
  lines_are_in_order(used, base)
  if at < base { lines_hold(used, base, i, at) }
}

proof fn change_lines_follow_on(used: [Used], last: Int, i: Int) {
  require 0 <= last < used.size
  decreases last

  spec lines = timeline_model.lines_to(used, last)
  claim if lines.get(i) is some(line) and line.cause is :change(block, state) {
    i > 0
      and lines[i - 1].occupancy is some(before)
      and line.occupancy == before.changed(block, state)
      and timeline_model.is_unbroken(used, line.at)
      and used[line.at].record.event == :change(block, state)
      and used.get(lines[i - 1].at)?.record.block_count == used[line.at].record.block_count
  }

  claim if lines.last() is some(line) and line.occupancy is not none {
    used.get(line.at)?.record.block_count == used[last].record.block_count
  }

  if last > 0 {
    lines_are_in_order(used, base_of(used, last))
    change_lines_follow_on(used, base_of(used, last), i)
  }
}

pub proof fn no_earlier_line_is_the_last(used: [Used], last: Int) {
  require 0 <= last < used.size
  decreases last

  claim every line in timeline_model.lines_to(used, last) { line.cause is not :last_record }

  if last > 0 { no_earlier_line_is_the_last(used, base_of(used, last)) }
}

proof fn faults_stay(used: [Used], last: Int) {
  require 0 <= last < used.size
  decreases last

  claim (every line in timeline_model.lines_to(used, last) { line.cause is not :fault(_) })
    == is_flawless_to(used, last)

  if last > 0 { faults_stay(used, last - 1) }
}
