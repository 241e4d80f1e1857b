// NOTES.md's rules, proved of the rows of any file at all. Only proofs are here.
import ./model { Line }
import ./scan { Found }
import ./timeline { Row }
import ./track { Occupancy }

// Whether these are the rows of the trace. No list in a running program is longer than this.
pub spec fn are_rows_of(rows: [Row], trace: [u8]) -> Bool {
  trace.size <= 1 << 48 and timeline.rows_of(trace) is some(found) and found == rows
}

// The index of the intact record that dates the row `i`. Past the last row, it's the last record's.
pub spec fn record_of(trace: [u8], i: Int) -> Int {
  require trace.size <= 1 << 48

  records = scan.records_in(trace)
  if records.size == 0 { return 0 }
  model.lines_of(records, trace.size).get(i)?.at else records.size - 1
}

// Rules 5 and 6: the rows run from the first intact record to the last, whatever is between.
pub proof fn the_rows_span_the_records(trace: [u8], rows: [Row], i: Int) {
  require are_rows_of(rows, trace), 0 <= i < rows.size

  spec records = scan.records_in(trace)
  spec at = record_of(trace, i)
  claim record_of(trace, 0) == 0 and record_of(trace, rows.size - 1) == records.size - 1
  claim 0 <= at <= record_of(trace, i + 1) < records.size
  claim model.is_point_at(rows[i].point, records, at)
  claim if rows[i].occupancy is some(shown) { model.occupancy_at(records, at) == shown }

  lines_are_in_order(records, records.size - 1)
}

// Rules 1 and 2: takes the time between any intact record and the next, and the row that holds
// then.
pub proof fn unknown_lasts_from_a_fault_to_a_snapshot(trace: [u8], rows: [Row], i: Int, at: Int) {
  require are_rows_of(rows, trace), 0 <= i < rows.size
  require record_of(trace, i) <= at < record_of(trace, i + 1)

  spec records = scan.records_in(trace)
  claim rows[i].occupancy == known_after(records, at, records.size - 1)

  // Any unreadable bytes, however many, make it unknown. So does any missing record.
  claim if records[at + 1].offset > records[at].offset + 24
      or records[at + 1].record.sequence != (records[at].record.sequence + 1) % (1 << 32) {
    rows[i].occupancy is none
  }

  lines_hold(records, records.size - 1, i, at)
}

// No fault goes unmarked, and none is made up. The exit code follows from this.
pub proof fn only_a_flawless_trace_has_no_fault(trace: [u8], rows: [Row]) {
  require are_rows_of(rows, trace)

  spec records = scan.records_in(trace)
  spec last = records.size - 1
  claim (every row in rows { row.cause is not :fault(_) })
    == (is_flawless_to(records, last) and records[last].offset + 24 == trace.size)

  faults_stay(records, last)
  prove (rows[rows.size - 1].cause is :fault(_)) == (records[last].offset + 24 < trace.size)
}

pub spec fn is_flawless_to(records: [Found], last: Int) -> Bool {
  0 <= last < records.size and records[0].offset == 0 and every at in 1..last + 1 {
    model.is_unbroken(records, at) and not model.is_contradiction(records, at)
  }
}

// What the records up to `last` say of the time between the record `at` and the next.
pub spec fn known_after(records: [Found], at: Int, last: Int) -> Occupancy? {
  if model.is_unbroken(records, at + 1) and not is_doubted(records, at, last) {
    model.occupancy_at(records, at)
  } else {
    none
  }
}

// Whether a contradiction comes later, with no snapshot before it to settle that time.
pub spec fn is_doubted(records: [Found], at: Int, last: Int) -> Bool {
  any later in at + 1..last + 1 {
    model.is_contradiction(records, later) and model.snapshot_for(records, later - 1) <= at
  }
}

// The record that a line holds until.
spec fn end_of(lines: [Line], i: Int, last: Int) -> Int { lines.get(i + 1)?.at else last }

// The record whose lines the record `at` adds to.
spec fn base_of(records: [Found], at: Int) -> Int {
  if model.is_contradiction(records, at) { model.snapshot_for(records, at - 1) } else { at - 1 }
}

proof fn lines_are_in_order(records: [Found], last: Int) {
  require 0 <= last < records.size
  decreases last

  spec lines = model.lines_to(records, last)
  claim lines.size > 0 and lines[0].at == 0
  claim every i in 0..lines.size { 0 <= lines[i].at <= end_of(lines, i, last) <= last }
  claim every line in lines {
    if line.occupancy is some(shown) { model.occupancy_at(records, line.at) == shown }
  }

  claim lines[lines.size - 1].occupancy == model.occupancy_at(records, last)

  if last > 0 { lines_are_in_order(records, base_of(records, last)) }
}

proof fn lines_hold(records: [Found], last: Int, i: Int, at: Int) {
  require 0 <= last < records.size

  spec lines = model.lines_to(records, last)

  require 0 <= i < lines.size, 0 <= at < last, lines[i].at <= at < end_of(lines, i, last)
  decreases last

  claim lines[i].occupancy == known_after(records, at, last)

  base = base_of(records, last)
  lines_are_in_order(records, base)
  if at < base { lines_hold(records, base, i, at) }
}

proof fn faults_stay(records: [Found], last: Int) {
  require 0 <= last < records.size
  decreases last

  claim (every line in model.lines_to(records, last) { line.cause is not :fault(_) })
    == is_flawless_to(records, last)

  if last > 0 { faults_stay(records, last - 1) }
}
