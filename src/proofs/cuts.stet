// Rule 5, proved by comparing the rows of any file with those of any beginning of it.
import ../scan
import ../timeline { Row }
import ./bounds { max_list_size }
import ./rules
import ./sieve_model { Used }
import ./timeline_model

// Takes the row of a snapshot or a change whose record ends before the cut. The file that's cut off
// has that row too, and all those above it.
pub proof fn a_cut_loses_no_row(trace: [u8], rows: [Row], i: Int, cut: Size, cut_rows: [Row]) {
  require cut <= trace.size,
    rules.are_rows_of(rows, trace),
    rules.are_rows_of(cut_rows, trace[..cut])
  require 0 <= i < rows.size, rows[i].cause is :snapshot | :change(_, _)
  require scan.records_in(trace).get(rules.record_of(trace, i)) is some(found)
    and found.offset + 24 <= cut

  claim i < cut_rows.size and every above in 0..i + 1 { cut_rows[above] == rows[above] }

  (used, kept) = (rules.used_in(trace), rules.used_in(trace[..cut]))
  rules.the_rows_span_the_records(trace, rows, i)
  a_cut_keeps_used_records(trace, cut, rules.place_of(trace, i))
  a_line_was_there(used, kept.size - 1, used.size - 1, i)
  later_records_change_no_line(kept, used, kept.size - 1)
  prove every at in 0..kept.size {
    timeline_model.ms_at(kept, at) == timeline_model.ms_at(used, at)
      and timeline_model.is_uncertain_at(kept, at) == timeline_model.is_uncertain_at(used, at)
  }
}

proof fn a_cut_keeps_used_records(trace: [u8], cut: Size, at: Int) {
  require cut <= trace.size <= max_list_size, 0 <= at < rules.used_in(trace).size

  spec records = scan.records_in(trace)

  require records.get(rules.used_in(trace)[at].index) is some(found) and found.offset + 24 <= cut

  claim rules.used_in(trace[..cut]).is_prefix_of(rules.used_in(trace))
  claim at < rules.used_in(trace[..cut]).size

  kept = scan.records_in(trace[..cut])
  scan.a_cut_keeps_whole_records(trace, cut)
  sieve_model.later_records_change_no_verdict(kept, records, kept.size)
  sieve_model.used_records_are_kept(records, kept.size, records.size)
}

// A file's first records give the same lines as they would if it ended there.
proof fn later_records_change_no_line(kept: [Used], used: [Used], at: Int) {
  require kept.is_prefix_of(used), 0 <= at < kept.size
  decreases at

  claim timeline_model.ms_at(kept, at) == timeline_model.ms_at(used, at)
  claim timeline_model.is_uncertain_at(kept, at) == timeline_model.is_uncertain_at(used, at)
  claim timeline_model.occupancy_at(kept, at) == timeline_model.occupancy_at(used, at)
  claim timeline_model.snapshot_for(kept, at) == timeline_model.snapshot_for(used, at)
  claim timeline_model.lines_to(kept, at) == timeline_model.lines_to(used, at)

  if at > 0 {
    later_records_change_no_line(kept, used, at - 1)
    later_records_change_no_line(kept, used, timeline_model.snapshot_for(used, at - 1))
  }
}

// The line of an event that's no later than the record `at` was already in its place by then.
proof fn a_line_was_there(used: [Used], at: Int, last: Int, i: Int) {
  require 0 <= at <= last < used.size

  spec lines = timeline_model.lines_to(used, last)

  require 0 <= i < lines.size, lines[i].at <= at, lines[i].cause is :snapshot | :change(_, _)
  decreases last

  claim i < timeline_model.lines_to(used, at).size
  claim every above in 0..i + 1 { timeline_model.lines_to(used, at)[above] == lines[above] }

  if at < last {
    timeline_model.settled_lines_stay(used, last - 1)
    a_line_was_there(used, at, last - 1, i)
  }
}
