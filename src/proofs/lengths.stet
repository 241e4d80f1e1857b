// Rule 10, proved against what really happened on the track, and what an unknown length may leave
// out.
import ../scan
import ../stretches { Span }
import ../timeline { Row, has_no_negative_time }
import ../track { Block, State }
import ./damaged_ends
import ./rules
import ./truth { Fact }

// Takes any stretch that's listed as occupied or clear.
pub proof fn a_length_tells_the_truth(
  trace: [u8],
  rows: [Row],
  block: Block,
  span: Span,
  state: State,
  ride: [Fact],
  sources: [Int],
) {
  require rules.are_rows_of(rows, trace), stretches.is_stretch(rows, block, span)
  require truth.keeps_promises(ride), truth.come_from(scan.records_in(trace), ride, sources)
  require has_no_negative_time(rows)  // As rules.time_starts_at_zero shows

  spec stretch = stretches.describe(rows, block, span)

  require stretch.state == state

  // The block really was so for all of that length, whether or not its times are uncertain.
  spec from = sources[rules.record_of(trace, span.start)]
  spec until = sources[rules.record_of(trace, min(span.end, rows.size - 1))]
  claim from <= until and stretch.length.ms == ride[until].ms - ride[from].ms
  claim ride[from].occupancy.state(block) == state
  claim every n in from..until { ride[n].occupancy.state(block) == state }
  claim not stretch.length.is_uncertain

  // Without `or more`, it wasn't so just before or just after.
  claim if not stretch.may_be_longer {
    from > 0
      and ride[from - 1].occupancy.state(block) != state
      and ride[until].occupancy.state(block) != state
  }

  // Only a fault can lose time, and a fault's row is unknown.
  prove every i in span.start..span.end { rows[i].cause is not :fault(_) }

  closing = min(span.end, rows.size - 1)
  rules.the_rows_keep_the_order_of_the_file(trace, rows, span.start, closing)
  known_rows_add_up(trace, rows, block, span.start, closing, state, ride, sources)
  truth.a_row_tells_the_truth(trace, rows, span.start, ride, sources)
  truth.a_row_tells_the_truth(trace, rows, closing, ride, sources)
  rules.a_change_row_changes_one_block(trace, rows, span.start)
  rules.a_change_row_changes_one_block(trace, rows, closing)
}

// For any file. No record dates the stray bytes at either end, so they could stand for any time.
pub proof fn lost_time_leaves_a_length_open(trace: [u8], rows: [Row], block: Block, span: Span) {
  require rules.are_rows_of(rows, trace), stretches.is_stretch(rows, block, span)
  require has_no_negative_time(rows)

  spec stretch = stretches.describe(rows, block, span)
  spec is_open = (span.start == 0 and scan.records_in(trace)[0].offset > 0)
    or (span.end == rows.size and damaged_ends.ends_in_stray_bytes(trace))
  claim if is_open { stretch.may_be_longer }
  claim if stretch.state is none and not is_open { not stretch.may_be_longer }

  damaged_ends.the_start_is_judged_rightly(trace, rows)
  damaged_ends.the_end_is_judged_rightly(trace, rows, rows, none)
}

proof fn known_rows_add_up(
  trace: [u8],
  rows: [Row],
  block: Block,
  first: Int,
  last: Int,
  state: State,
  ride: [Fact],
  sources: [Int],
) {
  require rules.are_rows_of(rows, trace), 0 <= first <= last < rows.size
  require truth.keeps_promises(ride), truth.come_from(scan.records_in(trace), ride, sources)
  require every i in first..last { rows[i].state(block) == state }
  decreases last

  spec from = sources[rules.record_of(trace, first)]
  spec until = sources[rules.record_of(trace, last)]
  claim from <= until and every n in from..until { ride[n].occupancy.state(block) == state }
  claim rows[last].point.time.ms - rows[first].point.time.ms == ride[until].ms - ride[from].ms

  rules.the_rows_keep_the_order_of_the_file(trace, rows, first, last)
  if first < last {
    known_rows_add_up(trace, rows, block, first, last - 1, state, ride, sources)
    truth.a_row_tells_the_truth(trace, rows, last - 1, ride, sources)
  }
}
