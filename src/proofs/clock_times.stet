// Rules 4 and 11, proved of a timeline whose clock was set.
import ../clock
import ../scan
import ../stretches { Span, Stretch }
import ../timeline { Row, has_no_negative_time }
import ../track { Block }
import ./bounds { max_list_size }
import ./rules
import ./truth { Fact }

// Rule 11, for any two rows of any file.
pub proof fn the_rows_move_together(
  trace: [u8],
  unset: [Row],
  rows: [Row],
  ends_at: Int,
  above: Int,
  below: Int,
) {
  require rules.are_rows_of(unset, trace), clock.are_set(rows, unset, ends_at)
  require 0 <= above <= below < rows.size

  spec apart = rows[below].point.time.ms - rows[above].point.time.ms
  claim apart >= 0 and apart == unset[below].point.time.ms - unset[above].point.time.ms
  claim if rows[below].cause is :last_record { rows[below].point.time.ms == ends_at }

  rules.time_never_goes_back(trace, unset, above, below)
  rules.time_ends_at_the_last_record(trace, unset)
}

// Rule 4: if the clock is set to the true time of `last intact record`, an unmarked time is true.
pub proof fn a_clock_time_tells_the_truth(
  trace: [u8],
  unset: [Row],
  rows: [Row],
  ends_at: Int,
  end: Int,
  i: Int,
  ride: [Fact],
  sources: [Int],
) {
  require rules.are_rows_of(unset, trace), clock.are_set(rows, unset, ends_at)
  require truth.keeps_promises(ride), truth.come_from(scan.records_in(trace), ride, sources)
  require 0 <= i < rows.size, 0 <= end < rows.size, rows[end].cause is :last_record

  spec true_end = ride[sources[rules.record_of(trace, end)]].ms
  claim if ends_at == true_end and not rows[i].point.time.is_uncertain {
    rows[i].point.time.ms == ride[sources[rules.record_of(trace, i)]].ms
  }

  rules.time_ends_at_the_last_record(trace, unset)
  truth.a_row_tells_the_truth(trace, unset, i, ride, sources)
  truth.a_row_tells_the_truth(trace, unset, end, ride, sources)
}

// The stretches are the same but for their ends' times, so rule 10 still holds.
pub proof fn a_stretch_keeps_its_length(
  unset: [Row],
  rows: [Row],
  ends_at: Int,
  block: Block,
  span: Span,
) {
  require clock.are_set(rows, unset, ends_at),
    0 <= span.start < span.end <= rows.size <= max_list_size
  require has_no_negative_time(unset), has_no_negative_time(rows)

  spec was = stretches.describe(unset, block, span)
  spec moved = stretches.describe(rows, block, span)
  claim stretches.is_stretch(rows, block, span) == stretches.is_stretch(unset, block, span)
  claim moved == Stretch { ..was, from: moved.from, to: moved.to }
}
