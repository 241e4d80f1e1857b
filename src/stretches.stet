// Divides a block's timeline into stretches, in each of which it has one state.
import ./ends
import ./focus { Period }
import ./timeline { Row, Time, has_no_negative_time }
import ./track { Block, State }

// A stretch's own rows are those in start..end.
pub data Span { start: Int, end: Int }

pub data Stretch {
  state: State?,  // None if it's unknown
  from: Time,
  to: Time,
  length: Time,  // It's only uncertain if time was lost within the stretch.
  // It may have begun before `from` or ended after `to`, so it gets `or more`.
  may_be_longer: Bool,
}

// Whether these rows are a longest run in which the block has one state.
pub spec fn is_stretch(rows: [Row], block: Block, span: Span) -> Bool {
  0 <= span.start < span.end <= rows.size
    and (every i in span.start..span.end { rows[i].state(block) == rows[span.start].state(block) })
    and (span.start == 0 or rows[span.start - 1].state(block) != rows[span.start].state(block))
    and (span.end == rows.size or rows[span.end].state(block) != rows[span.start].state(block))
}

spec fn is_wanted(rows: [Row], block: Block, period: Period, span: Span) -> Bool {
  is_stretch(rows, block, span)
    and (if period.to is some(to) { rows[span.start].point.time.ms <= to })
    and (if period.from is some(from) { from <= rows[min(span.end, rows.size - 1)].point.time.ms })
}

// Finds the block's stretches that touch the period, in order.
pub fn spans_of(rows: [Row], block: Block, period: Period) -> List<Span> {
  claim every span in result { is_wanted(rows, block, period, span) }
  claim every span: Span {
    if is_wanted(rows, block, period, span) { result.has(span) }
  }

  claim every i in 1..result.size { result[i - 1].end <= result[i].start }

  var spans = List<Span>(), start = 0
  for end in 1..rows.size + 1 {
    // A stretch begins at `start`, and all that are wanted before it have been found.
    invariant 0 <= start < end and (end <= rows.size or start == rows.size)
    invariant every i in start..min(end, rows.size) {
      rows[i].state(block) == rows[start].state(block)
    }

    invariant if 0 < start < rows.size { rows[start - 1].state(block) != rows[start].state(block) }
    invariant every found in spans { is_wanted(rows, block, period, found) and found.end <= start }
    invariant every other: Span {
      if is_wanted(rows, block, period, other) and other.start < start { spans.has(other) }
    }

    if end < rows.size and rows[end].state(block) == rows[start].state(block) { continue }
    span = Span { start, end }
    if period.touches(rows[start].point.time, rows[span.closing(rows.size)].point.time) {
      spans.push(span)
    }

    start = end
  }

  spans
}

// The row that it runs to, which is the next stretch's first, or else the timeline's last.
pub fn Span.closing(self, row_count: Size) -> Int { min(@end, row_count - 1) }

pub fn describe(rows: [Row], block: Block, span: Span) -> Stretch {
  require 0 <= span.start < span.end <= rows.size
  proved require has_no_negative_time(rows)

  (first, closing) = (rows[span.start], rows[span.closing(rows.size)])
  (from, to) = (first.point.time, closing.point.time)
  length = Time {
    ms: to.ms - from.ms,
    is_uncertain: rows[span.start..span.end].any(row => loses_time(row)),
  }

  Stretch {
    state: first.state(block),
    from,
    to,
    length,
    may_be_longer: may_be_longer(rows, block, span),
  }
}

fn may_be_longer(rows: [Row], block: Block, span: Span) -> Bool {
  require 0 <= span.start < span.end <= rows.size

  // No record dates the damage at either end of a trace, so it could stand for any time.
  if span.start == 0 and ends.is_start_damaged(rows) { return true }
  if span.end == rows.size and ends.is_end_damaged(rows) { return true }

  // Being unknown is a fact about the trace, so it lasts just as long as its rows do.
  first = rows[span.start]
  if first.state(block) is none { return false }

  // Only a block's own change shows the moment at which a state began or ended.
  not is_change_of(first, block) or not is_change_of(rows[span.closing(rows.size)], block)
}

fn loses_time(row: Row) -> Bool { row.cause is :fault(:broken(found)) and found.loses_time() }

fn is_change_of(row: Row, block: Block) -> Bool {
  row.cause is :change(changed, _) and changed == block
}
