// Divides a block's timeline into stretches, in each of which it has one state.
import ./focus { Period }
import ./timeline { Row, Time }
import ./track { Block, State }

// A stretch's own rows are those in start..end.
pub data Span { start: Int, end: Int }

// The state is none if it's unknown.
pub data Stretch { state: State?, from: Time, to: Time, length: Time, may_be_longer: Bool }

// Finds the block's stretches that touch the period, in order.
pub fn spans_of(rows: [Row], block: Block, period: Period) -> List<Span> {
  var spans = List<Span>(), start = 0
  for end in 1..rows.size + 1 {
    if end < rows.size and rows[end].state(block) == rows[start].state(block) { continue }
    span = Span { start, end }
    if period.touches(rows[start].point.time, rows[span.closing(rows.size)].point.time) {
      spans.push(span)
    }

    start = end
  }

  spans
}

// The row that it runs to, which is the next stretch's first, or else the timeline's last.
pub fn Span.closing(self, row_count: Size) -> Int { min(@end, row_count - 1) }

pub fn describe(rows: [Row], block: Block, span: Span) -> Stretch {
  require 0 <= span.start < span.end <= rows.size

  (first, closing) = (rows[span.start], rows[span.closing(rows.size)])
  (from, to) = (first.point.time, closing.point.time)
  length = Time {
    ms: to.ms - from.ms,
    is_uncertain: rows[span.start..span.end].any(row => loses_time(row)),
  }

  state = first.state(block)
  is_whole = is_change_of(first, block) and is_change_of(closing, block)
  Stretch { state, from, to, length, may_be_longer: state is not none and not is_whole }
}

fn loses_time(row: Row) -> Bool { row.cause is :fault(:broken(found)) and found.loses_time() }

fn is_change_of(row: Row, block: Block) -> Bool {
  row.cause is :change(changed, _) and changed == block
}
