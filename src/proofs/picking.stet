// Which rows a period and a list of blocks pick, and rule 9, for any file, whether or not its clock
// is set.
import ../clock
import ../focus { Focus, Period }
import ../timeline { Row }
import ../track { Block }
import ./bounds { max_list_size }
import ./rules

// Whether the code picks the row `i`.
pub spec fn is_picked(rows: [Row], focus: Focus, i: Int) -> Bool {
  rows.size <= max_list_size
    and focus.window(rows).0 <= i < focus.window(rows).1
    and focus.keeps(rows[i])
}

// These are written apart from focus.stet on purpose, so that one slip can't change both.
pub spec fn is_listed(focus: Focus, block: Block) -> Bool {
  if focus.blocks is some(listed) { listed.has(block) }
}

pub spec fn is_left(row: Row, focus: Focus) -> Bool {
  if row.cause is :change(block, _) { is_listed(focus, block) }
}

pub spec fn is_early(row: Row, period: Period) -> Bool {
  period.from is some(from) and row.point.time.ms < from
}

pub spec fn is_late(row: Row, period: Period) -> Bool {
  period.to is some(to) and row.point.time.ms > to
}

pub spec fn runs_forward(period: Period) -> Bool {
  if period.from is some(from) and period.to is some(to) { from <= to }
}

// Of the rows that the list leaves: those in the period, the last before it and the first after it.
pub proof fn just_the_period_is_picked(
  trace: [u8],
  unset: [Row],
  rows: [Row],
  ends_at: Int?,
  focus: Focus,
  i: Int,
) {
  require rules.are_rows_of(unset, trace), clock.are_set(rows, unset, ends_at)
  require runs_forward(focus.period), 0 <= i < rows.size

  spec is_too_early = is_early(rows[i], focus.period) and any later in i + 1..rows.size {
    is_left(rows[later], focus) and is_early(rows[later], focus.period)
  }

  spec is_too_late = is_late(rows[i], focus.period) and any earlier in 0..i {
    is_left(rows[earlier], focus) and is_late(rows[earlier], focus.period)
  }

  claim is_picked(rows, focus, i)
    == (is_left(rows[i], focus) and not is_too_early and not is_too_late)

  // The rows are in order of time, so the early ones come first and the late ones last.
  prove every later in i + 1..rows.size { rows[i].point.time.ms <= rows[later].point.time.ms }

  end = focus.window(rows).1
  prove every later in end..rows.size {
    rows[end - 1].point.time.ms <= rows[later].point.time.ms
  } by {
    shown_time_never_goes_back(trace, unset, rows, ends_at, end - 1, later)
  }
}

// Rule 9: takes any row of the whole timeline that holds at some instant of the period. The
// nearest picked row at or above it says the same of each listed block.
pub proof fn picking_hides_nothing(
  trace: [u8],
  unset: [Row],
  rows: [Row],
  ends_at: Int?,
  focus: Focus,
  i: Int,
  block: Block,
) {
  require rules.are_rows_of(unset, trace), clock.are_set(rows, unset, ends_at)
  require runs_forward(focus.period), 0 <= i < rows.size
  require is_listed(focus, block), not is_late(rows[i], focus.period)
  require if i + 1 < rows.size { not is_early(rows[i + 1], focus.period) }

  spec shown = last_left(rows, focus, i)
  claim 0 <= shown <= i and is_picked(rows, focus, shown)
  claim every between in shown + 1..i + 1 { not is_picked(rows, focus, between) }
  claim rows[shown].state(block) == rows[i].state(block)

  dropped_rows_say_nothing_new(trace, unset, rows, ends_at, focus, i, block)
  shown_time_never_goes_back(trace, unset, rows, ends_at, shown, i)
  prove every later in i + 1..rows.size { not is_early(rows[later], focus.period) }
}

// The nearest row at or above the row `i` that the list leaves.
pub spec fn last_left(rows: [Row], focus: Focus, i: Int) -> Int {
  require 0 <= i < rows.size
  decreases i

  claim 0 <= result <= i and every later in result + 1..i + 1 { not is_left(rows[later], focus) }

  if i == 0 or is_left(rows[i], focus) { i } else { last_left(rows, focus, i - 1) }
}

proof fn dropped_rows_say_nothing_new(
  trace: [u8],
  unset: [Row],
  rows: [Row],
  ends_at: Int?,
  focus: Focus,
  i: Int,
  block: Block,
) {
  require rules.are_rows_of(unset, trace), clock.are_set(rows, unset, ends_at)
  require 0 <= i < rows.size, is_listed(focus, block)
  decreases i

  spec shown = rows[last_left(rows, focus, i)]
  claim is_left(shown, focus) and shown.state(block) == rows[i].state(block)

  rules.a_change_row_changes_one_block(trace, unset, i)
  if i > 0 {
    dropped_rows_say_nothing_new(trace, unset, rows, ends_at, focus, i - 1, block)
  }
}

proof fn shown_time_never_goes_back(
  trace: [u8],
  unset: [Row],
  rows: [Row],
  ends_at: Int?,
  above: Int,
  below: Int,
) {
  require rules.are_rows_of(unset, trace), clock.are_set(rows, unset, ends_at)
  require 0 <= above <= below < rows.size

  claim rows[above].point.time.ms <= rows[below].point.time.ms

  rules.time_never_goes_back(trace, unset, above, below)
}
