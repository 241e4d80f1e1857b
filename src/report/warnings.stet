// Decides when the times that are printed may not be what they seem, and words the warning.
import ../clock
import ../ends
import ../request { Request }
import ../timeline { Row }
import ./words { ms_text, time_text }

// Takes the whole timeline, and whether a time that's picked has a `~`.
pub fn under_legend(rows: [Row], request: Request, has_uncertain_time: Bool) -> Text {
  var lines = ""
  if request.focus.period.is_given() and has_uncertain_time { lines.add("{of_period(rows)}\n") }
  if of_damaged_end(rows, request) is some(warning) { lines.add("{warning}\n") }
  if of_day(request) is some(warning) { lines.add("{warning}\n") }
  lines
}

// Rule 12: whatever prints a row's time, in either view or in a refusal, has to print this too.
pub fn of_damaged_end(rows: [Row], request: Request) -> Str? {
  if request.ends_at is none or not ends.is_end_damaged(rows) { return none }
  "The trace's end is damaged or cut off, so all times may be too late."
}

fn of_period(rows: [Row]) -> Text {
  last_certain = rows.last_where(row => not row.point.time.is_uncertain)
  times = last_certain.map(row => "Times after {time_text(row.point.time)}") else "All times"
  "{times} are uncertain, so this may not be the period you asked for."
}

fn of_day(request: Request) -> Text? {
  period = request.focus.period
  asked = try (period.from else period.to)
  again = try clock.last_recurrence(asked, try request.ends_at)
  "{ms_text(asked)} comes again at {ms_text(again)}, so this may not be the day you asked for."
}
