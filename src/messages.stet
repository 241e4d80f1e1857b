// Words what the command says on standard error. arguments.stet words the mistakes that show in the
// options alone.
import io
import system { unquoted_line }
import ./clock { TooEarly }
import ./focus { Refusal }
import ./report/warnings
import ./report/words { ms_text, time_text }
import ./request { Request }
import ./timeline { Row }

pub fn unreadable(error: io.Error) -> LogLine { "ridetrace: {error}" }
pub fn lost_help(error: io.Error) -> LogLine { "ridetrace: the help is incomplete: {error}" }

pub fn lost_timeline(error: io.Error) -> LogLine {
  "ridetrace: the timeline is incomplete: {error}"
}

pub fn no_record(trace_size: Size) -> LogLine {
  "ridetrace: no intact record in {trace_size} bytes of input"
}

pub fn too_early(refusal: TooEarly) -> LogLine {
  earliest = unquoted_line(ms_text(refusal.earliest_ms))
  later_day = unquoted_line(ms_text(refusal.later_day_ms))
  problem: LogLine = "--ends-at would put the first row before 0:00:00.000"
  advice: LogLine = "if the trace ran past midnight, give {later_day}"
  "ridetrace: {problem}, so it has to be {earliest} or later; {advice}"
}

// Takes the whole timeline, and returns the reason and any warning about the time that it gives.
pub fn refused(refusal: Refusal, rows: [Row], request: Request) -> List<LogLine> {
  var lines: List<LogLine> = ["ridetrace: {refusal_text(refusal)}"]
  if refusal.gives_time() and warnings.of_damaged_end(rows, request) is some(warning) {
    lines.push(unquoted_line(warning))
  }

  lines
}

fn refusal_text(refusal: Refusal) -> LogLine {
  match refusal {
    :no_such_block(block) => "--blocks lists block {block}, which the trace doesn't have"
    :starts_too_late(last) =>
      "--from is after the last row, which is at {unquoted_line(time_text(last))}"
    :ends_too_early(first) =>
      "--to is before the first row, which is at {unquoted_line(time_text(first))}"
  }
}

// With a period or --stretches, a fault may not be among what's printed.
pub fn faults(request: Request) -> LogLine {
  if request.view is :timeline and not request.focus.period.is_given() {
    return "ridetrace: the trace has gaps or damage, which the timeline marks"
  }

  "ridetrace: the trace has gaps or damage; print the whole timeline to see where"
}
