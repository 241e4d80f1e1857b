// ridetrace [--blocks LIST] [--from TIME] [--to TIME] [--stretches] [--ends-at TIME] [FILE]
//
// Prints a ride controller's binary trace as a timeline of which blocks were occupied.
must only panic explicitly

import cli
import io
import system
import tasks
import ./arguments { Options }
import ./clock
import ./focus { Focus, Refusal }
import ./report
import ./report/warnings
import ./report/words
import ./rules
import ./timeline

fn refusal_text(refusal: Refusal) -> LogLine {
  match refusal {
    :no_such_block(block) => "--blocks lists block {block}, which the trace doesn't have"
    :starts_too_late(last) =>
      "--from is after the last row, which is at {system.unquoted_line(words.time_text(last))}"
    :ends_too_early(first) =>
      "--to is before the first row, which is at {system.unquoted_line(words.time_text(first))}"
  }
}

pub fn too_early_text(refusal: clock.TooEarly) -> LogLine {
  earliest = system.unquoted_line(words.ms_text(refusal.earliest_ms))
  later_day = system.unquoted_line(words.ms_text(refusal.later_day_ms))
  advice: LogLine = "if the trace ran past midnight, give {later_day}"
  "--ends-at would put the first row before 0:00:00.000, so it has to be {earliest} or later; {advice}"
}

fn faults_text(are_all_shown: Bool) -> LogLine {
  if are_all_shown {
    return "the trace has gaps or damage, which the timeline marks"
  }

  "the trace has gaps or damage; print the whole timeline to see where"
}

fn read_trace(file: cli.FileOrDash?) -> List<u8> { io.reader_or_stdin(file?.path()).read_all() }

fn main() -> u8 {
  // The timeline is of the bytes that were read, and its rows are the ones that are printed, with
  // the clock set as the options asked.
  claim before timeline.rows_of(trace) { last read_trace(_) returned read and read == trace }
  claim before report.write(rows, request, _) {
    (last Options.end_time(_) returned asked and asked == request.ends_at)
      and (last timeline.rows_of(_) returned some(found)
        and clock.are_set(rows, found, request.ends_at))
  }

  // What's printed is what the options picked, and never something that was refused.
  claim before report.write(rows, request, _) {
    (last Options.focus(_) returned asked and asked == request.focus)
      and request.focus.refusal(rows) is none
  }

  // Nothing ends the program early with a code of its own, which these claims wouldn't see.
  claim tasks.Exit.quit never called

  // Whatever was asked for, exit codes 0 and 1 mean that it was printed, and that none was lost.
  claim if result <= 1 { io.with_stdout returned _ }
  claim if io.with_stdout failed { result == 3 }

  // Once the options ask for a timeline, exit codes 0 and 1 mean that it was written.
  claim cli.read<Options> called
  claim if result <= 1 {
    after cli.read<Options>(_) returned _ { report.write returned _ }
  }

  // Once it's worked out, the exit code says whether the whole of it has a fault, unless the
  // options were refused or the output was lost.
  claim every timeline.rows_of(_) returned found {
    match found {
      none => result == 2
      some(rows) => if clock.set failed or Focus.refusal returned some(_) {
        result == 2
      } else if io.with_stdout returned _ {
        result == if any row in rows { row.cause is :fault(_) } { 1 } else { 0 }
      } else {
        result == 3
      }
    }
  }

  options = arguments.read() catch e {
    if e.reason is not :help { return cli.report(e) }
    arguments.print_help(e.help) catch lost {
      return io.report(3, "ridetrace: the help is incomplete: {lost}")
    }

    return 0
  }

  request = options.request() catch e { return cli.report(e) }
  trace = read_trace(options.file) catch e { return io.report(2, "ridetrace: {e}") }
  var rows = timeline.rows_of(trace)
    else return io.report(2, "ridetrace: no intact record in {trace.size} bytes of input")

  proof rules.time_starts_at_zero(trace, rows)
  if request.ends_at is some(ms) {
    proof rules.time_ends_at_the_last_record(trace, rows)
    clock.set(edit rows, ms) catch e { return io.report(2, "ridetrace: {too_early_text(e)}") }
  }

  if request.focus.refusal(rows) is some(refusal) {
    Log.line("ridetrace: {refusal_text(refusal)}")
    if refusal.gives_time() and warnings.of_damaged_end(rows, request) is some(warning) {
      Log.line(system.unquoted_line(warning))
    }

    return 2
  }

  io.with_stdout(add => report.write(rows, request, add)) catch e {
    return io.report(3, "ridetrace: the timeline is incomplete: {e}")
  }

  if rows.any(row => row.cause is :fault(_)) {
    are_all_shown = request.view is :timeline and not request.focus.period.is_given()
    return io.report(1, "ridetrace: {faults_text(are_all_shown)}")
  }

  0
}
