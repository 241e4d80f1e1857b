// ridetrace [--blocks LIST] [--from TIME] [--to TIME] [--stretches] [--ends-at TIME] [FILE]
//
// Prints a ride controller's binary trace as a timeline of which blocks were occupied.
must only panic explicitly

import cli
import io
import tasks
import ./arguments { Options }
import ./clock
import ./focus { Focus }
import ./messages
import ./proofs/rules
import ./report
import ./timeline

// The exit codes other than 0. Main's claims give their own numbers, which are README.md's.
const has_faults: u8 = 1
const nothing_printed: u8 = 2
const output_lost: u8 = 3

fn read_trace(file: cli.FileOrDash?) -> List<u8> { io.reader_or_stdin(file?.path()).read_all() }

fn main() -> u8 {
  // The timeline is of the bytes that were read, and its rows are the ones that are printed, with
  // the clock set as the options asked.
  claim before timeline.rows_of(trace) { last read_trace(_) returned read and read == trace }
  claim before report.write(rows, request, _) {
    (last Options.end_time(_) returned asked and asked == request.ends_at)
      and (last timeline.rows_of(_) returned some(found)
        and clock.are_set(rows, found, request.ends_at))
  }

  // What's printed is what the options picked, and never something that was refused.
  claim before report.write(rows, request, _) {
    (last Options.focus(_) returned asked and asked == request.focus)
      and request.focus.refusal(rows) is none
  }

  // Nothing ends the program early with a code of its own, which these claims wouldn't see.
  claim tasks.Exit.quit never called

  // Whatever was asked for, exit codes 0 and 1 mean that it was printed, and that none was lost.
  claim if result <= 1 { io.with_stdout returned _ }
  claim if io.with_stdout failed { result == 3 }

  // Once the options ask for a timeline, exit codes 0 and 1 mean that it was written.
  claim cli.read<Options> called
  claim if result <= 1 {
    after cli.read<Options>(_) returned _ { report.write returned _ }
  }

  // Once it's worked out, the exit code says whether the whole of it has a fault, unless the
  // options were refused or the output was lost.
  claim every timeline.rows_of(_) returned found {
    match found {
      none => result == 2
      some(rows) => if clock.set failed or Focus.refusal returned some(_) {
        result == 2
      } else if io.with_stdout returned _ {
        result == if any row in rows { row.cause is :fault(_) } { 1 } else { 0 }
      } else {
        result == 3
      }
    }
  }

  // Read the options.
  options = arguments.read() catch e {
    if e.reason is not :help { return cli.report(e) }
    arguments.print_help(e.help) catch lost {
      return io.report(output_lost, messages.lost_help(lost))
    }

    return 0
  }

  request = options.request() catch e { return cli.report(e) }

  // Work out the whole timeline.
  trace = read_trace(options.file) catch e {
    return io.report(nothing_printed, messages.unreadable(e))
  }

  var rows =
    timeline.rows_of(trace) else return io.report(nothing_printed, messages.no_record(trace.size))
  proof rules.time_starts_at_zero(trace, rows)

  // Set its clock, and see that it has what was asked for.
  if request.ends_at is some(ms) {
    proof rules.time_ends_at_the_last_record(trace, rows)
    clock.set(edit rows, ms) catch e { return io.report(nothing_printed, messages.too_early(e)) }
  }

  if request.focus.refusal(rows) is some(refusal) {
    for line in messages.refused(refusal, rows, request) { Log.line(line) }
    return nothing_printed
  }

  // Print that part, and judge the whole.
  io.with_stdout(add => report.write(rows, request, add)) catch e {
    return io.report(output_lost, messages.lost_timeline(e))
  }

  if rows.any(row => row.cause is :fault(_)) {
    return io.report(has_faults, messages.faults(request))
  }

  0
}
