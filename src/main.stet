// ridetrace [FILE]
//
// Prints a ride controller's binary trace as a timeline of which blocks were occupied.
must only panic explicitly

import cli
import io
import ./report
import ./timeline

// Prints a ride controller's trace as a timeline of which blocks of track were occupied.
data Options {
  file: cli.FileOrDash?,  // the trace, or - for standard input, which is the default
}

Options is cli.Cli { file as "FILE" }

fn read_trace(file: cli.FileOrDash?) -> List<u8> { io.reader_or_stdin(file?.path()).read_all() }

fn main() -> u8 {
  // The timeline is of the bytes that were read, and its rows are the ones that are printed.
  claim before timeline.rows_of(trace) { last read_trace(_) returned read and read == trace }
  claim before report.write(rows, _) { last timeline.rows_of(_) returned found and found == rows }

  // Once the options ask for a timeline, exit codes 0 and 1 mean that it was written.
  claim cli.read<Options> called
  claim if result <= 1 {
    after cli.read<Options>(_) returned _ { report.write returned _ }
  }

  // Once it's worked out, the exit code says whether it has a fault, unless the output was lost.
  claim every timeline.rows_of(_) returned found {
    match found {
      none => result == 2
      some(rows) => if io.with_stdout returned _ {
        result == if any row in rows { row.cause is :fault(_) } { 1 } else { 0 }
      } else {
        result == 3
      }
    }
  }

  options = cli.read<Options>("ridetrace") catch e { return cli.report(e) }
  trace = read_trace(options.file) catch e { return io.report(2, "ridetrace: {e}") }
  rows = timeline.rows_of(trace)
    else return io.report(2, "ridetrace: no intact record in {trace.size} bytes of input")

  io.with_stdout(add => report.write(rows, add)) catch e {
    return io.report(3, "ridetrace: the timeline is incomplete: {e}")
  }

  if rows.any(row => row.cause is :fault(_)) {
    return io.report(1, "ridetrace: the trace has gaps or damage, which the timeline marks")
  }

  0
}
