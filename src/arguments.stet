// Declares the command's options, reads them and checks them. The comments on Options are the text
// of --help.
import cli
import io
import ./focus { Focus, Period }
import ./proofs/picking
import ./request { Request }
import ./track { Block, all_blocks }

// Hours don't wrap, so they need some limit for a time's milliseconds to fit in a Size. It's on
// their digits, so leading zeros count.
const max_hour_digits = 9
const hour_limit = 10.pow(max_hour_digits)

// Prints a ride controller's trace as a timeline of which blocks of track were occupied.
pub data Options {
  file: cli.FileOrDash?,  // the trace, or - for standard input, which is the default
  blocks: Text?,          // show only these blocks, as in 2,5-7
  from: Text?,            // start at this time, as in 1:02:03 or 1:02:03.456
  to: Text?,              // end at this time
  stretches: Bool,        // list how long each block was occupied, clear or unknown
  ends_at: Text?,         // show clock times, with the last intact record at this time
}

pub Options is cli.Cli {
  file as "FILE",
  blocks as "--blocks LIST",
  from as "--from TIME",
  to as "--to TIME",
  ends_at as "--ends-at TIME"
}

// Fails if the command line is wrong, or asks for help.
pub fn read() -> Options { cli.read<Options>("ridetrace", prints_help: false) }

// The library would print it too, but exits with 101 if it's lost.
pub fn print_help(lines: [LogLine]) {
  io.with_stdout(add => for line in lines { add("{line.unquoted()}\n") })
}

// The order of these decides which mistake is named, if there are several.
pub fn Options.request(self) -> Request {
  ends_at = @end_time()
  focus = @focus()
  Request { focus, view: if @stretches { :stretches } else { :timeline }, ends_at }
}

fn Options.end_time(self) -> Size? { @ends_at.map(time => read_time("--ends-at", time)) }

fn Options.focus(self) -> Focus {
  claim if succeeds { picking.runs_forward(result.period) }

  blocks = @blocks.map(list => read_blocks(list))
  from = @from.map(time => read_time("--from", time))
  to = @to.map(time => read_time("--to", time))
  if from is some(start) and to is some(end) and start > end {
    fail cli.invalid("ridetrace", "--from is after --to")
  }

  Focus { blocks, period: Period { from, to } }
}

fn read_blocks(list: Str) -> List<Block> {
  parse_blocks(list) else fail cli.invalid(
    "ridetrace",
    "--blocks has to list numbers from 1 to 64 and rising ranges, such as 2,5-7",
  )
}

fn read_time(option: LogLine, time: Str) -> Size {
  parse_time(time)
    else fail cli.invalid("ridetrace", "{option} has to be a time, as H:MM:SS or H:MM:SS.mmm")
}

// Reads a list such as 5-7,2, and returns each of its blocks once, in rising order.
fn parse_blocks(text: Str) -> List<Block>? {
  var ranges = List<(Block, Block)>()
  for item in text.split(',') {
    (first, last) = item.cut('-')
    low = try parse_block(first)
    high = try parse_block(last else first)
    if low > high { return none }
    ranges.push((low, high))
  }

  all_blocks.filter(block => ranges.any(((low, high)) => low <= block <= high))
}

fn parse_block(digits: Str) -> Block? { Block.of(try digits.parse_digits(10)) }

// Reads H:MM:SS or H:MM:SS.mmm, and returns it in milliseconds.
pub fn parse_time(text: Str) -> Size? {
  (clock, fraction) = text.cut('.')
  [hours, minutes, seconds] = clock.split(':').list() else return none
  ms = fraction else "000"
  if hours.size > max_hour_digits or minutes.size != 2 or seconds.size != 2 or ms.size != 3 {
    return none
  }

  (try parse_below(hours, hour_limit)) * 3_600_000
    + (try parse_below(minutes, 60)) * 60_000
    + (try parse_below(seconds, 60)) * 1000
    + (try parse_below(ms, 1000))
}

fn parse_below(digits: Str, limit: Int) -> Int? {
  number = try digits.parse_digits(10)
  if number < limit { number } else { none }
}
