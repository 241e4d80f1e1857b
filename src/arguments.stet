// Reads the values of the command's options.
import ./track { Block, all_blocks }

const max_hour_digits = 9

// Reads a list such as 5-7,2, and returns each of its blocks once, in rising order.
pub fn parse_blocks(text: Str) -> List<Block>? {
  var ranges = List<(Block, Block)>()
  for item in text.split(',') {
    (first, last) = item.cut('-')
    low = try parse_block(first)
    high = try parse_block(last else first)
    if low > high { return none }
    ranges.push((low, high))
  }

  all_blocks.filter(block => ranges.any(((low, high)) => low <= block <= high))
}

fn parse_block(digits: Str) -> Block? { Block.of(try digits.parse_digits(10)) }

// Reads H:MM:SS or H:MM:SS.mmm, and returns it in milliseconds.
pub fn parse_time(text: Str) -> Size? {
  (clock, fraction) = text.cut('.')
  [hours, minutes, seconds] = clock.split(':').list() else return none
  ms = fraction else "000"
  if hours.size > max_hour_digits or minutes.size != 2 or seconds.size != 2 or ms.size != 3 {
    return none
  }

  (try parse_below(hours, 1_000_000_000)) * 3_600_000
    + (try parse_below(minutes, 60)) * 60_000
    + (try parse_below(seconds, 60)) * 1000
    + (try parse_below(ms, 1000))
}

fn parse_below(digits: Str, limit: Int) -> Int? {
  number = try digits.parse_digits(10)
  if number < limit { number } else { none }
}
