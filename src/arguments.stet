// Reads the values of the command's options.
import ./track { Block, all_blocks }

// Reads a list such as 5-7,2, and returns each of its blocks once, in rising order.
pub fn parse_blocks(text: Str) -> List<Block>? {
  var ranges = List<(Block, Block)>()
  for item in text.split(',') {
    (first, last) = item.cut('-')
    low = try parse_block(first)
    high = try parse_block(last else first)
    if low > high { return none }
    ranges.push((low, high))
  }

  all_blocks.filter(block => ranges.any(((low, high)) => low <= block <= high))
}

fn parse_block(digits: Str) -> Block? { Block.of(try digits.parse_digits(10)) }
