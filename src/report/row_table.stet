// Lays out the timeline. Time runs down the page, and each block has a column.
import ../focus { Focus }
import ../request { Request }
import ../timeline { Row, has_no_negative_time }
import ../track { Block, BlockCount }
import ./warnings
import ./words { cause_text, time_text }

data Widths { time: Int, sequence: Int }

// Writes all that follows the legend.
pub fn write<E>(rows: [Row], request: Request, add: fn([u8]) fails E) {
  proved require has_no_negative_time(rows)

  focus = request.focus
  (start, end) = focus.window(rows)
  window = rows[start..end]
  widths = widths_for(window, focus)
  has_uncertain_time = window.any(row => row.point.time.is_uncertain and focus.keeps(row))
  add(warnings.under_legend(rows, request, has_uncertain_time))

  var headed: BlockCount? = none
  for row in window {
    if not focus.keeps(row) { continue }
    blocks = focus.blocks_shown(row.point.block_count)
    if headed != row.point.block_count { add("\n{heading(blocks, widths)}\n") }
    headed = row.point.block_count
    add("{row_columns(row, blocks, widths)}  {cause_text(row.cause, request)}\n")
  }
}

fn widths_for(rows: [Row], focus: Focus) -> Widths {
  var time = "time".size, sequence = "record".size
  for row in rows {
    if not focus.keeps(row) { continue }
    time = max(time, time_text(row.point.time).size)
    sequence = max(sequence, "{row.point.sequence}".size)
  }

  Widths { time, sequence }
}

fn heading(blocks: [Block], widths: Widths) -> Text {
  var numbers = ""
  width = column_width(blocks)
  for block in blocks { numbers.add("{block}".pad_start(width)) }
  columns("time", "record", numbers, widths)
}

fn row_columns(row: Row, blocks: [Block], widths: Widths) -> Text {
  columns(time_text(row.point.time), "{row.point.sequence}", occupancy_text(row, blocks), widths)
}

fn occupancy_text(row: Row, blocks: [Block]) -> Text {
  // Each block has a column, which ends with its own state.
  spec width = if any block in blocks { block > 9 } { 3 } else { 2 }
  claim result.size == blocks.size * width
  claim every at, block in blocks { result[(at + 1) * width - 1] == symbol(row, block)[0] }

  padding = " ".repeat(column_width(blocks) - 1)
  var text = ""
  for at, block in blocks {
    invariant text.size == at * width

    text.add(padding)
    text.add(symbol(row, block))
  }

  text
}

fn column_width(blocks: [Block]) -> Int {
  if blocks.any(block => block > 9) { 3 } else { 2 }
}

fn columns(time: Str, sequence: Str, blocks: Str, widths: Widths) -> Text {
  "{time.pad_start(widths.time)}  {sequence.pad_start(widths.sequence)} {blocks}"
}

fn symbol(row: Row, block: Block) -> Str {
  claim result
    == if row.occupancy is some(known) and block <= row.point.block_count {
      if known.bits & (1 << (block - 1)) == 0 { "." } else { "#" }
    } else {
      "?"
    }

  state = row.state(block) else return "?"
  match state {
    :occupied => "#"
    :clear => "."
  }
}
