// Lays the timeline or its stretches out as text.
import ./focus { Focus, most_blocks }
import ./report/warnings
import ./report/words { cause_text, ms_text, time_text }
import ./request { Request }
import ./stretches { Stretch }
import ./timeline { Row, has_no_negative_time }
import ./track { Block, BlockCount }

data Widths { time: Int, sequence: Int }
data StretchWidths { from: Int, to: Int, length: Int }

// Takes the whole timeline, with its clock already set if the request has one, and writes the part
// that's in focus.
pub fn write<E>(rows: [Row], request: Request, add: fn([u8]) fails E) {
  proved require has_no_negative_time(rows)

  add(legend(request))
  match request.view {
    :timeline => write_timeline(rows, request, add)
    :stretches => write_stretches(rows, request, add)
  }
}

fn legend(request: Request) -> Text {
  about_times = match request.ends_at {
    some(ms) => "The last intact record is set to {ms_text(ms)}."
    none => "Times count from the first intact record."
  }

  match request.view {
    :timeline => """
      # occupied   . clear   ? unknown   ~ uncertain time
      Each row holds until the next. {about_times}

      """
    :stretches => "{about_times} ~ marks an uncertain time or length.\n"
  }
}

// Time runs down the page, and each block has a column.
fn write_timeline<E>(rows: [Row], request: Request, add: fn([u8]) fails E) {
  proved require has_no_negative_time(rows)

  focus = request.focus
  (start, end) = focus.window(rows)
  window = rows[start..end]
  widths = widths_for(window, focus)
  has_uncertain_time = window.any(row => row.point.time.is_uncertain and focus.keeps(row))
  add(warnings.under_legend(rows, request, has_uncertain_time))

  var headed: BlockCount? = none
  for row in window {
    if not focus.keeps(row) { continue }
    blocks = focus.blocks_shown(row.point.block_count)
    if headed != row.point.block_count { add("\n{heading(blocks, widths)}\n") }
    headed = row.point.block_count
    add("{row_columns(row, blocks, widths)}  {cause_text(row.cause, request)}\n")
  }
}

fn widths_for(rows: [Row], focus: Focus) -> Widths {
  var time = "time".size, sequence = "record".size
  for row in rows {
    if not focus.keeps(row) { continue }
    time = max(time, time_text(row.point.time).size)
    sequence = max(sequence, "{row.point.sequence}".size)
  }

  Widths { time, sequence }
}

fn heading(blocks: [Block], widths: Widths) -> Text {
  var numbers = ""
  width = column_width(blocks)
  for block in blocks { numbers.add("{block}".pad_start(width)) }
  columns("time", "record", numbers, widths)
}

fn row_columns(row: Row, blocks: [Block], widths: Widths) -> Text {
  columns(time_text(row.point.time), "{row.point.sequence}", occupancy_text(row, blocks), widths)
}

fn occupancy_text(row: Row, blocks: [Block]) -> Text {
  // Each block has a column, which ends with its own state.
  spec width = if any block in blocks { block > 9 } { 3 } else { 2 }
  claim result.size == blocks.size * width
  claim every at, block in blocks { result[(at + 1) * width - 1] == symbol(row, block)[0] }

  padding = " ".repeat(column_width(blocks) - 1)
  var text = ""
  for at, block in blocks {
    invariant text.size == at * width

    text.add(padding)
    text.add(symbol(row, block))
  }

  text
}

fn column_width(blocks: [Block]) -> Int {
  if blocks.any(block => block > 9) { 3 } else { 2 }
}

fn columns(time: Str, sequence: Str, blocks: Str, widths: Widths) -> Text {
  "{time.pad_start(widths.time)}  {sequence.pad_start(widths.sequence)} {blocks}"
}

fn symbol(row: Row, block: Block) -> Str {
  claim result
    == if row.occupancy is some(known) and block <= row.point.block_count {
      if known.bits & (1 << (block - 1)) == 0 { "." } else { "#" }
    } else {
      "?"
    }

  state = row.state(block) else return "?"
  match state {
    :occupied => "#"
    :clear => "."
  }
}

// The stretches are worked out twice, to fit the columns and to print them. All of them at once
// could take many times the memory of the rows.
fn write_stretches<E>(rows: [Row], request: Request, add: fn([u8]) fails E) {
  proved require has_no_negative_time(rows)

  var widths = StretchWidths { from: "from".size, to: "to".size, length: "length".size }
  var has_uncertain_time = false
  for_each_stretch(rows, request.focus, (_, stretch) => {
    widths.from = max(widths.from, time_text(stretch.from).size)
    widths.to = max(widths.to, time_text(stretch.to).size)
    widths.length = max(widths.length, time_text(stretch.length).size)
    if stretch.to.is_uncertain { has_uncertain_time = true }
  })

  add(warnings.under_legend(rows, request, has_uncertain_time))
  add("\n{stretch_columns("block", "from", "to", "state", "length", widths)}\n")
  for_each_stretch(
    rows,
    request.focus,
    (block, stretch) => add("{stretch_text(block, stretch, widths)}\n"),
  )
}

fn for_each_stretch<E>(rows: [Row], focus: Focus, visit: fn(Block, Stretch) fails E) {
  proved require has_no_negative_time(rows)

  for block in focus.blocks_shown(most_blocks(rows)) {
    for span in stretches.spans_of(rows, block, focus.period) {
      visit(block, stretches.describe(rows, block, span))
    }
  }
}

fn stretch_text(block: Block, stretch: Stretch, widths: StretchWidths) -> Text {
  (from, to, length) = (time_text(stretch.from), time_text(stretch.to), time_text(stretch.length))
  text = stretch_columns("{block}", from, to, stretch.state?.name else "unknown", length, widths)
  if stretch.may_be_longer { "{text} or more" } else { text }
}

fn stretch_columns(
  block: Str,
  from: Str,
  to: Str,
  state: Str,
  length: Str,
  widths: StretchWidths,
) -> Text {
  times = "{from.pad_start(widths.from)}  {to.pad_start(widths.to)}"
  "{block.pad_start("block".size)}  {times}  {state.pad_end(8)}  {length.pad_start(widths.length)}"
}
