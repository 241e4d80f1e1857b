// Lays out what --stretches lists, a block at a time.
import ../focus { Focus, most_blocks }
import ../request { Request }
import ../stretches { Stretch }
import ../timeline { Row, has_no_negative_time }
import ../track { Block }
import ./warnings
import ./words { time_text }

data Widths { from: Int, to: Int, length: Int }

// Writes all that follows the legend. The stretches are worked out twice, to fit the columns and to
// print them. All of them at once could take many times the memory of the rows.
pub fn write<E>(rows: [Row], request: Request, add: fn([u8]) fails E) {
  proved require has_no_negative_time(rows)

  var widths = Widths { from: "from".size, to: "to".size, length: "length".size }
  var has_uncertain_time = false
  for_each_stretch(rows, request.focus, (_, stretch) => {
    widths.from = max(widths.from, time_text(stretch.from).size)
    widths.to = max(widths.to, time_text(stretch.to).size)
    widths.length = max(widths.length, time_text(stretch.length).size)
    if stretch.to.is_uncertain { has_uncertain_time = true }
  })

  add(warnings.under_legend(rows, request, has_uncertain_time))
  add("\n{columns("block", "from", "to", "state", "length", widths)}\n")
  for_each_stretch(
    rows,
    request.focus,
    (block, stretch) => add("{stretch_text(block, stretch, widths)}\n"),
  )
}

fn for_each_stretch<E>(rows: [Row], focus: Focus, visit: fn(Block, Stretch) fails E) {
  proved require has_no_negative_time(rows)

  for block in focus.blocks_shown(most_blocks(rows)) {
    for span in stretches.spans_of(rows, block, focus.period) {
      visit(block, stretches.describe(rows, block, span))
    }
  }
}

fn stretch_text(block: Block, stretch: Stretch, widths: Widths) -> Text {
  (from, to, length) = (time_text(stretch.from), time_text(stretch.to), time_text(stretch.length))
  text = columns("{block}", from, to, stretch.state?.name else "unknown", length, widths)
  if stretch.may_be_longer { "{text} or more" } else { text }
}

fn columns(block: Str, from: Str, to: Str, state: Str, length: Str, widths: Widths) -> Text {
  times = "{from.pad_start(widths.from)}  {to.pad_start(widths.to)}"
  "{block.pad_start("block".size)}  {times}  {state.pad_end(8)}  {length.pad_start(widths.length)}"
}
