// Lays the timeline out as text. Time runs down the page, and each block has a column.
import ./continuity { Break, Missing }
import ./timeline { Cause, Fault, Row, Time }
import ./track { Block, BlockCount, Occupancy }

const legend = """
  # occupied   . clear   ? unknown   ~ uncertain time
  Each row holds until the next. Times count from the first intact record.

  """

data Widths { time: Int, sequence: Int }

pub fn write<E>(rows: [Row], add: fn([u8]) fails E) {
  widths = widths_for(rows)
  add(legend)
  for index, row in rows {
    if index == 0 or row.point.block_count != rows[index - 1].point.block_count {
      add("\n{heading(row.point.block_count, widths)}\n")
    }

    add("{row_text(row, widths)}\n")
  }
}

fn widths_for(rows: [Row]) -> Widths {
  var time = "time".size, sequence = "record".size
  for row in rows {
    time = max(time, time_text(row.point.time).size)
    sequence = max(sequence, "{row.point.sequence}".size)
  }

  Widths { time, sequence }
}

fn heading(block_count: BlockCount, widths: Widths) -> Text {
  var numbers = ""
  for block in 1..=block_count { numbers.add("{block}".pad_start(column_width(block_count))) }
  columns("time", "record", numbers, widths)
}

fn row_text(row: Row, widths: Widths) -> Text {
  blocks = occupancy_text(row.occupancy, row.point.block_count)
  start = columns(time_text(row.point.time), "{row.point.sequence}", blocks, widths)
  "{start}  {cause_text(row.cause)}"
}

fn occupancy_text(occupancy: Occupancy?, block_count: BlockCount) -> Text {
  // Each block has a column, which ends with its own state.
  spec width = if block_count < 10 { 2 } else { 3 }
  claim result.size == block_count * width
  claim every block in 1..=block_count { result[block * width - 1] == symbol(occupancy, block)[0] }

  padding = " ".repeat(column_width(block_count) - 1)
  var text = ""
  for block in 1..block_count + 1 {
    invariant text.size == (block - 1) * width

    text.add(padding)
    text.add(symbol(occupancy, block))
  }

  text
}

fn column_width(block_count: BlockCount) -> Int {
  if block_count < 10 { 2 } else { 3 }
}

fn columns(time: Str, sequence: Str, blocks: Str, widths: Widths) -> Text {
  "{time.pad_start(widths.time)}  {sequence.pad_start(widths.sequence)} {blocks}"
}

fn symbol(occupancy: Occupancy?, block: Block) -> Text {
  claim result == match occupancy {
    none => "?"
    some(known) => if known.bits & (1 << (block - 1)) == 0 { "." } else { "#" }
  }

  known = occupancy else return "?"
  match known.state(block) {
    :occupied => "#"
    :clear => "."
  }
}

// As in 1:02:03.456. The hours have no limit.
fn time_text(time: Time) -> Text {
  mark = if time.is_uncertain { "~" } else { "" }
  seconds = time.ms / 1000
  clock = "{seconds / 3600}:{(seconds / 60 % 60).zero_pad(2)}:{(seconds % 60).zero_pad(2)}"
  "{mark}{clock}.{(time.ms % 1000).zero_pad(3)}"
}

fn cause_text(cause: Cause) -> Text {
  match cause {
    :snapshot => "snapshot"
    :change(block, state) => "block {block} {state.name}"
    :no_snapshot_yet => "no snapshot yet"
    :last_record => "last intact record"
    :fault(fault) => fault_text(fault)
  }
}

fn fault_text(fault: Fault) -> Text {
  match fault {
    :unreadable(offset, size) => "{size.with_noun("unreadable byte")} at offset {offset}"
    :stale(offset, count) =>
      "{count.with_noun("late or repeated record")} at offset {offset}, left out"
    :cut_off(offset) => "the file is cut off in the record at offset {offset}"
    :contradicted(sequence) => "record {sequence} shows that a change went unrecorded"
    :broken(found) => {
      warning = if found.loses_time() { ", so later times are uncertain" } else { "" }
      "{break_text(found)}{warning}"
    }
  }
}

fn break_text(found: Break) -> Text {
  match found {
    :short_gap(missing) => missing_text(missing)
    :long_gap(missing) => "{missing_text(missing)} and could hide a rollover"
    :overdue => "the next record is overdue"
    :restarted => "the controller restarted"
    :block_count_changed => "the number of blocks changed"
  }
}

fn missing_text(missing: Missing) -> Text {
  if missing.first == missing.last { return "record {missing.first} is missing" }
  "records {missing.first} to {missing.last} are missing"
}
