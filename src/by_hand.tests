// Picks rows and works out stretches from the whole timeline's text, as a technician would by hand,
// and compares that with what the options print. The rides are generated, with every kind of fault.
import ./clock
import ./focus { Focus, Period }
import ./page { printed_lines }
import ./report/words { ms_text, time_text }
import ./request { Request }
import ./simulator { Step, ride_of }
import ./timeline { Row }
import ./track { Block, BlockCount, all_blocks }

// A row of the whole timeline. It has a mark for each of its blocks.
data Line { time: Text, record: Text, marks: Text, words: Text }

fn read_line(text: Str) -> Line? {
  words = text.words().list()
  if words.is_empty() or words[0] == "time" { return none }
  end = 2 + words.count(word => word is "#" | "." | "?")
  Line {
    time: words[0],
    record: words[1],
    marks: words[2..end].join(""),
    words: words[end..].join(" "),
  }
}

fn ms_in(time: Str) -> Int {
  parts = time.trim_prefix("~").replace(".", "").split(':').filter_map(part => part.to_int())
  (parts[0] * 60 + parts[1]) * 60_000 + parts[2]
}

fn Line.mark(self, block: Int) -> Str { @marks.slice(block - 1, block) else "?" }
fn Line.changes(self, block: Int) -> Bool { @words.starts_with("block {block} ") }
fn Line.loses_time(self) -> Bool { @words.contains("times are uncertain") }

fn moved_by_hand(whole: [Line], ends_at: Int) -> List<Line> {
  end = whole.first_where(line => line.words == "last intact record") else panic("it's printed")
  is_uncertain = whole.any(line => line.loses_time())
  whole.map(line => {
    ms = ends_at - (ms_in(end.time) - ms_in(line.time))
    words = line.words.replace(
      "so later times are uncertain",
      "so all times are uncertain, especially earlier ones",
    )
    Line { ..line, time: time_text(timeline.Time { ms, is_uncertain }), words }
  })
}

fn is_before(time: Str, period: Period) -> Bool { ms_in(time) < (period.from else 0) }
fn is_after(time: Str, period: Period) -> Bool { ms_in(time) > (period.to else Int.max_value()) }

fn widest(texts: [Text]) -> Int { texts.map(text => text.size).max() else 0 }

fn warning(whole: [Line], period: Period, times: [Text]) -> List<Text> {
  if period == Period {} or not times.any(time => time.starts_with("~")) { return [] }
  if whole[0].time.starts_with("~") {
    return ["All times are uncertain, so this may not be the period you asked for."]
  }

  last = whole[whole.count(line => not line.time.starts_with("~")) - 1].time
  ["Times after {last} are uncertain, so this may not be the period you asked for."]
}

fn Line.is_unreadable(self) -> Bool { @words.contains("unreadable byte") }

fn ends_damaged(whole: [Line]) -> Bool {
  end = whole.find_where(line => line.words == "last intact record") else panic("it's printed")
  whole[end..].any(line => line.is_unreadable() or line.words.contains("cut off"))
}

const day = 24 * 60 * 60 * 1000

fn clock_warnings(whole: [Line], period: Period, ends_at: Int?) -> List<Text> {
  end = ends_at else return []
  var lines = List<Text>()
  if ends_damaged(whole) {
    lines.push("The trace's end is damaged or cut off, so all times may be too late.")
  }

  asked = period.from else period.to else return lines
  var again = asked
  while again + day <= end { again += day }
  if again > asked {
    (first, second) = (ms_text(asked), ms_text(again))
    lines.push("{first} comes again at {second}, so this may not be the day you asked for.")
  }

  lines
}

fn timeline_by_hand(whole: [Line], focus: Focus, ends_at: Int?) -> List<Text> {
  (period, listed) = (focus.period, focus.blocks else all_blocks)
  left = whole.filter(
    line => not line.words.starts_with("block ") or listed.any(block => line.changes(block))
  )
  lines = left.filter(line => is_before(line.time, period)).last_items(1)
    + left.filter(line => not is_before(line.time, period) and not is_after(line.time, period))
    + left.filter(line => is_after(line.time, period)).first_items(1)

  times = lines.map(line => "{line.time}")
  (time_width, record_width) = (widest(times), max(6, widest(lines.map(line => "{line.record}"))))
  var output = warning(whole, period, times) + clock_warnings(whole, period, ends_at)
  for index, line in lines {
    blocks: List<Block> = focus.blocks else copy all_blocks[..line.marks.size]
    width = if blocks[blocks.size - 1] > 9 { 3 } else { 2 }
    if index == 0 or line.marks.size != lines[index - 1].marks.size {
      numbers = blocks.map(block => "{block}".pad_start(width)).join("")
      output.push("")
      output.push("{"time".pad_start(time_width)}  {"record".pad_start(record_width)} {numbers}")
    }

    marks = blocks.map(block => line.mark(block).pad_start(width)).join("")
    start = "{line.time.pad_start(time_width)}  {line.record.pad_start(record_width)}"
    output.push("{start} {marks}  {line.words}")
  }

  output
}

data Entry { block: Text, from: Text, to: Text, state: Text, length: Text, suffix: Text = "" }

fn entries_for(whole: [Line], block: Block) -> List<Entry> {
  var entries = List<Entry>(), done = 0
  while done < whole.size {
    (first, is_first) = (whole[done], done == 0)
    var is_uncertain = false
    while done < whole.size and whole[done].mark(block) == first.mark(block) {
      if whole[done].loses_time() { is_uncertain = true }
      done += 1
    }

    next = whole.get(done) else whole[done - 1]
    is_open = (is_first and first.is_unreadable()) or (done == whole.size and ends_damaged(whole))
    is_exact =
      not is_open and (first.mark(block) == "?" or (first.changes(block) and next.changes(block)))
    ms = ms_in(next.time) - ms_in(first.time)
    entries.push(Entry {
      block: "{block}",
      from: first.time,
      to: next.time,
      state: match first.mark(block) {
        "#" => "occupied"
        "." => "clear"
        else => "unknown"
      },
      length: time_text(timeline.Time { ms, is_uncertain }),
      suffix: if is_exact { "" } else { " or more" },
    })
  }

  entries
}

fn stretches_by_hand(whole: [Line], focus: Focus, ends_at: Int?) -> List<Text> {
  blocks = focus.blocks else all_blocks.filter(block => whole.any(line => line.marks.size >= block))
  listed = blocks
    .flat_map(block => entries_for(whole, block))
    .filter(
      entry => not is_before(entry.to, focus.period) and not is_after(entry.from, focus.period)
    )
  entries =
    [Entry { block: "block", from: "from", to: "to", state: "state", length: "length" }] + listed

  (starts, ends) = (entries.map(entry => "{entry.from}"), entries.map(entry => "{entry.to}"))
  widths = (widest(starts), widest(ends), widest(entries.map(entry => "{entry.length}")))
  var output =
    warning(whole, focus.period, starts + ends) + clock_warnings(whole, focus.period, ends_at)
  output.push("")
  for entry in entries {
    cells = [
      entry.block.pad_start(5),
      entry.from.pad_start(widths.0),
      entry.to.pad_start(widths.1),
      entry.state.pad_end(8),
      entry.length.pad_start(widths.2),
    ]
    output.push(cells.join("  ") + entry.suffix)
  }

  output
}

// A time that's at some row's, or a millisecond either side of it.
data Near { row: u16, nudge: u8 }

fn Near.ms_among(self, rows: [Row]) -> Int {
  ms = rows[Int(@row) % rows.size].point.time.ms + Int(@nudge) % 3 - 1
  ms.clamp(0, rows[rows.size - 1].point.time.ms)
}

test "both views are what the whole timeline gives by hand" (
  steps: List<Step>,
  block_count: BlockCount,
  picks: List<u8>,
  from: Near?,
  to: Near?,
  clock_start: u32?,
  days_early: u8,
) {
  var rows = timeline.rows_of(ride_of(steps, block_count).trace) else return
  var whole = printed_lines(rows)[2..].filter_map(line => read_line(line))
  ends_at = clock_start.map(start => start + rows[rows.size - 1].point.time.ms)
  if ends_at is some(ms) {
    clock.set(edit rows, ms)
    whole = moved_by_hand(whole, ms)
  }

  most = widest(whole.map(line => "{line.marks}"))
  listed = all_blocks.filter(block => picks.any(pick => Int(pick) % most + 1 == block))
  var period = Period {
    from: from.map(near => near.ms_among(rows)),
    to: to.map(near => near.ms_among(rows)),
  }

  if period.from is some(start) and period.to is some(end) and start > end {
    period = Period { from: end, to: start }
  }

  var focuses: List<Focus> = [Focus { period }]
  if not listed.is_empty() { focuses.push(Focus { blocks: listed, period }) }
  if period.from is some(start) and start >= day {
    earlier = start - (Int(days_early) % (start / day) + 1) * day
    focuses.push(Focus { period: Period { ..period, from: earlier } })
  }

  for wanted in focuses {
    if is_after(whole[0].time, period) {
      expect ends_at is not none and wanted.refusal(rows) is some(:ends_too_early(_))
      continue
    }

    expect wanted.refusal(rows) is none
    expect printed_lines(rows, Request { focus: wanted, view: :timeline, ends_at })[2..]
      == timeline_by_hand(whole, wanted, ends_at)
    expect printed_lines(rows, Request { focus: wanted, view: :stretches, ends_at })[1..]
      == stretches_by_hand(whole, wanted, ends_at)
  }
}
