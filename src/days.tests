// Checks the advice about days on generated times of up to 255 days. No trace that long would fit
// in a test, so these call the code with two made-up rows, and don't run main.
import ./arguments
import ./clock
import ./focus { Focus, Period }
import ./messages
import ./page
import ./report/words { ms_text }
import ./request { Request, View }
import ./timeline { Point, Row, Time }
import ./track

const day = 24 * 60 * 60 * 1000

// Whole days and a few milliseconds are likely, so times often tie or only just miss.
data Days { days: u8, ms: TimeOfDay }
type TimeOfDay = Int where 0 <= it < day

fn Days.total(self) -> Int { Int(@days) * day + @ms }

// A quiet ride has just these two rows, however long it is.
fn quiet_rows(length: Int) -> List<Row> {
  start = Point { time: Time { ms: 0, is_uncertain: false }, sequence: 1, block_count: 1 }
  end = Point { ..start, time: Time { ms: length, is_uncertain: false } }
  occupancy = track.Occupancy { bits: 0 }
  [
    Row { point: start, occupancy, cause: :snapshot },
    Row { point: end, occupancy, cause: :last_record },
  ]
}

// Reads the time that follows these words, as an option would.
fn time_after(text: Str, words: Str) -> Int? {
  arguments.parse_time((try text.cut_text(words).1).cut(',').0)
}

test "a refusal's advice keeps the time of day, on the first day that's accepted" (
  length: Days,
  given: Days,
) {
  var rows = quiet_rows(length.total())
  clock.set(edit rows, given.total()) catch e {
    advice = time_after("{messages.too_early(e)}", "past midnight, give ")
    expect advice is some(ms) and ms % day == given.ms and ms - day < length.total() <= ms
    return
  }

  expect given.total() >= length.total()
}

test "a period is on the last day that has its time, or the page says which day is" (
  end: Days,
  asked: Days,
  view: View,
) {
  (ends_at, time) = (max(end.total(), asked.total()), min(end.total(), asked.total()))
  period = each(Period { from: time }, Period { to: time }, Period { from: time, to: ends_at })
  text = page.printed(quiet_rows(ends_at), Request { focus: Focus { period }, view, ends_at })

  offered = time_after(text, "\n{ms_text(time)} comes again at ")
  latest = offered else time
  expect latest % day == time % day and latest <= ends_at < latest + day
  expect offered != time
}
