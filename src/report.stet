// Prints the page: a legend, any warnings, and then the rows or the stretches.
import ./report/row_table
import ./report/stretch_table
import ./report/words { ms_text }
import ./request { Request }
import ./timeline { Row, has_no_negative_time }

// Takes the whole timeline, with its clock already set if the request has one, and writes the part
// that's in focus.
pub fn write<E>(rows: [Row], request: Request, add: fn([u8]) fails E) {
  proved require has_no_negative_time(rows)

  add(legend(request))
  match request.view {
    :timeline => row_table.write(rows, request, add)
    :stretches => stretch_table.write(rows, request, add)
  }
}

fn legend(request: Request) -> Text {
  about_times = match request.ends_at {
    some(ms) => "The last intact record is set to {ms_text(ms)}."
    none => "Times count from the first intact record."
  }

  match request.view {
    :timeline => """
      # occupied   . clear   ? unknown   ~ uncertain time
      Each row holds until the next. {about_times}

      """
    :stretches => "{about_times} ~ marks an uncertain time or length.\n"
  }
}
