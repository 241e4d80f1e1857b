// Gathers what report.write prints, for the tests that don't run main.
import ./report
import ./request { Request }
import ./timeline { Row }

pub fn printed(rows: [Row], request: Request = Request {}) -> Text {
  var output = List<u8>()
  report.write(rows, request, piece => output.extend(piece))
  output.utf8_lossy()
}

pub fn printed_lines(rows: [Row], request: Request = Request {}) -> List<Text> {
  printed(rows, request).lines().map(line => "{line}")
}
