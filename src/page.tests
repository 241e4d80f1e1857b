// Gathers what report.write prints, for the tests that don't run main.
import ./focus { Focus }
import ./report { View }
import ./timeline { Row }

pub fn printed(rows: [Row], focus: Focus, view: View, ends_at: Size? = none) -> Text {
  var output = List<u8>()
  report.write(rows, focus, view, ends_at, piece => output.extend(piece))
  output.utf8_lossy()
}

pub fn printed_lines(rows: [Row], focus: Focus, view: View, ends_at: Size? = none) -> List<Text> {
  printed(rows, focus, view, ends_at).lines().map(line => "{line}")
}
