// Runs the real main on a simulated machine, and has the words that many tests expect of it.
import server/scenarios { CommandResult, run_command, write_file }
import ../controller { trace_of }
import ../main
import ../record { Record }

pub fn with_tool(scene: fn()) { scenarios.run(main.main, autostart: false, scene) }

// Gives the trace as a file, and then on standard input.
pub fn expect_outcome(args: Str, trace: [u8], expected: CommandResult) {
  with_tool(() => {
    write_file("ride.trace", trace)
    expect run_command("{args} ride.trace") == expected
    expect run_command(args, input: trace) == expected
  })
}

// Expects nothing to be printed, and the message to start with `words`.
pub fn expect_refusal(args: Str, records: [Record], words: Str) {
  with_tool(() => {
    outcome = run_command(args, input: trace_of(records))
    expect (outcome.exit_code, outcome.stdout) == (2, "")
    expect outcome.stderr.starts_with("ridetrace: {words}")
  })
}

// Exit code 1, when every fault has its row among what's printed.
pub fn faults_marked(stdout: Str) -> CommandResult {
  stderr = "ridetrace: the trace has gaps or damage, which the timeline marks\n"
  CommandResult { exit_code: 1, stdout, stderr }
}

// Exit code 1 with a period or --stretches, which may leave a fault out.
pub fn faults_elsewhere(stdout: Str) -> CommandResult {
  stderr = "ridetrace: the trace has gaps or damage; print the whole timeline to see where\n"
  CommandResult { exit_code: 1, stdout, stderr }
}

// These words are typed out here, and not taken from the code that prints them.
const symbols = "# occupied   . clear   ? unknown   ~ uncertain time"

pub const timeline_legend: Text =
  "{symbols}\nEach row holds until the next. Times count from the first intact record."

pub const stretches_legend =
  "Times count from the first intact record. ~ marks an uncertain time or length."

// The same two legends, with the clock set to end at `time`.
pub fn timeline_legend_at(time: Str) -> Text {
  "{symbols}\nEach row holds until the next. The last intact record is set to {time}."
}

pub fn stretches_legend_at(time: Str) -> Text {
  "The last intact record is set to {time}. ~ marks an uncertain time or length."
}

pub const late_warning = "The trace's end is damaged or cut off, so all times may be too late."
