// Gaps, stray bytes and records that contradict, as the command prints them.
import server/scenarios { run_command }
import ../controller { change, snapshot, trace_of }
import ../record { Record }
import ./harness { faults_marked, with_tool }
import ./rides { short_trace }

// Expects the trace to exit with 1, and `words` to be all that its unknown rows say.
fn expect_only_fault(trace: [u8], words: Str) {
  outcome = run_command("", input: trace)
  expect outcome.stdout.lines().filter_map(line => line.cut_text("? ? ? ?  ").1) == [words]
  expect outcome == faults_marked(outcome.stdout)
}

test "each way for a record not to follow the last exits with 1" with scenarios {
  next = snapshot(3, 1000, 0b0011)
  uncertain = ", so later times are uncertain"
  cases: List<(Record, Text)> = [
    (Record { ..next, sequence: 4 }, "record 3 is missing"),
    (
      Record { ..next, sequence: 99 },
      "records 3 to 98 are missing and could hide a rollover{uncertain}",
    ),
    (Record { ..next, counter: 2715 }, "the next record is overdue{uncertain}"),
    (Record { ..next, sequence: 2 }, "1 late or repeated record at offset 48, left out"),
    (Record { ..next, boot: 2 }, "the controller restarted{uncertain}"),
    (Record { ..next, block_count: 5 }, "the number of blocks changed{uncertain}"),
    (snapshot(3, 1000, 0b0111), "record 3 shows that a change went unrecorded"),
  ]

  with_tool(() => {
    expect run_command("", input: short_trace() + trace_of([next])).exit_code == 0
    for (third, words) in cases { expect_only_fault(short_trace() + trace_of([third]), words) }
  })
}

test "unreadable bytes exit with 1, wherever they are" with scenarios {
  trace = trace_of([snapshot(1, 0, 0b0001), snapshot(2, 500, 0b0001)])
  at = each(0, 24, 48)
  stray = List.filled(each(24, 70_000), u8(0))
  with_tool(() => {
    expect_only_fault(
      concat([trace[..at], stray, trace[at..]]),
      "{stray.size.with_commas()} unreadable bytes at offset {at}",
    )
  })
}

test "a trace that starts without a snapshot has no fault" with scenarios {
  with_tool(() => {
    expect run_command("", input: short_trace()[24..]).exit_code == 0
  })
}
