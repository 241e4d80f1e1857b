// These tests run the real main on a simulated machine.
import server/scenarios { CommandResult, run_command, start_command, write_file }
import ./controller { change, snapshot, trace_of }
import ./record { Record }

fn with_tool(scene: fn()) { scenarios.run(main, autostart: false, scene) }

fn short_trace() -> List<u8> {
  trace_of([snapshot(1, 65_000, 0b0001), change(2, 714, 2, :occupied)])
}

const short_timeline = """
  # occupied   . clear   ? unknown   ~ uncertain time
  Each row holds until the next. Times count from the first intact record.

         time  record  1 2 3 4
  0:00:00.000       1  # . . .  snapshot
  0:00:01.250       2  # # . .  block 2 occupied
  0:00:01.250       2  # # . .  last intact record

  """

test "a whole trace, from a file or standard input" with scenarios {
  with_tool(() => {
    write_file("ride.trace", short_trace())
    expect run_command("ride.trace") == CommandResult { stdout: short_timeline }
    expect run_command("", input: short_trace()) == CommandResult { stdout: short_timeline }
    expect run_command("-", input: short_trace()) == CommandResult { stdout: short_timeline }
  })
}

test "a trace with a fault is still printed, and exits with 1" with scenarios {
  cut = "0:00:01.250       2  ? ? ? ?  the file is cut off in the record at offset 48\n"
  with_tool(() => {
    expect run_command("", input: concat([short_trace(), "RTC"])) == CommandResult {
      exit_code: 1,
      stdout: short_timeline + cut,
      stderr: "ridetrace: the trace has gaps or damage, which the timeline marks\n",
    }
  })
}

// Expects the trace to exit with 1, and `words` to be all that its unknown rows say.
fn expect_only_fault(trace: [u8], words: Str) {
  outcome = run_command("", input: trace)
  expect outcome.stdout.lines().filter_map(line => line.cut_text("? ? ? ?  ").1) == [words]
  expect outcome.stderr == "ridetrace: the trace has gaps or damage, which the timeline marks\n"
  expect outcome.exit_code == 1
}

test "each way for a record not to follow the last exits with 1" with scenarios {
  next = snapshot(3, 1000, 0b0011)
  uncertain = ", so later times are uncertain"
  cases: List<(Record, Text)> = [
    (Record { ..next, sequence: 4 }, "record 3 is missing"),
    (
      Record { ..next, sequence: 99 },
      "records 3 to 98 are missing and could hide a rollover{uncertain}",
    ),
    (Record { ..next, counter: 2715 }, "the next record is overdue{uncertain}"),
    (Record { ..next, sequence: 2 }, "the next record is repeated or out of order{uncertain}"),
    (Record { ..next, boot: 2 }, "the controller restarted{uncertain}"),
    (Record { ..next, block_count: 5 }, "the number of blocks changed{uncertain}"),
    (snapshot(3, 1000, 0b0111), "record 3 shows that a change went unrecorded"),
  ]

  with_tool(() => {
    expect run_command("", input: short_trace() + trace_of([next])).exit_code == 0
    for (third, words) in cases { expect_only_fault(short_trace() + trace_of([third]), words) }
  })
}

test "unreadable bytes exit with 1, wherever they are" with scenarios {
  trace = trace_of([snapshot(1, 0, 0b0001), snapshot(2, 500, 0b0001)])
  at = each(0, 24, 48)
  stray = List.filled(each(24, 70_000), u8(0))
  with_tool(() => {
    expect_only_fault(
      concat([trace[..at], stray, trace[at..]]),
      "{stray.size.with_commas()} unreadable bytes at offset {at}",
    )
  })
}

test "a trace that starts without a snapshot has no fault" with scenarios {
  with_tool(() => {
    expect run_command("", input: short_trace()[24..]).exit_code == 0
  })
}

test "with nothing to print, it exits with 2" with scenarios {
  with_tool(() => {
    expect run_command("x")
      == CommandResult { exit_code: 2, stderr: "ridetrace: \"x\": no such file or folder\n" }
    expect run_command("", input: "")
      == CommandResult { exit_code: 2, stderr: "ridetrace: no intact record in 0 bytes of input\n" }
    expect run_command("", input: "This is a letter, and not a trace.").exit_code == 2
    expect run_command("--unknown").exit_code == 2
  })
}

test "help" with scenarios {
  with_tool(() => { expect run_command("--help").stdout.contains("usage") })
}

test "a reader that goes away ends the tool with 141" with scenarios {
  with_tool(() => {
    write_file("ride.trace", short_trace())
    process = start_command("ride.trace")
    process.close_output()
    expect process.wait_for_exit(1m) == 141
  })
}
