// Gaps, stray bytes and records that contradict, as the command prints them.
import server/scenarios { CommandResult, run_command }
import ../controller { change, snapshot, trace_of }
import ../record { Record }
import ./harness { expect_outcome, faults_marked, timeline_legend, with_tool }
import ./rides { one_train, short_trace }

// Expects the trace to exit with 1, and `words` to be all that its unknown rows say.
fn expect_only_fault(trace: [u8], words: Str) {
  outcome = run_command("", input: trace)
  expect outcome.stdout.lines().filter_map(line => line.cut_text("? ? ? ?  ").1) == [words]
  expect outcome == faults_marked(outcome.stdout)
}

test "each way for a record not to follow the last exits with 1" with scenarios {
  next = snapshot(3, 1000, 0b0011)
  uncertain = ", so later times are uncertain"
  cases: List<(Record, Text)> = [
    (Record { ..next, sequence: 4 }, "record 3 is missing"),
    (
      Record { ..next, sequence: 99 },
      "records 3 to 98 are missing and could hide a rollover{uncertain}",
    ),
    (Record { ..next, counter: 2715 }, "the next record is overdue{uncertain}"),
    (Record { ..next, sequence: 2 }, "1 late or repeated record at offset 48, left out"),
    (Record { ..next, boot: 2 }, "the controller restarted{uncertain}"),
    (Record { ..next, block_count: 5 }, "the number of blocks changed{uncertain}"),
    (snapshot(3, 1000, 0b0111), "record 3 shows that a change went unrecorded"),
  ]

  with_tool(() => {
    expect run_command("", input: short_trace() + trace_of([next])).exit_code == 0
    for (third, words) in cases { expect_only_fault(short_trace() + trace_of([third]), words) }
  })
}

test "unreadable bytes exit with 1, wherever they are" with scenarios {
  trace = trace_of([snapshot(1, 0, 0b0001), snapshot(2, 500, 0b0001)])
  at = each(0, 24, 48)
  stray = List.filled(each(24, 70_000), u8(0))
  with_tool(() => {
    expect_only_fault(
      concat([trace[..at], stray, trace[at..]]),
      "{stray.size.with_commas()} unreadable bytes at offset {at}",
    )
  })
}

test "a trace that starts without a snapshot has no fault" with scenarios {
  with_tool(() => {
    expect run_command("", input: short_trace()[24..]).exit_code == 0
  })
}

test "the blocks are unknown until the first snapshot" with scenarios {
  stdout = """
    {timeline_legend}

           time  record  1 2 3 4
    0:00:00.000      21  ? ? ? ?  no snapshot yet
    0:00:01.775      22  # # . .  snapshot
    0:00:02.542      23  . # . .  block 1 clear
    0:00:02.542      23  . # . .  last intact record

    """
  expect_outcome("", trace_of(one_train[1..4]), CommandResult { stdout })
}

// These follow one_train's first four records, which leave only block 2 occupied.
const contradiction: List<Record> = [snapshot(24, 5136, 0b1001), change(25, 6151, 3, :occupied)]

test "a contradiction takes back the changes since the snapshot before" with scenarios {
  stdout = """
    {timeline_legend}

           time  record  1 2 3 4
    0:00:00.000      20  # . . .  snapshot
    0:00:01.025      21  # # . .  block 2 occupied
    0:00:02.800      22  ? ? ? ?  record 24 shows that a change went unrecorded
    0:00:05.119      24  # . . #  snapshot
    0:00:06.134      25  # . # #  block 3 occupied
    0:00:06.134      25  # . # #  last intact record

    """
  expect_outcome("", trace_of(one_train[..4] + contradiction), faults_marked(stdout))
}

test "a stray byte excuses a contradiction" with scenarios {
  trace = concat([trace_of(one_train[..4]), "x", trace_of(contradiction)])
  stdout = """
    {timeline_legend}

           time  record  1 2 3 4
    0:00:00.000      20  # . . .  snapshot
    0:00:01.025      21  # # . .  block 2 occupied
    0:00:03.567      23  . # . .  block 1 clear
    0:00:03.567      23  ? ? ? ?  1 unreadable byte at offset 96
    0:00:05.119      24  # . . #  snapshot
    0:00:06.134      25  # . # #  block 3 occupied
    0:00:06.134      25  # . # #  last intact record

    """
  expect_outcome("", trace, faults_marked(stdout))
}

test "an overdue record and a new number of blocks each lose time" with scenarios {
  wider = [snapshot(23, 6144, 0b1000_0000_0010), change(24, 7188, 9, :occupied)].map(
    written => Record { ..written, block_count: 12 }
  )
  trace = trace_of(one_train[..2] + [snapshot(22, 5143, 0b0011)] + wider)
  stdout = """
    {timeline_legend}

            time  record  1 2 3 4
     0:00:00.000      20  # . . .  snapshot
     0:00:01.025      21  # # . .  block 2 occupied
     0:00:01.025      21  ? ? ? ?  the next record is overdue, so later times are uncertain
    ~0:00:05.126      22  # # . .  snapshot
    ~0:00:05.126      22  ? ? ? ?  the number of blocks changed, so later times are uncertain

            time  record   1  2  3  4  5  6  7  8  9 10 11 12
    ~0:00:06.127      23   .  #  .  .  .  .  .  .  .  .  .  #  snapshot
    ~0:00:07.171      24   .  #  .  .  .  .  .  .  #  .  .  #  block 9 occupied
    ~0:00:07.171      24   .  #  .  .  .  .  .  .  #  .  .  #  last intact record

    """
  expect_outcome("", trace, faults_marked(stdout))
}
