// --blocks, --from and --to, with no clock set.
import server/scenarios { CommandResult }
import ../controller { change, snapshot, trace_of }
import ./harness {
  expect_outcome, expect_refusal, faults_elsewhere, faults_marked, timeline_legend,
}
import ./rides { enlarged, ride, two_trains }

test "--blocks drops the other blocks' columns and changes" with scenarios {
  stdout = """
    {timeline_legend}

           time  record  2 4
    0:00:00.000      20  . .  snapshot
    0:00:01.025      21  # .  block 2 occupied
    0:00:05.108      25  . .  block 2 clear
    0:00:07.170      27  . #  block 4 occupied
    0:00:09.200      29  . #  last intact record

    """
  expect_outcome("--blocks 4,2", trace_of(two_trains), CommandResult { stdout })
}

test "a listed block is unknown in the rows that lack it" with scenarios {
  stdout = """
    {timeline_legend}

            time  record  5
     0:00:00.000      20  ?  snapshot
     0:00:02.038      22  ?  the controller restarted, so later times are uncertain

            time  record  5
    ~0:00:02.314       1  .  snapshot
    ~0:00:03.337       2  #  block 5 occupied
    ~0:00:06.662       5  #  last intact record

    """
  expect_outcome("--blocks 5", trace_of(enlarged), faults_marked(stdout))
}

test "a period has both its ends, and a row on either side" with scenarios {
  stdout = """
    {timeline_legend}

           time  record  1 2 3 4
    0:00:02.054      22  . # . .  block 1 clear
    0:00:04.101      24  . # # .  block 3 occupied
    0:00:05.108      25  . . # .  block 2 clear
    0:00:06.127      26  # . # .  block 1 occupied

    """
  args = "--from 0:00:04.101 --to 0:00:05.108"
  expect_outcome(args, trace_of(two_trains), CommandResult { stdout })
}

test "the rows on either side are among those that --blocks leaves" with scenarios {
  trace = concat([
    trace_of(ride[..3] + [change(23, 3074, 3, :occupied)]),
    "noise",
    trace_of([snapshot(25, 5123, 0b0100)] + two_trains[6..]),
  ])
  stdout = """
    {timeline_legend}

           time  record  2 3 4
    0:00:01.025      21  # . .  block 2 occupied
    0:00:03.057      23  # # .  block 3 occupied
    0:00:03.057      23  ? ? ?  5 unreadable bytes at offset 96
    0:00:03.057      23  ? ? ?  record 24 is missing
    0:00:05.106      25  . # .  snapshot
    0:00:07.170      27  . # #  block 4 occupied

    """
  expect_outcome("--blocks 4,2-3,2 --from 0:00:03 --to 0:00:06", trace, faults_elsewhere(stdout))
}

test "a period that prints an uncertain time gets a warning" with scenarios {
  stdout = """
    {timeline_legend}
    Times after 0:00:02.038 are uncertain, so this may not be the period you asked for.

            time  record   2 12
     0:00:00.000      20   .  ?  snapshot
     0:00:01.025      21   #  ?  block 2 occupied
     0:00:02.038      22   ?  ?  the controller restarted, so later times are uncertain

            time  record   2 12
    ~0:00:02.314       1   #  #  snapshot
    ~0:00:04.360       3   #  .  block 12 clear

    """
  expect_outcome("--blocks 12,2 --to 0:00:03", trace_of(enlarged), faults_elsewhere(stdout))
}

test "a fault beyond the period exits with 1, but brings no warning or wider column"
    with scenarios {
  stdout = """
    {timeline_legend}

           time  record  1 2 3 4
    0:00:00.000      20  # . . .  snapshot
    0:00:01.025      21  # # . .  block 2 occupied

    """
  expect_outcome("--from 0:00:01 --to 0:00:01", trace_of(enlarged), faults_elsewhere(stdout))
}

test "a period may start at the last row, and its warning is from the whole timeline"
    with scenarios {
  stdout = """
    {timeline_legend}
    Times after 0:00:02.038 are uncertain, so this may not be the period you asked for.

            time  record  9
    ~0:00:02.314       1  .  snapshot
    ~0:00:06.662       5  .  last intact record

    """
  expect_outcome("--blocks 9 --from 0:00:06.662", trace_of(enlarged), faults_elsewhere(stdout))
}

test "a malformed list or a backward range is refused" with scenarios {
  expect_refusal("--blocks={each("", "2,", "-2", "3-2", "0", "65")}", two_trains, "--blocks has to")
}

test "a block that no row has is refused" with scenarios {
  args = each("--blocks 3-5", "--stretches --blocks 3-5")
  expect_refusal(args, two_trains, "--blocks lists block 5, which the trace doesn't have")
}

test "a period that's malformed, backward or too late is refused" with scenarios {
  (args, words) = each(
    ("--from 0:60:00", "--from has to be a time"),
    ("--from 0000000000:00:01", "--from has to be a time"),
    ("--from 0:00:01 --to 5", "--to has to be a time"),
    ("--from 0:00:02.001 --to 0:00:02", "--from is after --to"),
    ("--from 0:01:00", "--from is after the last row, which is at 0:00:09.200\n"),
  )
  expect_refusal(args, two_trains, words)
}

test "the last row's time keeps its mark in a refusal" with scenarios {
  words = "--from is after the last row, which is at ~0:00:06.662\n"
  expect_refusal("--from 0:00:06.663", enlarged, words)
}
