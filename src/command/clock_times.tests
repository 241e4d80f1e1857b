// --ends-at: the times that it gives, and what it refuses.
import server/scenarios { CommandResult }
import ../controller { trace_of }
import ./harness {
  expect_outcome, expect_refusal, faults_elsewhere, faults_marked, stretches_legend_at,
  timeline_legend_at,
}
import ./rides { enlarged, long_gap, one_train, patchy }

test "--ends-at moves every time, and the column fits them" with scenarios {
  stdout = """
    {timeline_legend_at("10:00:04.000")}

            time  record  1 2 3 4
     9:59:55.306      20  # . . .  snapshot
     9:59:56.331      21  # # . .  block 2 occupied
     9:59:58.873      23  . # . .  block 1 clear
    10:00:01.440      25  . # # .  block 3 occupied
    10:00:02.479      26  . . # .  block 2 clear
    10:00:04.000      27  . . # .  last intact record

    """
  args = "--ends-at 10:00:04"
  expect_outcome(args, trace_of(one_train), CommandResult { stdout })
}

test "clock times run past 24 hours, and a stale record doesn't set them" with scenarios {
  stdout = """
    {timeline_legend_at("24:00:02.500")}

            time  record  1 2 3 4
    23:59:21.300      40  # . . .  snapshot
    23:59:22.565      41  # # . .  block 2 occupied
    23:59:23.862      42  ? ? ? ?  records 43 to 61 are missing
    23:59:58.659      62  . . # .  snapshot
    23:59:59.956      63  . . # #  block 4 occupied
    24:00:01.235      64  . . . #  block 3 clear
    24:00:02.500      65  . . . #  last intact record
    24:00:02.500      65  ? ? ? ?  1 late or repeated record at offset 168, left out

    """
  args = "--ends-at 24:00:02.500"
  expect_outcome(args, trace_of(patchy), faults_marked(stdout))
}

test "the clock is set from the whole trace, and a period is in clock times" with scenarios {
  stdout = """
    {timeline_legend_at("14:32:10.000")}

            time  record  1 3
    14:32:01.306      20  # .  snapshot
    14:32:04.873      23  . .  block 1 clear
    14:32:07.440      25  . #  block 3 occupied

    """
  args = "--ends-at 14:32:10 --blocks 1,3 --from 14:32:04 --to 14:32:05"
  expect_outcome(args, trace_of(one_train), CommandResult { stdout })
}

test "stretches have clock times, and a period may start before the first row" with scenarios {
  stdout = """
    {stretches_legend_at("9:15:00.000")}

    block         from           to  state          length
        2  9:14:18.800  9:14:20.065  clear     0:00:01.265 or more
        2  9:14:20.065  9:14:21.362  occupied  0:00:01.297 or more
        2  9:14:21.362  9:14:56.159  unknown   0:00:34.797

    """
  args = "--ends-at 09:15:00 --stretches --blocks 2 --from 9:00:00 --to 9:14:30"
  expect_outcome(args, trace_of(patchy), faults_elsewhere(stdout))
}

test "the earliest time to end at leaves the first row at zero" with scenarios {
  stdout = """
    {timeline_legend_at("0:00:08.694")}

           time  record  2
    0:00:00.000      20  .  snapshot
    0:00:01.025      21  #  block 2 occupied
    0:00:07.173      26  .  block 2 clear
    0:00:08.694      27  .  last intact record

    """
  args = "--ends-at 0:00:08.694 --blocks 2"
  expect_outcome(args, trace_of(one_train), CommandResult { stdout })
}

test "hours may have nine digits, and an option's last value counts" with scenarios {
  stdout = """
    {timeline_legend_at("999999999:00:00.000")}

                   time  record  2
    999999998:59:56.433      20  .  snapshot
    999999998:59:57.458      21  #  block 2 occupied
    999999999:00:00.000      23  #  last intact record

    """
  args = "--blocks 1 --blocks 02 --ends-at 999999999:00:00 --to 999999999:00:00"
  expect_outcome(args, trace_of(one_train[..4]), CommandResult { stdout })
}

test "a period may end at the first row" with scenarios {
  stdout = """
    {timeline_legend_at("10:00:04.000")}

           time  record  1 2 3 4
    9:59:55.306      20  # . . .  snapshot
    9:59:56.331      21  # # . .  block 2 occupied

    """
  args = "--ends-at 10:00:04 --to 9:59:55.306"
  expect_outcome(args, trace_of(one_train), CommandResult { stdout })
}

test "a clock time that's counted back across a restart is uncertain" with scenarios {
  stdout = """
    {timeline_legend_at("14:00:06.662")}

             time  record  5
    ~14:00:00.000      20  ?  snapshot
    ~14:00:02.038      22  ?  the controller restarted, so all times are uncertain, especially earlier ones

             time  record  5
    ~14:00:02.314       1  .  snapshot
    ~14:00:03.337       2  #  block 5 occupied
    ~14:00:06.662       5  #  last intact record

    """
  args = "--ends-at 14:00:06.662 --blocks 5"
  expect_outcome(args, trace_of(enlarged), faults_marked(stdout))
}

test "once the clock is set, a gap's row points at the earlier times" with scenarios {
  stdout = """
    {timeline_legend_at("14:22:40.000")}

             time  record  1 2 3 4
    ~14:22:33.851      20  # . . .  snapshot
    ~14:22:34.876      21  # # . .  block 2 occupied
    ~14:22:34.876      21  ? ? ? ?  records 22 to 69 are missing and could hide a rollover, so all times are uncertain, especially earlier ones
    ~14:22:38.961      70  . . # .  snapshot
    ~14:22:40.000      71  . . # #  block 4 occupied
    ~14:22:40.000      71  . . # #  last intact record

    """
  expect_outcome("--ends-at 14:22:40", trace_of(long_gap), faults_marked(stdout))
}

test "time lost after the period brings a warning, and leaves lengths exact" with scenarios {
  stdout = """
    {stretches_legend_at("14:00:06.662")}
    All times are uncertain, so this may not be the period you asked for.

    block           from             to  state          length
        2  ~14:00:00.000  ~14:00:01.025  clear     0:00:01.025 or more

    """
  args = "--ends-at 14:00:06.662 --stretches --blocks 2 --to 14:00:01"
  expect_outcome(args, trace_of(enlarged), faults_elsewhere(stdout))
}

test "a time to end at that's malformed is refused first" with scenarios {
  args = each("--ends-at 14:32", "--blocks 0 --from 5 --ends-at 14:32")
  expect_refusal(args, one_train, "--ends-at has to be a time")
}

test "a time to end at that's too early is refused, and offered on the next day" with scenarios {
  (args, records, earliest, next_day) = each(
    ("--ends-at 0:00:05", one_train, "0:00:08.694", "24:00:05.000"),
    ("--ends-at 0:00:08.693", one_train, "0:00:08.694", "24:00:08.693"),
    // It's named before the other options that don't fit the trace.
    ("--blocks 5 --from 1:00:00 --ends-at 0:00:00", one_train, "0:00:08.694", "24:00:00.000"),
    // This ride's end is uncertain, but the times have no mark, so that they can be given back.
    ("--ends-at 0:00:06", enlarged, "0:00:06.662", "24:00:06.000"),
  )
  reason =
    "--ends-at would put the first row before 0:00:00.000, so it has to be {earliest} or later"
  expect_refusal(args, records, "{reason}; if the trace ran past midnight, give {next_day}\n")
}

test "a period that misses the moved times is refused, after any block" with scenarios {
  (args, words) = each(
    ("--to 0:00:05", "--to is before the first row, which is at 14:32:01.306\n"),
    ("--stretches --to 14:32:01.305", "--to is before the first row, which is at 14:32:01.306\n"),
    ("--from 14:32:10.001", "--from is after the last row, which is at 14:32:10.000\n"),
    ("--to 0:00:05 --blocks 5", "--blocks lists block 5"),
  )
  expect_refusal("--ends-at 14:32:10 {args}", one_train, words)
}

test "the first row's time keeps its mark in a refusal" with scenarios {
  words = "--to is before the first row, which is at ~14:00:00.000\n"
  expect_refusal("--ends-at 14:00:06.662 --to 13:59:00", enlarged, words)
}
