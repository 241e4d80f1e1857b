// These tests run the real main on a simulated machine.
import server/scenarios { CommandResult, run_command, start_command, write_file }
import ./command/harness {
  expect_outcome, expect_refusal, faults_elsewhere, faults_marked, late_warning, stretches_legend,
  stretches_legend_at, timeline_legend, timeline_legend_at, with_tool,
}
import ./command/rides {
  enlarged, long_gap, one_train, patchy, ride, short_trace, two_trains, with_blank_end,
}
import ./controller { change, snapshot, trace_of }
import ./record { Record }

const short_timeline: Text = """
  {timeline_legend}

         time  record  1 2 3 4
  0:00:00.000       1  # . . .  snapshot
  0:00:01.250       2  # # . .  block 2 occupied
  0:00:01.250       2  # # . .  last intact record

  """

test "a whole trace, from a file or standard input" with scenarios {
  with_tool(() => {
    write_file("ride.trace", short_trace())
    expect run_command("ride.trace") == CommandResult { stdout: short_timeline }
    expect run_command("", input: short_trace()) == CommandResult { stdout: short_timeline }
    expect run_command("-", input: short_trace()) == CommandResult { stdout: short_timeline }
  })
}

test "a trace with a fault is still printed, and exits with 1" with scenarios {
  cut = "0:00:01.250       2  ? ? ? ?  the file is cut off in the record at offset 48\n"
  expect_outcome("", concat([short_trace(), "RTC"]), faults_marked(short_timeline + cut))
}

test "with nothing to print, it exits with 2" with scenarios {
  with_tool(() => {
    expect run_command("x")
      == CommandResult { exit_code: 2, stderr: "ridetrace: \"x\": no such file or folder\n" }
    expect run_command("", input: "")
      == CommandResult { exit_code: 2, stderr: "ridetrace: no intact record in 0 bytes of input\n" }
    expect run_command("", input: "This is a letter, and not a trace.").exit_code == 2
    expect run_command("--unknown").exit_code == 2
  })
}

test "help" with scenarios {
  with_tool(() => { expect run_command("--help").stdout.contains("usage") })
}

test "a reader that goes away ends the tool with 141" with scenarios {
  with_tool(() => {
    write_file("ride.trace", short_trace())
    process = start_command("ride.trace")
    process.close_output()
    expect process.wait_for_exit(1m) == 141
  })
}

test "--blocks drops the other blocks' columns and changes" with scenarios {
  stdout = """
    {timeline_legend}

           time  record  2 4
    0:00:00.000      20  . .  snapshot
    0:00:01.025      21  # .  block 2 occupied
    0:00:05.108      25  . .  block 2 clear
    0:00:07.170      27  . #  block 4 occupied
    0:00:09.200      29  . #  last intact record

    """
  expect_outcome("--blocks 4,2", trace_of(two_trains), CommandResult { stdout })
}

test "a listed block is unknown in the rows that lack it" with scenarios {
  stdout = """
    {timeline_legend}

            time  record  5
     0:00:00.000      20  ?  snapshot
     0:00:02.038      22  ?  the controller restarted, so later times are uncertain

            time  record  5
    ~0:00:02.314       1  .  snapshot
    ~0:00:03.337       2  #  block 5 occupied
    ~0:00:06.662       5  #  last intact record

    """
  expect_outcome("--blocks 5", trace_of(enlarged), faults_marked(stdout))
}

test "a malformed list or a backward range is refused" with scenarios {
  expect_refusal("--blocks={each("", "2,", "-2", "3-2", "0", "65")}", two_trains, "--blocks has to")
}

test "a block that no row has is refused" with scenarios {
  args = each("--blocks 3-5", "--stretches --blocks 3-5")
  expect_refusal(args, two_trains, "--blocks lists block 5, which the trace doesn't have")
}

test "a period has both its ends, and a row on either side" with scenarios {
  stdout = """
    {timeline_legend}

           time  record  1 2 3 4
    0:00:02.054      22  . # . .  block 1 clear
    0:00:04.101      24  . # # .  block 3 occupied
    0:00:05.108      25  . . # .  block 2 clear
    0:00:06.127      26  # . # .  block 1 occupied

    """
  args = "--from 0:00:04.101 --to 0:00:05.108"
  expect_outcome(args, trace_of(two_trains), CommandResult { stdout })
}

test "the rows on either side are among those that --blocks leaves" with scenarios {
  trace = concat([
    trace_of(ride[..3] + [change(23, 3074, 3, :occupied)]),
    "noise",
    trace_of([snapshot(25, 5123, 0b0100)] + two_trains[6..]),
  ])
  stdout = """
    {timeline_legend}

           time  record  2 3 4
    0:00:01.025      21  # . .  block 2 occupied
    0:00:03.057      23  # # .  block 3 occupied
    0:00:03.057      23  ? ? ?  5 unreadable bytes at offset 96
    0:00:03.057      23  ? ? ?  record 24 is missing
    0:00:05.106      25  . # .  snapshot
    0:00:07.170      27  . # #  block 4 occupied

    """
  expect_outcome("--blocks 4,2-3,2 --from 0:00:03 --to 0:00:06", trace, faults_elsewhere(stdout))
}

test "a period that prints an uncertain time gets a warning" with scenarios {
  stdout = """
    {timeline_legend}
    Times after 0:00:02.038 are uncertain, so this may not be the period you asked for.

            time  record   2 12
     0:00:00.000      20   .  ?  snapshot
     0:00:01.025      21   #  ?  block 2 occupied
     0:00:02.038      22   ?  ?  the controller restarted, so later times are uncertain

            time  record   2 12
    ~0:00:02.314       1   #  #  snapshot
    ~0:00:04.360       3   #  .  block 12 clear

    """
  expect_outcome("--blocks 12,2 --to 0:00:03", trace_of(enlarged), faults_elsewhere(stdout))
}

test "a fault beyond the period exits with 1, but brings no warning or wider column"
    with scenarios {
  stdout = """
    {timeline_legend}

           time  record  1 2 3 4
    0:00:00.000      20  # . . .  snapshot
    0:00:01.025      21  # # . .  block 2 occupied

    """
  expect_outcome("--from 0:00:01 --to 0:00:01", trace_of(enlarged), faults_elsewhere(stdout))
}

test "a period may start at the last row, and its warning is from the whole timeline"
    with scenarios {
  stdout = """
    {timeline_legend}
    Times after 0:00:02.038 are uncertain, so this may not be the period you asked for.

            time  record  9
    ~0:00:02.314       1  .  snapshot
    ~0:00:06.662       5  .  last intact record

    """
  expect_outcome("--blocks 9 --from 0:00:06.662", trace_of(enlarged), faults_elsewhere(stdout))
}

test "a period that's malformed, backward or too late is refused" with scenarios {
  (args, words) = each(
    ("--from 0:60:00", "--from has to be a time"),
    ("--from 0:00:01 --to 5", "--to has to be a time"),
    ("--from 0:00:02.001 --to 0:00:02", "--from is after --to"),
    ("--from 0:01:00", "--from is after the last row, which is at 0:00:09.200\n"),
  )
  expect_refusal(args, two_trains, words)
}

test "the last row's time keeps its mark in a refusal" with scenarios {
  words = "--from is after the last row, which is at ~0:00:06.662\n"
  expect_refusal("--from 0:00:06.663", enlarged, words)
}

test "--stretches lists each block's stretches in order" with scenarios {
  stdout = """
    {stretches_legend}

    block         from           to  state          length
        1  0:00:00.000  0:00:02.054  occupied  0:00:02.054 or more
        1  0:00:02.054  0:00:06.127  clear     0:00:04.073
        1  0:00:06.127  0:00:09.200  occupied  0:00:03.073 or more
        2  0:00:00.000  0:00:01.025  clear     0:00:01.025 or more
        2  0:00:01.025  0:00:05.108  occupied  0:00:04.083
        2  0:00:05.108  0:00:09.200  clear     0:00:04.092 or more
        3  0:00:00.000  0:00:04.101  clear     0:00:04.101 or more
        3  0:00:04.101  0:00:08.195  occupied  0:00:04.094
        3  0:00:08.195  0:00:09.200  clear     0:00:01.005 or more
        4  0:00:00.000  0:00:07.170  clear     0:00:07.170 or more
        4  0:00:07.170  0:00:09.200  occupied  0:00:02.030 or more

    """
  expect_outcome("--stretches", trace_of(two_trains), CommandResult { stdout })
}

test "a length is only uncertain if time was lost within it" with scenarios {
  trace = trace_of(
    ride[..2] + [
      snapshot(70, 4119, 0b0010),
      change(71, 5124, 2, :clear),
      change(72, 6148, 2, :occupied),
      snapshot(73, 7169, 0b0010),
      snapshot(75, 9219, 0b0010),
      snapshot(76, 10_262, 0b0010),
      Record { ..snapshot(1, 532, 0b0010), boot: 2 },
      Record { ..snapshot(2, 1557, 0b0010), boot: 2 },
    ]
  )
  stdout = """
    {stretches_legend}

    block          from            to  state           length
        2   0:00:00.000   0:00:01.025  clear      0:00:01.025 or more
        2   0:00:01.025   0:00:01.025  occupied   0:00:00.000 or more
        2   0:00:01.025  ~0:00:04.102  unknown   ~0:00:03.077
        2  ~0:00:04.102  ~0:00:05.107  occupied   0:00:01.005 or more
        2  ~0:00:05.107  ~0:00:06.131  clear      0:00:01.024
        2  ~0:00:06.131  ~0:00:07.152  occupied   0:00:01.021 or more
        2  ~0:00:07.152  ~0:00:09.202  unknown    0:00:02.050
        2  ~0:00:09.202  ~0:00:10.245  occupied   0:00:01.043 or more
        2  ~0:00:10.245  ~0:00:10.777  unknown   ~0:00:00.532
        2  ~0:00:10.777  ~0:00:11.802  occupied   0:00:01.025 or more

    """
  expect_outcome("--stretches --blocks 2", trace, faults_elsewhere(stdout))
}

test "a stretch that touches the period at one instant is listed whole" with scenarios {
  stdout = """
    {stretches_legend}

    block         from           to  state          length
        2  0:00:01.025  0:00:05.108  occupied  0:00:04.083
        3  0:00:00.000  0:00:04.101  clear     0:00:04.101 or more
        3  0:00:04.101  0:00:08.195  occupied  0:00:04.094

    """
  args = "--stretches --blocks 2-3 --from 0:00:04.101 --to 0:00:05"
  expect_outcome(args, concat([trace_of(two_trains), "RTS"]), faults_elsewhere(stdout))
}

test "a stretch is unknown where the block is lacking, and its end can bring the warning"
    with scenarios {
  stdout = """
    {stretches_legend}
    Times after 0:00:02.038 are uncertain, so this may not be the period you asked for.

    block         from            to  state           length
       12  0:00:00.000  ~0:00:02.314  unknown   ~0:00:02.314

    """
  args = "--stretches --blocks 12 --to 0:00:01"
  expect_outcome(args, trace_of(enlarged), faults_elsewhere(stdout))
}

test "--ends-at moves every time, and the column fits them" with scenarios {
  stdout = """
    {timeline_legend_at("10:00:04.000")}

            time  record  1 2 3 4
     9:59:55.306      20  # . . .  snapshot
     9:59:56.331      21  # # . .  block 2 occupied
     9:59:58.873      23  . # . .  block 1 clear
    10:00:01.440      25  . # # .  block 3 occupied
    10:00:02.479      26  . . # .  block 2 clear
    10:00:04.000      27  . . # .  last intact record

    """
  args = "--ends-at 10:00:04"
  expect_outcome(args, trace_of(one_train), CommandResult { stdout })
}

test "clock times run past 24 hours, and a stale record doesn't set them" with scenarios {
  stdout = """
    {timeline_legend_at("24:00:02.500")}

            time  record  1 2 3 4
    23:59:21.300      40  # . . .  snapshot
    23:59:22.565      41  # # . .  block 2 occupied
    23:59:23.862      42  ? ? ? ?  records 43 to 61 are missing
    23:59:58.659      62  . . # .  snapshot
    23:59:59.956      63  . . # #  block 4 occupied
    24:00:01.235      64  . . . #  block 3 clear
    24:00:02.500      65  . . . #  last intact record
    24:00:02.500      65  ? ? ? ?  1 late or repeated record at offset 168, left out

    """
  args = "--ends-at 24:00:02.500"
  expect_outcome(args, trace_of(patchy), faults_marked(stdout))
}

test "the clock is set from the whole trace, and a period is in clock times" with scenarios {
  stdout = """
    {timeline_legend_at("14:32:10.000")}

            time  record  1 3
    14:32:01.306      20  # .  snapshot
    14:32:04.873      23  . .  block 1 clear
    14:32:07.440      25  . #  block 3 occupied

    """
  args = "--ends-at 14:32:10 --blocks 1,3 --from 14:32:04 --to 14:32:05"
  expect_outcome(args, trace_of(one_train), CommandResult { stdout })
}

test "stretches have clock times, and a period may start before the first row" with scenarios {
  stdout = """
    {stretches_legend_at("9:15:00.000")}

    block         from           to  state          length
        2  9:14:18.800  9:14:20.065  clear     0:00:01.265 or more
        2  9:14:20.065  9:14:21.362  occupied  0:00:01.297 or more
        2  9:14:21.362  9:14:56.159  unknown   0:00:34.797

    """
  args = "--ends-at 09:15:00 --stretches --blocks 2 --from 9:00:00 --to 9:14:30"
  expect_outcome(args, trace_of(patchy), faults_elsewhere(stdout))
}

test "the earliest time to end at leaves the first row at zero" with scenarios {
  stdout = """
    {timeline_legend_at("0:00:08.694")}

           time  record  2
    0:00:00.000      20  .  snapshot
    0:00:01.025      21  #  block 2 occupied
    0:00:07.173      26  .  block 2 clear
    0:00:08.694      27  .  last intact record

    """
  args = "--ends-at 0:00:08.694 --blocks 2"
  expect_outcome(args, trace_of(one_train), CommandResult { stdout })
}

test "a time to end at that's malformed is refused first" with scenarios {
  args = each("--ends-at 14:32", "--blocks 0 --from 5 --ends-at 14:32")
  expect_refusal(args, one_train, "--ends-at has to be a time")
}

test "a time to end at that's too early is refused, and offered on the next day" with scenarios {
  (args, records, earliest, next_day) = each(
    ("--ends-at 0:00:05", one_train, "0:00:08.694", "24:00:05.000"),
    ("--ends-at 0:00:08.693", one_train, "0:00:08.694", "24:00:08.693"),
    // It's named before the other options that don't fit the trace.
    ("--blocks 5 --from 1:00:00 --ends-at 0:00:00", one_train, "0:00:08.694", "24:00:00.000"),
    // This ride's end is uncertain, but the times have no mark, so that they can be given back.
    ("--ends-at 0:00:06", enlarged, "0:00:06.662", "24:00:06.000"),
  )
  reason =
    "--ends-at would put the first row before 0:00:00.000, so it has to be {earliest} or later"
  expect_refusal(args, records, "{reason}; if the trace ran past midnight, give {next_day}\n")
}

test "a period that misses the moved times is refused, after any block" with scenarios {
  (args, words) = each(
    ("--to 0:00:05", "--to is before the first row, which is at 14:32:01.306\n"),
    ("--stretches --to 14:32:01.305", "--to is before the first row, which is at 14:32:01.306\n"),
    ("--from 14:32:10.001", "--from is after the last row, which is at 14:32:10.000\n"),
    ("--to 0:00:05 --blocks 5", "--blocks lists block 5"),
  )
  expect_refusal("--ends-at 14:32:10 {args}", one_train, words)
}

test "a period may end at the first row" with scenarios {
  stdout = """
    {timeline_legend_at("10:00:04.000")}

           time  record  1 2 3 4
    9:59:55.306      20  # . . .  snapshot
    9:59:56.331      21  # # . .  block 2 occupied

    """
  args = "--ends-at 10:00:04 --to 9:59:55.306"
  expect_outcome(args, trace_of(one_train), CommandResult { stdout })
}

test "a clock time that's counted back across a restart is uncertain" with scenarios {
  stdout = """
    {timeline_legend_at("14:00:06.662")}

             time  record  5
    ~14:00:00.000      20  ?  snapshot
    ~14:00:02.038      22  ?  the controller restarted, so all times are uncertain, especially earlier ones

             time  record  5
    ~14:00:02.314       1  .  snapshot
    ~14:00:03.337       2  #  block 5 occupied
    ~14:00:06.662       5  #  last intact record

    """
  args = "--ends-at 14:00:06.662 --blocks 5"
  expect_outcome(args, trace_of(enlarged), faults_marked(stdout))
}

test "time lost after the period brings a warning, and leaves lengths exact" with scenarios {
  stdout = """
    {stretches_legend_at("14:00:06.662")}
    All times are uncertain, so this may not be the period you asked for.

    block           from             to  state          length
        2  ~14:00:00.000  ~14:00:01.025  clear     0:00:01.025 or more

    """
  args = "--ends-at 14:00:06.662 --stretches --blocks 2 --to 14:00:01"
  expect_outcome(args, trace_of(enlarged), faults_elsewhere(stdout))
}

test "the first row's time keeps its mark in a refusal" with scenarios {
  words = "--to is before the first row, which is at ~14:00:00.000\n"
  expect_refusal("--ends-at 14:00:06.662 --to 13:59:00", enlarged, words)
}

test "a damaged end brings a warning, even if its row is outside the period" with scenarios {
  stdout = """
    {timeline_legend_at("14:22:40.000")}
    {late_warning}

            time  record  1 2 3 4
    14:22:35.898      21  # # . .  block 2 occupied
    14:22:38.440      23  . # . .  block 1 clear

    """
  args = "--ends-at 14:22:40 --from 14:22:36 --to 14:22:37"
  expect_outcome(args, with_blank_end(), faults_elsewhere(stdout))
}

test "a refusal that gives a clock time warns of a damaged end too" with scenarios {
  stderr = """
    ridetrace: --to is before the first row, which is at 14:22:34.873
    {late_warning}

    """
  args = "--ends-at 14:22:40 --to 14:22:33"
  expect_outcome(args, with_blank_end(), CommandResult { exit_code: 2, stderr })
}

test "a stale record alone doesn't damage the end" with scenarios {
  stdout = """
    {stretches_legend_at("24:00:05.000")}

    block          from            to  state          length
        3  23:59:56.306  24:00:02.440  clear     0:00:06.134 or more
        3  24:00:02.440  24:00:05.000  occupied  0:00:02.560 or more
        3  24:00:05.000  24:00:05.000  unknown   0:00:00.000

    """
  args = "--stretches --blocks 3 --ends-at 24:00:05 --from 0:00:05.001"
  expect_outcome(args, trace_of(one_train + [one_train[2]]), faults_elsewhere(stdout))
}

// What a file has in place of a record that the controller wrote at the end of the ride.
type Remains = blank | first_bytes(PartSize) | older_record
type PartSize = Int where 1 <= it < 24

// The seconds of a period's end. The trace is taken at 14:22:40, and lasts under ten.
type Second = Int where 28 <= it <= 42

test "a clock time is never given without a warning if the end was spoiled" (
  ending: List<Remains>,
  from: Second?,
  to: Second?,
  picks: (Bool, Bool),
) with scenarios {
  var trace = trace_of(one_train)
  for remains in ending {
    match remains {
      :blank => trace.grow_by(24, 0)
      :first_bytes(size) => trace.extend(trace_of([snapshot(28, 9000, 0b0100)])[..size])
      :older_record => trace.extend(trace_of([one_train[2]]))
    }
  }

  var args = "--ends-at 14:22:40"
  if from is some(second) { args.add(" --from 14:22:{second}") }
  if to is some(second) { args.add(" --to 14:22:{second}") }
  if picks.0 { args.add(" --blocks 2") }
  if picks.1 { args.add(" --stretches") }
  is_spoiled = ending.any(remains => remains is not :older_record)
  with_tool(() => {
    outcome = run_command(args, input: trace)
    said = outcome.stdout + outcome.stderr
    expect said.count(late_warning) == if is_spoiled and said.contains("14:22:") { 1 } else { 0 }
  })
}

test "only a refusal that gives a clock time warns of a damaged end" with scenarios {
  (args, words) = each(
    ("--ends-at 14:22:40 --blocks 5", "--blocks lists block 5, which the trace doesn't have"),
    ("--from 0:00:06", "--from is after the last row, which is at 0:00:05.127"),
  )
  expect_outcome(args, with_blank_end(), CommandResult {
    exit_code: 2,
    stderr: "ridetrace: {words}\n",
  })
}

test "a period on an earlier day brings a warning" with scenarios {
  stdout = """
    {timeline_legend_at("24:00:05.000")}
    0:00:01.000 comes again at 24:00:01.000, so this may not be the day you asked for.

            time  record  1 2 3 4
    23:59:56.306      20  # . . .  snapshot
    23:59:57.331      21  # # . .  block 2 occupied
    23:59:59.873      23  . # . .  block 1 clear
    24:00:02.440      25  . # # .  block 3 occupied
    24:00:03.479      26  . . # .  block 2 clear
    24:00:05.000      27  . . # .  last intact record

    """
  args = "--ends-at 24:00:05 --from 0:00:01"
  expect_outcome(args, trace_of(one_train), CommandResult { stdout })
}

test "once the clock is set, a gap's row points at the earlier times" with scenarios {
  stdout = """
    {timeline_legend_at("14:22:40.000")}

             time  record  1 2 3 4
    ~14:22:33.851      20  # . . .  snapshot
    ~14:22:34.876      21  # # . .  block 2 occupied
    ~14:22:34.876      21  ? ? ? ?  records 22 to 69 are missing and could hide a rollover, so all times are uncertain, especially earlier ones
    ~14:22:38.961      70  . . # .  snapshot
    ~14:22:40.000      71  . . # #  block 4 occupied
    ~14:22:40.000      71  . . # #  last intact record

    """
  expect_outcome("--ends-at 14:22:40", trace_of(long_gap), faults_marked(stdout))
}

test "time that's lost from the end isn't listed as no time" with scenarios {
  stdout = """
    {stretches_legend}

    block         from           to  state          length
        2  0:00:00.000  0:00:01.025  clear     0:00:01.025 or more
        2  0:00:01.025  0:00:05.127  occupied  0:00:04.102 or more
        2  0:00:05.127  0:00:05.127  unknown   0:00:00.000 or more

    """
  expect_outcome("--stretches --blocks 2", with_blank_end(), faults_elsewhere(stdout))
}

test "stray bytes at the start and a cut each leave a length open" with scenarios {
  trace = concat(["noise", trace_of(one_train[1..])[..154]])
  stdout = """
    {stretches_legend}

    block         from           to  state          length
        2  0:00:00.000  0:00:01.775  unknown   0:00:01.775 or more
        2  0:00:01.775  0:00:06.148  occupied  0:00:04.373 or more
        2  0:00:06.148  0:00:06.148  clear     0:00:00.000 or more
        2  0:00:06.148  0:00:06.148  unknown   0:00:00.000 or more
        3  0:00:00.000  0:00:01.775  unknown   0:00:01.775 or more
        3  0:00:01.775  0:00:05.109  clear     0:00:03.334 or more
        3  0:00:05.109  0:00:06.148  occupied  0:00:01.039 or more
        3  0:00:06.148  0:00:06.148  unknown   0:00:00.000 or more

    """
  expect_outcome("--stretches --blocks 2-3", trace, faults_elsewhere(stdout))
}

test "all three warnings come in order, and only the last unknown length is open" with scenarios {
  trace = trace_of(long_gap) + trace_of([one_train[7]])[..9]
  stdout = """
    {stretches_legend_at("48:00:05.000")}
    All times are uncertain, so this may not be the period you asked for.
    {late_warning}
    0:00:05.000 comes again at 48:00:05.000, so this may not be the day you asked for.

    block           from             to  state           length
        3  ~47:59:58.851  ~47:59:59.876  clear      0:00:01.025 or more
        3  ~47:59:59.876  ~48:00:03.961  unknown   ~0:00:04.085
        3  ~48:00:03.961  ~48:00:05.000  occupied   0:00:01.039 or more
        3  ~48:00:05.000  ~48:00:05.000  unknown    0:00:00.000 or more

    """
  args = "--stretches --blocks 3 --ends-at 48:00:05 --from 0:00:05"
  expect_outcome(args, trace, faults_elsewhere(stdout))
}
