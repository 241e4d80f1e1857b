// The warnings that come with --ends-at: of a damaged end, and of a period on an earlier day.
import server/scenarios { CommandResult, run_command }
import ../controller { snapshot, trace_of }
import ./harness {
  expect_outcome, faults_elsewhere, late_warning, stretches_legend_at, timeline_legend_at,
  with_tool,
}
import ./rides { long_gap, one_train, with_blank_end }

test "a damaged end brings a warning, even if its row is outside the period" with scenarios {
  stdout = """
    {timeline_legend_at("14:22:40.000")}
    {late_warning}

            time  record  1 2 3 4
    14:22:35.898      21  # # . .  block 2 occupied
    14:22:38.440      23  . # . .  block 1 clear

    """
  args = "--ends-at 14:22:40 --from 14:22:36 --to 14:22:37"
  expect_outcome(args, with_blank_end(), faults_elsewhere(stdout))
}

test "a refusal that gives a clock time warns of a damaged end too" with scenarios {
  stderr = """
    ridetrace: --to is before the first row, which is at 14:22:34.873
    {late_warning}

    """
  args = "--ends-at 14:22:40 --to 14:22:33"
  expect_outcome(args, with_blank_end(), CommandResult { exit_code: 2, stderr })
}

test "so does a refusal of a late period, if the file is cut off" with scenarios {
  stderr = """
    ridetrace: --from is after the last row, which is at 14:22:40.000
    {late_warning}

    """
  trace = concat([trace_of(one_train[..4]), "RTS"])
  expect_outcome("--ends-at 14:22:40 --from 14:22:41", trace, CommandResult {
    exit_code: 2,
    stderr,
  })
}

test "only a refusal that gives a clock time warns of a damaged end" with scenarios {
  (args, words) = each(
    ("--ends-at 14:22:40 --blocks 5", "--blocks lists block 5, which the trace doesn't have"),
    ("--from 0:00:06", "--from is after the last row, which is at 0:00:05.127"),
  )
  expect_outcome(args, with_blank_end(), CommandResult {
    exit_code: 2,
    stderr: "ridetrace: {words}\n",
  })
}

test "a stale record alone doesn't damage the end" with scenarios {
  stdout = """
    {stretches_legend_at("24:00:05.000")}

    block          from            to  state          length
        3  23:59:56.306  24:00:02.440  clear     0:00:06.134 or more
        3  24:00:02.440  24:00:05.000  occupied  0:00:02.560 or more
        3  24:00:05.000  24:00:05.000  unknown   0:00:00.000

    """
  args = "--stretches --blocks 3 --ends-at 24:00:05 --from 0:00:05.001"
  expect_outcome(args, trace_of(one_train + [one_train[2]]), faults_elsewhere(stdout))
}

// What a file has in place of a record that the controller wrote at the end of the ride.
type Remains = blank | first_bytes(PartSize) | older_record
type PartSize = Int where 1 <= it < 24

// The seconds of a period's end. The trace is taken at 14:22:40, and lasts under ten.
type Second = Int where 28 <= it <= 42

test "a clock time is never given without a warning if the end was spoiled" (
  ending: List<Remains>,
  from: Second?,
  to: Second?,
  picks: (Bool, Bool),
) with scenarios {
  var trace = trace_of(one_train)
  for remains in ending {
    match remains {
      :blank => trace.grow_by(24, 0)
      :first_bytes(size) => trace.extend(trace_of([snapshot(28, 9000, 0b0100)])[..size])
      :older_record => trace.extend(trace_of([one_train[2]]))
    }
  }

  var args = "--ends-at 14:22:40"
  if from is some(second) { args.add(" --from 14:22:{second}") }
  if to is some(second) { args.add(" --to 14:22:{second}") }
  if picks.0 { args.add(" --blocks 2") }
  if picks.1 { args.add(" --stretches") }
  is_spoiled = ending.any(remains => remains is not :older_record)
  with_tool(() => {
    outcome = run_command(args, input: trace)
    said = outcome.stdout + outcome.stderr
    expect said.count(late_warning) == if is_spoiled and said.contains("14:22:") { 1 } else { 0 }
  })
}

test "a period on an earlier day brings a warning" with scenarios {
  stdout = """
    {timeline_legend_at("24:00:05.000")}
    0:00:01.000 comes again at 24:00:01.000, so this may not be the day you asked for.

            time  record  1 2 3 4
    23:59:56.306      20  # . . .  snapshot
    23:59:57.331      21  # # . .  block 2 occupied
    23:59:59.873      23  . # . .  block 1 clear
    24:00:02.440      25  . # # .  block 3 occupied
    24:00:03.479      26  . . # .  block 2 clear
    24:00:05.000      27  . . # .  last intact record

    """
  args = "--ends-at 24:00:05 --from 0:00:01"
  expect_outcome(args, trace_of(one_train), CommandResult { stdout })
}

test "all three warnings come in order, and only the last unknown length is open" with scenarios {
  trace = trace_of(long_gap) + trace_of([one_train[7]])[..9]
  stdout = """
    {stretches_legend_at("48:00:05.000")}
    All times are uncertain, so this may not be the period you asked for.
    {late_warning}
    0:00:05.000 comes again at 48:00:05.000, so this may not be the day you asked for.

    block           from             to  state           length
        3  ~47:59:58.851  ~47:59:59.876  clear      0:00:01.025 or more
        3  ~47:59:59.876  ~48:00:03.961  unknown   ~0:00:04.085
        3  ~48:00:03.961  ~48:00:05.000  occupied   0:00:01.039 or more
        3  ~48:00:05.000  ~48:00:05.000  unknown    0:00:00.000 or more

    """
  args = "--stretches --blocks 3 --ends-at 48:00:05 --from 0:00:05"
  expect_outcome(args, trace, faults_elsewhere(stdout))
}
