// Late and repeated records, as the command prints them.
import server/scenarios
import ../controller { change, snapshot, trace_of }
import ../record { Record }
import ./harness { expect_outcome, faults_marked, timeline_legend }
import ./rides { ride }

test "an old snapshot at the end isn't the ride's final state" with scenarios {
  trace = trace_of(ride[..4] + [ride[0]])
  stdout = """
    {timeline_legend}

           time  record  1 2 3 4
    0:00:00.000      20  # . . .  snapshot
    0:00:01.025      21  # # . .  block 2 occupied
    0:00:02.054      22  . # . .  block 1 clear
    0:00:03.107      23  . # . .  last intact record
    0:00:03.107      23  ? ? ? ?  1 late or repeated record at offset 96, left out

    """
  expect_outcome("", trace, faults_marked(stdout))
}

test "a repeated record leaves the later times certain" with scenarios {
  trace = trace_of(ride[..2] + ride[1..])
  stdout = """
    {timeline_legend}

           time  record  1 2 3 4
    0:00:00.000      20  # . . .  snapshot
    0:00:01.025      21  # # . .  block 2 occupied
    0:00:01.025      21  ? ? ? ?  1 late or repeated record at offset 48, left out
    0:00:03.107      23  . # . .  snapshot
    0:00:04.101      24  . # # .  block 3 occupied
    0:00:05.988      26  . . # .  block 2 clear
    0:00:05.988      26  . . # .  last intact record

    """
  expect_outcome("", trace, faults_marked(stdout))
}

test "a late record is called missing, and then left out" with scenarios {
  trace = trace_of(ride[..2] + [ride[3], ride[2]] + ride[4..])
  stdout = """
    {timeline_legend}

           time  record  1 2 3 4
    0:00:00.000      20  # . . .  snapshot
    0:00:01.025      21  # # . .  block 2 occupied
    0:00:01.025      21  ? ? ? ?  record 22 is missing
    0:00:03.107      23  . # . .  snapshot
    0:00:03.107      23  ? ? ? ?  1 late or repeated record at offset 72, left out
    0:00:05.106      25  . # # .  snapshot
    0:00:05.988      26  . . # .  block 2 clear
    0:00:05.988      26  . . # .  last intact record

    """
  expect_outcome("", trace, faults_marked(stdout))
}

test "if the halves are swapped, the older is left out" with scenarios {
  trace = concat([trace_of(ride[3..]), trace_of(ride[..4])[..82]])
  stdout = """
    {timeline_legend}

           time  record  1 2 3 4
    0:00:00.000      23  . # . .  snapshot
    0:00:00.994      24  . # # .  block 3 occupied
    0:00:02.881      26  . . # .  block 2 clear
    0:00:02.881      26  . . # .  last intact record
    0:00:02.881      26  ? ? ? ?  3 late or repeated records at offset 96, left out
    0:00:02.881      26  ? ? ? ?  the file is cut off in the record at offset 168

    """
  expect_outcome("", trace, faults_marked(stdout))
}

test "a record that's repeated after a restart is no second restart" with scenarios {
  next_boot = [
    snapshot(0, 519, 0b0100),
    change(1, 1538, 4, :occupied),
    snapshot(2, 2821, 0b1100),
  ].map(written => Record { ..written, boot: 2 })
  trace = trace_of(ride[..4] + next_boot[..2] + [ride[3], next_boot[2]])
  stdout = """
    {timeline_legend}

            time  record  1 2 3 4
     0:00:00.000      20  # . . .  snapshot
     0:00:01.025      21  # # . .  block 2 occupied
     0:00:02.054      22  . # . .  block 1 clear
     0:00:03.107      23  ? ? ? ?  the controller restarted, so later times are uncertain
    ~0:00:03.626       0  . . # .  snapshot
    ~0:00:04.645       1  . . # #  block 4 occupied
    ~0:00:04.645       1  ? ? ? ?  1 late or repeated record at offset 144, left out
    ~0:00:05.928       2  . . # #  snapshot
    ~0:00:05.928       2  . . # #  last intact record

    """
  expect_outcome("", trace, faults_marked(stdout))
}

test "damage is listed in the file's order, and then the gap" with scenarios {
  trace = concat([
    trace_of(ride[..4] + [ride[0]]),
    "xxxxx",
    trace_of(ride[1..3] + [snapshot(90, 9001, 0b1000), change(91, 10_002, 1, :occupied)]),
  ])
  stdout = """
    {timeline_legend}

            time  record  1 2 3 4
     0:00:00.000      20  # . . .  snapshot
     0:00:01.025      21  # # . .  block 2 occupied
     0:00:02.054      22  . # . .  block 1 clear
     0:00:03.107      23  ? ? ? ?  1 late or repeated record at offset 96, left out
     0:00:03.107      23  ? ? ? ?  5 unreadable bytes at offset 120
     0:00:03.107      23  ? ? ? ?  2 late or repeated records at offset 125, left out
     0:00:03.107      23  ? ? ? ?  records 24 to 89 are missing and could hide a rollover, so later times are uncertain
    ~0:00:08.984      90  . . . #  snapshot
    ~0:00:09.985      91  # . . #  block 1 occupied
    ~0:00:09.985      91  # . . #  last intact record

    """
  expect_outcome("", trace, faults_marked(stdout))
}

test "a stale record with another number of blocks brings no heading" with scenarios {
  wider = Record { ..snapshot(21, 773, 0b10_0001), block_count: 6 }
  trace = trace_of(ride[..4] + [wider] + ride[4..])
  stdout = """
    {timeline_legend}

           time  record  1 2 3 4
    0:00:00.000      20  # . . .  snapshot
    0:00:01.025      21  # # . .  block 2 occupied
    0:00:02.054      22  . # . .  block 1 clear
    0:00:03.107      23  ? ? ? ?  1 late or repeated record at offset 96, left out
    0:00:05.106      25  . # # .  snapshot
    0:00:05.988      26  . . # .  block 2 clear
    0:00:05.988      26  . . # .  last intact record

    """
  expect_outcome("", trace, faults_marked(stdout))
}

test "the first record of an older boot looks like a restart" with scenarios {
  older = Record { ..snapshot(5, 533, 0b1000), boot: 0 }
  trace = trace_of(ride[..4] + [older] + ride[4..])
  stdout = """
    {timeline_legend}

            time  record  1 2 3 4
     0:00:00.000      20  # . . .  snapshot
     0:00:01.025      21  # # . .  block 2 occupied
     0:00:02.054      22  . # . .  block 1 clear
     0:00:03.107      23  ? ? ? ?  the controller restarted, so later times are uncertain
    ~0:00:03.640       5  . . . #  snapshot
    ~0:00:03.640       5  ? ? ? ?  the controller restarted, so later times are uncertain
    ~0:00:08.763      25  . # # .  snapshot
    ~0:00:09.645      26  . . # .  block 2 clear
    ~0:00:09.645      26  . . # .  last intact record

    """
  expect_outcome("", trace, faults_marked(stdout))
}
