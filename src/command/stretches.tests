// --stretches, with no clock set.
import server/scenarios { CommandResult }
import ../controller { change, snapshot, trace_of }
import ../record { Record }
import ./harness { expect_outcome, faults_elsewhere, stretches_legend }
import ./rides { enlarged, one_train, ride, two_trains, with_blank_end }

test "--stretches lists each block's stretches in order" with scenarios {
  stdout = """
    {stretches_legend}

    block         from           to  state          length
        1  0:00:00.000  0:00:02.054  occupied  0:00:02.054 or more
        1  0:00:02.054  0:00:06.127  clear     0:00:04.073
        1  0:00:06.127  0:00:09.200  occupied  0:00:03.073 or more
        2  0:00:00.000  0:00:01.025  clear     0:00:01.025 or more
        2  0:00:01.025  0:00:05.108  occupied  0:00:04.083
        2  0:00:05.108  0:00:09.200  clear     0:00:04.092 or more
        3  0:00:00.000  0:00:04.101  clear     0:00:04.101 or more
        3  0:00:04.101  0:00:08.195  occupied  0:00:04.094
        3  0:00:08.195  0:00:09.200  clear     0:00:01.005 or more
        4  0:00:00.000  0:00:07.170  clear     0:00:07.170 or more
        4  0:00:07.170  0:00:09.200  occupied  0:00:02.030 or more

    """
  expect_outcome("--stretches", trace_of(two_trains), CommandResult { stdout })
}

test "a length is only uncertain if time was lost within it" with scenarios {
  trace = trace_of(
    ride[..2] + [
      snapshot(70, 4119, 0b0010),
      change(71, 5124, 2, :clear),
      change(72, 6148, 2, :occupied),
      snapshot(73, 7169, 0b0010),
      snapshot(75, 9219, 0b0010),
      snapshot(76, 10_262, 0b0010),
      Record { ..snapshot(1, 532, 0b0010), boot: 2 },
      Record { ..snapshot(2, 1557, 0b0010), boot: 2 },
    ]
  )
  stdout = """
    {stretches_legend}

    block          from            to  state           length
        2   0:00:00.000   0:00:01.025  clear      0:00:01.025 or more
        2   0:00:01.025   0:00:01.025  occupied   0:00:00.000 or more
        2   0:00:01.025  ~0:00:04.102  unknown   ~0:00:03.077
        2  ~0:00:04.102  ~0:00:05.107  occupied   0:00:01.005 or more
        2  ~0:00:05.107  ~0:00:06.131  clear      0:00:01.024
        2  ~0:00:06.131  ~0:00:07.152  occupied   0:00:01.021 or more
        2  ~0:00:07.152  ~0:00:09.202  unknown    0:00:02.050
        2  ~0:00:09.202  ~0:00:10.245  occupied   0:00:01.043 or more
        2  ~0:00:10.245  ~0:00:10.777  unknown   ~0:00:00.532
        2  ~0:00:10.777  ~0:00:11.802  occupied   0:00:01.025 or more

    """
  expect_outcome("--stretches --blocks 2", trace, faults_elsewhere(stdout))
}

test "a stretch that touches the period at one instant is listed whole" with scenarios {
  stdout = """
    {stretches_legend}

    block         from           to  state          length
        2  0:00:01.025  0:00:05.108  occupied  0:00:04.083
        3  0:00:00.000  0:00:04.101  clear     0:00:04.101 or more
        3  0:00:04.101  0:00:08.195  occupied  0:00:04.094

    """
  args = "--stretches --blocks 2-3 --from 0:00:04.101 --to 0:00:05"
  expect_outcome(args, concat([trace_of(two_trains), "RTS"]), faults_elsewhere(stdout))
}

test "a stretch is unknown where the block is lacking, and its end can bring the warning"
    with scenarios {
  stdout = """
    {stretches_legend}
    Times after 0:00:02.038 are uncertain, so this may not be the period you asked for.

    block         from            to  state           length
       12  0:00:00.000  ~0:00:02.314  unknown   ~0:00:02.314

    """
  args = "--stretches --blocks 12 --to 0:00:01"
  expect_outcome(args, trace_of(enlarged), faults_elsewhere(stdout))
}

test "time that's lost from the end isn't listed as no time" with scenarios {
  stdout = """
    {stretches_legend}

    block         from           to  state          length
        2  0:00:00.000  0:00:01.025  clear     0:00:01.025 or more
        2  0:00:01.025  0:00:05.127  occupied  0:00:04.102 or more
        2  0:00:05.127  0:00:05.127  unknown   0:00:00.000 or more

    """
  expect_outcome("--stretches --blocks 2", with_blank_end(), faults_elsewhere(stdout))
}

test "stray bytes at the start and a cut each leave a length open" with scenarios {
  trace = concat(["noise", trace_of(one_train[1..])[..154]])
  stdout = """
    {stretches_legend}

    block         from           to  state          length
        2  0:00:00.000  0:00:01.775  unknown   0:00:01.775 or more
        2  0:00:01.775  0:00:06.148  occupied  0:00:04.373 or more
        2  0:00:06.148  0:00:06.148  clear     0:00:00.000 or more
        2  0:00:06.148  0:00:06.148  unknown   0:00:00.000 or more
        3  0:00:00.000  0:00:01.775  unknown   0:00:01.775 or more
        3  0:00:01.775  0:00:05.109  clear     0:00:03.334 or more
        3  0:00:05.109  0:00:06.148  occupied  0:00:01.039 or more
        3  0:00:06.148  0:00:06.148  unknown   0:00:00.000 or more

    """
  expect_outcome("--stretches --blocks 2-3", trace, faults_elsewhere(stdout))
}
