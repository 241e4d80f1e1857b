// The command's input, exit codes and help. command/ has the rest of its tests, by subject. Like
// these, they all run the real main on a simulated machine.
import server/scenarios { CommandResult, run_command, start_command, write_file }
import ./command/harness { expect_outcome, faults_marked, timeline_legend, with_tool }
import ./command/rides { short_trace }

const short_timeline: Text = """
  {timeline_legend}

         time  record  1 2 3 4
  0:00:00.000       1  # . . .  snapshot
  0:00:01.250       2  # # . .  block 2 occupied
  0:00:01.250       2  # # . .  last intact record

  """

test "a whole trace, from a file or standard input" with scenarios {
  with_tool(() => {
    write_file("ride.trace", short_trace())
    expect run_command("ride.trace") == CommandResult { stdout: short_timeline }
    expect run_command("", input: short_trace()) == CommandResult { stdout: short_timeline }
    expect run_command("-", input: short_trace()) == CommandResult { stdout: short_timeline }
  })
}

test "a trace with a fault is still printed, and exits with 1" with scenarios {
  cut = "0:00:01.250       2  ? ? ? ?  the file is cut off in the record at offset 48\n"
  expect_outcome("", concat([short_trace(), "RTC"]), faults_marked(short_timeline + cut))
}

test "with nothing to print, it exits with 2" with scenarios {
  with_tool(() => {
    expect run_command("x")
      == CommandResult { exit_code: 2, stderr: "ridetrace: \"x\": no such file or folder\n" }
    expect run_command("", input: "")
      == CommandResult { exit_code: 2, stderr: "ridetrace: no intact record in 0 bytes of input\n" }
    expect run_command("", input: "This is a letter, and not a trace.").exit_code == 2
    expect run_command("--unknown").exit_code == 2
  })
}

test "all but the last byte of a record is nothing to print" with scenarios {
  stderr = "ridetrace: no intact record in 23 bytes of input\n"
  expect_outcome("", short_trace()[..23], CommandResult { exit_code: 2, stderr })
}

test "help" with scenarios {
  with_tool(() => { expect run_command("--help").stdout.contains("usage") })
}

test "a reader that goes away ends the tool with 141" with scenarios {
  with_tool(() => {
    write_file("ride.trace", short_trace())
    process = start_command("ride.trace")
    process.close_output()
    expect process.wait_for_exit(1m) == 141
  })
}
