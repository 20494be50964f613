// The command line, and the exit codes that all the commands share.
import server/scenarios { CommandResult, run_command, start_command, write_file }
import ./scenes { check_targets, square, two_point_head, with_tool }

test "a missing file or a wrong command line exits with 2" with scenarios {
  with_tool(() => {
    expect run_command("count x")
      == CommandResult { exit_code: 2, stderr: "permproof: \"x\": no such file or folder\n" }
    expect run_command("test square").exit_code == 2
    expect run_command("words square x") == run_command("count x")
    expect run_command("check c --generators x") == run_command("count x")
    expect run_command("{check_targets} x") == run_command("count x")
    expect run_command("check c --generators -", input: square).exit_code == 2
    expect run_command("check c --generators targets --generators square").exit_code == 2
    expect run_command("--help").stdout.contains("usage")
  })
}

test "check refuses options that don't go together" with scenarios {
  cases: List<(Text, Text)> = [
    ("check c --targets targets", "--targets needs --generators"),
    ("check - --generators square --targets -", "can't both be standard input"),
    ("{check_targets} targets --targets targets", "--targets was given twice"),
  ]
  with_tool(() => {
    for (command, message) in cases {
      outcome = run_command(command)
      expect (outcome.exit_code, outcome.stdout) == (2, "")
      expect outcome.stderr.contains(message)
    }
  })
}

test "a reader that goes away ends the tool with 141" with scenarios {
  with_tool(() => {
    process = start_command("test square targets")
    process.close_output()
    expect process.wait_for_exit(1m) == 141
  })
}

test "a failed read or write never changes an answer, or gets a good file rejected" with scenarios {
  command = each(
    "count square",
    "test square targets",
    "words square targets",
    "certify square targets",
    "certify square targets --words",
    "check in",
    "check c --generators square",
    "{check_targets} mine",
  )
  with_tool(() => {
    write_file("in", "{two_point_head}unreachable 2 1\nend\n")
    write_file("mine", "2 1 4 3\n2 1 3 4\n")
    whole = run_command(command)
    expect whole.exit_code == 0
    simulate(() => {
      outcome = run_command(command)
      match outcome.exit_code {
        2 => expect outcome.stdout == ""
        3 | 137 => expect whole.stdout.starts_with(outcome.stdout)  // 137 is a simulated kill.
        else => expect outcome == whole
      }

      expect (outcome.exit_code == 3) == outcome.stderr.contains("standard output")
    })
  })
}
