import server/scenarios { run_command }
import ../scenes { printed, run_on, square_targets, with_tool }

test "test answers each target in order" with scenarios {
  with_tool(() => {
    answers = printed("reachable\nunreachable\nreachable\nreachable\n")
    expect run_command("test square targets") == answers
    expect run_command("test square -", input: square_targets) == answers
    expect run_on("test square", "\n\t3  04 1 2 \r\n#\n") == printed("reachable\n")
    expect run_on("test square", "\u{feff}3 4 1 2") == printed("reachable\n")
    expect run_on("test square", "") == printed("")
    expect run_on("test square", square_targets.repeat(600)) == printed(answers.stdout.repeat(600))
  })
}
