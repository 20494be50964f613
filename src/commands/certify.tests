import server/scenarios { run_command, write_file }
import ../scenes {
  check_targets, differs, printed, run_on, square_certificate, square_cycles, square_head,
  square_summary, square_targets, with_tool,
}

test "certify prints a certificate that check accepts" with scenarios {
  with_tool(() => {
    written = run_command("certify square targets").stdout
    expect written.contains("\ngenerator g1: 2 3 4 1\ngenerator g2: 4 3 2 1\nchain\n")
    expect written.lines().last_items(6).map(line => line.cut('=').0.trim()) == [
      "count 8",
      "reachable 3 4 1 2",
      "unreachable 2 1 3 4",
      "reachable 2 1 4 3",
      "reachable 1 2 3 4",
      "end",
    ]
    expect run_command("check -", input: written).exit_code == 0
  })
}

test "with --words, a certificate differs only in its targets' recipes" with scenarios {
  with_tool(() => {
    write_file("t", "2 1 4 3\n2 1 3 4\n1 2 3 4\n4 1 2 3\n1 4 3 2\n")
    lines = """
      reachable 2 1 4 3 = g1 g1 g2
      unreachable 2 1 3 4
      reachable 1 2 3 4 =
      reachable 4 1 2 3 = g1'
      reachable 1 4 3 2 = g1' g2
      """
    expect run_command("certify square t --words") == printed("{square_head}\n{lines}\nend\n")
  })
}

test "what certify wrote matches the files that it read" with scenarios {
  command = each("certify square", "certify --words square")
  with_tool(() => {
    for text in ["", square_targets, square_targets.repeat(300)] {
      write_file("c", run_on(command, text).stdout)
      summary = run_command("check c").stdout
      expect run_on(check_targets, text) == printed("{summary}generators match\ntargets match\n")
    }
  })
}

test "cycles are certified as lists, and match them" with scenarios {
  with_tool(() => {
    write_file("square", square_cycles)
    expect run_on("certify square", "(1,2)(3,4)\n(1,2)\n") == printed(square_certificate)
    write_file("square", "points 4\n(2 3 4 1)\n4 3 2 1\n")
    expect run_on(check_targets, "(4,3) (2,1)\n(1,2)\n")
      == printed("{square_summary}\ngenerators match\ntargets match\n")
    expect run_on(check_targets, "(4,3) (2,1)\n(3,4)\n") == differs("target 2")
  })
}
