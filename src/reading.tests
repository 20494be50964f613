// How the commands read the user's files.
import sim
import server/scenarios { run_command, write_file }
import ./scenes {
  check_targets, printed, rejected, run_on, square_certificate, square_cycles, two_point_head,
  with_tool,
}

test "generators and targets may be cycles, among lists" with scenarios {
  mathieu = """
    points 12
    # The Mathieu group M12
    ( 1, 2, 3, 4, 5, 6, 7, 8, 9,10,11)
    ( 3, 7,11, 8)( 4,10, 5, 6)
    (1 12)(2 11)(3 6)(4 8)(5 9)(7 10)
    """
  targets = "(15,16)\n\t( 01 , 16 ) (9\t10)  # two swaps\r\n\n"
    + "2 1 3 4 5 6 7 8 9 10 11 12 13 14 15 16\n()\n(16,1,8)"
  with_tool(() => {
    expect run_on("count", "{mathieu}\n") == printed("95040\n")
    write_file("g", "points 16\n(1,2,3)\n(2,3,4,5,6,7,8,9,10,11,12,13,14,15,16)\n")
    expect run_command("test g -", input: targets)
      == printed("unreachable\nreachable\nunreachable\nreachable\nreachable\n")
  })
}

test "separators mix, and a line may end with several returns or with nothing" with scenarios {
  with_tool(() => {
    write_file("g", "points 4\n(1,2 3)\n(2 3,4)\n")
    expect run_command("test g -", input: "( )\n(1,2)(3,4)\r\r\n(1,2 3,4)\n003 1 2 4")
      == printed("reachable\nreachable\nunreachable\nreachable\n")
  })
}

test "round brackets always mean cycles, and each line is one whole permutation" with scenarios {
  (text, count, shown) = each(
    ("(2, 3, 4, 1)\n(4, 3, 2, 1)\n", 4, "g2: 4 1 2 3"),
    ("(1,2,3,4)\n(1,4)\n  (2,3)\n", 24, "g2: 4 2 3 1\ngenerator g3: 1 3 2 4"),
    ("(1,2,3,4)\n(1,4)", 24, "g2: 4 2 3 1"),
  )
  with_tool(() => {
    expect run_on("count", "points 4\n{text}") == printed("{count}\n")
    expect run_command("certify in targets").stdout.contains("\ngenerator {shown}\nchain\n")
  })
}

test "the generators begin with their number of points" with scenarios {
  with_tool(() => {
    message = "expected \"points N\", with N from 1 to 16"
    expect run_on("count", "") == rejected("in: {message}")
    for header in ["2 1", "points 0", "points 17", "points", "points 2 2"] {
      expect run_on("count", header) == rejected("in:1: {message}")
    }
  })
}

table BadTarget  | text: Str                    | message: Str {
  repeats        | "1 2 2 4"                    | "point 2 is repeated"
  too_long       | "1 2 3 4 1"                  | "point 1 is repeated"
  omits          | "2 1 3"                      | "point 4 is omitted"
  commented      | "2 1 # 3 4"                  | "point 3 is omitted"
  from_zero      | "0 1 2 3"                    | "there is no point 0"
  too_high       | "1 2 3 260"                  | "there is no point 260"
  negative       | "1 2 3 -4"                   | "expected point numbers, with spaces between them"
  huge           | "1 2 3 18446744073709551620" | "expected point numbers, with spaces between them"
  list_and_cycle | "1 2 (3 4)"                  | "expected point numbers, with spaces between them"
  open_cycle     | "(1,2)(3,4 # )"              | "expected cycles such as (1,2)(3,4), or () alone"
  cut_cycle      | "(1,2)(3,4"                  | "expected cycles such as (1,2)(3,4), or () alone"
  short_cycle    | "(1,2)(3)"                   | "a cycle needs at least two points"
  cycle_repeats  | "(1,2,1)"                    | "point 1 is repeated"
  cycles_share   | "(1,2)(2,3)"                 | "point 2 is repeated"
  share_padded   | "( 1 2 ) (3,4) (02,1)"       | "point 2 is repeated"
  cycle_twice    | "(1,2)(3,4)(3,4)"            | "point 3 is repeated"
  cycle_too_high | "(4,5)"                      | "there is no point 5"
  too_high_twice | "(4,5)(4,5)"                 | "there is no point 5"
}

test "one bad line rejects its whole file, and nothing is printed" with scenarios {
  bad = each(BadTarget.all)
  (before, line) = each(("1 2 3 4\n", 2), ("(1,3)\n# a note\n", 3))
  with_tool(() => {
    for command in ["count", "check c --generators"] {
      expect run_on(command, "points 4\n\n{bad.text}\n") == rejected("in:3: {bad.message}")
    }

    readers = [
      "test square",
      "words square",
      "certify square",
      "certify --words square",
      check_targets,
    ]
    for command in readers {
      expect run_on(command, "{before}{bad.text}") == rejected("in:{line}: {bad.message}")
      expect run_command("{command} -", input: "{before}{bad.text}\n")
        == rejected("standard input:{line}: {bad.message}")
    }
  })
}

test "with more than nine points, a lost comma or digit is still caught" with scenarios {
  mistyped_mathieu = """
    points 12
    (1,2,3,4,5,6,7,8,9,10,11)
    (3,7,11,8)(4,10,5,6)
    (1,12)(2,1)(3,6)(4,8)(5,9)(7,10)
    """
  with_tool(() => {
    expect run_on("count", "points 16\n(1,2,3)\n(12)\n")
      == rejected("in:3: a cycle needs at least two points")
    expect run_on("count", "{mistyped_mathieu}\n") == rejected("in:4: point 1 is repeated")
  })
}

test "tidy and untidy lines mix, and are counted alike" with scenarios {
  with_tool(() => {
    tidy = "2 3 4 1\n".repeat(20)
    mixed = "{tidy}2 1 3 4\r\n\n# a note\n{tidy}"
    answers = "reachable\n".repeat(20)
    expect run_on("test square", mixed) == printed("{answers}unreachable\n{answers}")
    for bad in BadTarget.all {
      expect run_on("test square", "{mixed}{bad.text}\n{tidy}") == rejected("in:44: {bad.message}")
    }
  })
}

test "a blank line is counted, and a point in a comment isn't" with scenarios {
  with_tool(() => {
    write_file("g", square_cycles)
    expect run_on("certify g", "2 3 4 1\n\n2 1 3 # 4\n") == rejected("in:3: point 4 is omitted")
  })
}

test "a carriage return can't hide a line, or join two" with scenarios {
  message = "lines have to end with LF or CR LF, and not with CR alone"
  cases: List<(Text, Text, Int)> = [
    ("count", "points 4 # a square\r2 3 4 1\r4 3 2 1\r", 1),
    ("test square", "1 2 3 4\n# a note\r1 2 2 4\n", 2),
    ("certify square", "1 2\r3 4\r", 1),
    ("test square", "(1,2)\r(3,4)\n", 1),
    ("check", "{two_point_head}unreachable 2\r1\nend\n", 5),
    ("check", "{two_point_head}unreachable 2 1\r  \nend\n", 5),
  ]
  (command, text, line) = each(cases)
  with_tool(() => {
    expect run_on(command, text) == rejected("in:{line}: {message}")
  })
}

test "a comment can't hide a line" with scenarios {
  message = "a comment can't hold a vertical tab, a form feed, U+0085, U+2028 or U+2029"
  with_tool(() => {
    expect run_on("count", "points 4\n(1,2,3,4)\n# flip\u{2028}(1,4)(2,3)\n")
      == rejected("in:3: {message}")
    write_file("g", square_cycles)
    expect run_on("certify g", "2 3 4 1\n4 3 2 1 # next page\u{c}2 1 3 4\n")
      == rejected("in:2: {message}")
  })
}

// A command, and two versions of the file that ends its command line. The second is the longer.
fn versions() -> List<(Text, Text, Text)> {
  [
    ("count", "points 3\n1 3 2\n", "points 3\n2 3 1\n2 1 3\n"),
    ("test square", "3 4 1 2\n", "2 1 3 4\n1 2 2 4\n"),
    ("test square", "3 4 1 2\n", "02 01 03 04\n"),
    ("words square", "3 4 1 2\n", "2 1 3 4\n2 1 4 3\n"),
    ("certify square", "3 4 1 2\n", "2 1 3 4\n2 1 4 3\n"),
    ("certify --words square", "3 4 1 2\n", "2 1 3 4\n2 1 4 3\n"),
    ("check", "{two_point_head}bad\n", "{two_point_head}end\ncount 2\n"),
    ("check --generators square", "{two_point_head}end\n", "{square_certificate}end\n"),
    ("check c --generators", "points 4\n2 3 4 1\n", "points 4\n2 1 3 4\n4 3 2 1\n"),
    (check_targets, "1 2 3 4\n2 1 3 4\n", "2 1 4 3\n2 1 3 4\n1 2 3 4\n"),
  ]
}

test "a run is about one version of its file, whenever that's overwritten" with scenarios {
  (command, short, long) = each(versions())
  (first, second) = each((short, long), (long, short))
  with_tool(() => {
    outcomes = [run_on(command, first), run_on(command, second)]
    var operation = 1
    loop {
      write_file("in", first)
      (outcome, overwrite) = sim.pause_at_file_operation(
        operation,
        1m,
        () => run_command("{command} in"),
        _ => write_file("in", second),
      )

      if overwrite is none { break }
      expect outcomes.has(outcome) or (outcome.exit_code, outcome.stdout) == (2, "")
      operation += 1
    }

    expect operation > 2
  })
}
