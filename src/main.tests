// These tests run the real main on a simulated machine.
import sim
import server/scenarios { CommandResult, run_command, start_command, write_file }

const square = "# The symmetries of a square\npoints 4\n2 3 4 1  # a quarter turn\n4 3 2 1\n"
const square_targets = "3 4 1 2\n2 1 3 4\n2 1 4 3\n1 2 3 4\n"

fn with_tool(scene: fn()) {
  scenarios.run(
    main,
    autostart: false,
    files: [("square", square), ("targets", square_targets), ("c", square_certificate)],
    scene,
  )
}

fn printed(stdout: Str) -> CommandResult { CommandResult { stdout } }

fn rejected(message: Str) -> CommandResult {
  CommandResult { exit_code: 1, stderr: "permproof: {message}\n" }
}

// Runs a command whose last operand is a file named "in", with these contents.
fn run_on(command: Str, contents: Str) -> CommandResult {
  write_file("in", contents)
  run_command("{command} in")
}

test "count prints an exact integer" with scenarios {
  with_tool(() => {
    expect run_command("count square") == printed("8\n")
    expect run_on("count", "points 1") == printed("1\n")
    rest = "3 4 5 6 7 8 9 10 11 12 13 14 15 16"
    expect run_on("count", "points 16\n2 1 {rest}\n2 {rest} 1\n") == printed("20922789888000\n")
    expect run_on("count", "points 16\n(1,2)\n(1,2,3,4,5,6,7,8,9,10,11,12,13,14,15,16)\n")
      == printed("20922789888000\n")
  })
}

test "test answers each target in order" with scenarios {
  with_tool(() => {
    answers = printed("reachable\nunreachable\nreachable\nreachable\n")
    expect run_command("test square targets") == answers
    expect run_command("test square -", input: square_targets) == answers
    expect run_on("test square", "\n\t3  04 1 2 \r\n#\n") == printed("reachable\n")
    expect run_on("test square", "\u{feff}3 4 1 2") == printed("reachable\n")
    expect run_on("test square", "") == printed("")
    expect run_on("test square", square_targets.repeat(600)) == printed(answers.stdout.repeat(600))
  })
}

test "certify prints a certificate that check accepts" with scenarios {
  with_tool(() => {
    certificate = run_command("certify square targets").stdout
    expect certificate.contains("\ngenerator g1: 2 3 4 1\ngenerator g2: 4 3 2 1\nchain\n")
    expect certificate.lines().last_items(6).map(line => line.cut('=').0.trim()) == [
      "count 8",
      "reachable 3 4 1 2",
      "unreachable 2 1 3 4",
      "reachable 2 1 4 3",
      "reachable 1 2 3 4",
      "end",
    ]
    expect run_command("check -", input: certificate).exit_code == 0
  })
}

fn expect_words(generators: Str, claims: Str, lines: Str) {
  with_tool(() => {
    write_file("g", generators)
    expect run_on("words g", claims) == printed("{lines}\n")
  })
}

test "words gives each target its first shortest word, in order" with scenarios {
  generators = """
    points 4
    2 3 4 1
    4 3 2 1
    """
  claims = """
    1 2 3 4
    1 4 3 2
    2 1 4 3
    2 3 4 1
    3 2 1 4
    3 4 1 2
    4 1 2 3
    4 3 2 1
    2 1 3 4
    2 1 4 3
    """
  lines = """
    shortest 0:
    shortest 2: g1' g2
    shortest 3: g1 g1 g2
    shortest 1: g1
    shortest 2: g1 g2
    shortest 2: g1 g1
    shortest 1: g1'
    shortest 1: g2
    unreachable
    shortest 3: g1 g1 g2
    """
  expect_words(generators, claims, lines)
}

test "words keeps the numbers of generators that repeat or move nothing" with scenarios {
  with_tool(() => {
    write_file("g", "points 5\n1 2 3 4 5\n2 3 4 5 1\n2 3 4 5 1\n5 1 2 3 4\n2 1 3 4 5\n")
    claims = ["5 1 2 3 4", "2 1 3 4 5", "1 2 3 5 4", "5 4 3 2 1"].map(row => "{row} # one\r\n")
    expect run_command("words g -", input: "# my claims\n\n" + claims.join("")) == printed(
      "shortest 1: g2'\nshortest 1: g5\nshortest 5: g2 g2 g5 g2' g2'\n"
        + "shortest 8: g5 g2' g2' g5 g2' g5 g2 g5\n"
    )
  })
}

test "words needs no generators, and no targets" with scenarios {
  with_tool(() => {
    write_file("g", "points 3\n")
    expect run_on("words g", "1 2 3\n2 1 3\n") == printed("shortest 0:\nunreachable\n")
    expect run_on("words square", "") == printed("")
  })
}

test "all of the Mathieu group is near" with scenarios {
  generators = """
    points 12
    2 3 4 5 6 7 8 9 10 11 1 12
    1 2 7 10 6 4 11 3 9 5 8 12
    12 11 6 8 9 3 10 4 5 7 2 1
    """
  claims = """
    3 2 7 9 11 8 4 10 1 5 6 12
    5 9 2 1 8 7 10 12 4 3 11 6
    2 3 1 4 5 6 7 8 9 10 11 12
    """
  lines = """
    shortest 4: g1' g2' g1 g2
    shortest 11: g2 g1 g2 g3 g2' g1' g1' g2' g3 g1' g1'
    unreachable
    """
  expect_words(generators, claims, lines)
}

test "swaps of neighbors are ordered by number, and not by spelling" with scenarios {
  generators = "points 16\n"
    + List
      .filled_by(15, at => {
        var images = List.filled_by(16, point => "{point + 1}")
        images.swap(at, at + 1)
        images.join(" ")
      })
      .join("\n")

  claims = """
    1 3 2 4 5 6 7 8 9 11 10 12 13 14 15 16
    1 2 3 4 5 6 7 8 11 10 9 12 13 14 15 16
    1 2 3 4 5 6 7 8 9 10 11 12 16 15 14 13
    2 3 4 5 6 7 8 9 1 10 11 12 13 14 15 16
    """
  lines = """
    shortest 2: g2 g10
    shortest 3: g9 g10 g9
    shortest 6: g13 g14 g13 g15 g14 g13
    shortest 8: g8 g7 g6 g5 g4 g3 g2 g1
    """
  expect_words(generators, claims, lines)
}

test "with a swap and a turn of sixteen points, 20 steps is near" with scenarios {
  generators = """
    points 16
    2 1 3 4 5 6 7 8 9 10 11 12 13 14 15 16
    2 3 4 5 6 7 8 9 10 11 12 13 14 15 16 1
    """
  claims = """
    2 3 4 5 6 7 8 9 10 11 12 13 14 15 16 1
    1 2 3 4 5 6 7 8 10 9 11 12 13 14 15 16
    4 2 3 1 5 6 7 8 9 10 11 12 13 14 15 16
    15 1 2 4 5 6 7 8 9 10 11 14 13 12 3 16
    """
  lines = """
    shortest 1: g2
    shortest 17: g2 g2 g2 g2 g2 g2 g2 g2 g1 g2 g2 g2 g2 g2 g2 g2 g2
    shortest 9: g1 g2' g1 g2' g1 g2 g1 g2 g1
    shortest 20: g2 g1 g2 g1 g2 g2 g1 g2 g1 g2' g1 g2' g2' g2' g1 g2' g1 g2' g1 g2
    """
  expect_words(generators, claims, lines)
}

table BadTarget  | text: Str                    | message: Str {
  repeats        | "1 2 2 4"                    | "point 2 is repeated"
  too_long       | "1 2 3 4 1"                  | "point 1 is repeated"
  omits          | "2 1 3"                      | "point 4 is omitted"
  commented      | "2 1 # 3 4"                  | "point 3 is omitted"
  from_zero      | "0 1 2 3"                    | "there is no point 0"
  too_high       | "1 2 3 260"                  | "there is no point 260"
  negative       | "1 2 3 -4"                   | "expected point numbers, with spaces between them"
  huge           | "1 2 3 18446744073709551620" | "expected point numbers, with spaces between them"
  list_and_cycle | "1 2 (3 4)"                  | "expected point numbers, with spaces between them"
  open_cycle     | "(1,2)(3,4 # )"              | "expected cycles such as (1,2)(3,4), or () alone"
  short_cycle    | "(1,2)(3)"                   | "a cycle needs at least two points"
  cycle_repeats  | "(1,2,1)"                    | "point 1 is repeated"
  cycles_share   | "(1,2)(2,3)"                 | "point 2 is repeated"
  cycle_too_high | "(4,5)(4,5)"                 | "there is no point 5"
}

test "one bad line rejects its whole file, and nothing is printed" (bad: BadTarget) with scenarios {
  with_tool(() => {
    for command in ["count", "check c --generators"] {
      expect run_on(command, "points 4\n\n{bad.text}\n") == rejected("in:3: {bad.message}")
    }

    readers = [
      "test square",
      "words square",
      "certify square",
      "certify --words square",
      check_targets,
    ]
    for command in readers {
      expect run_on(command, "1 2 3 4\n{bad.text}") == rejected("in:2: {bad.message}")
    }
  })
}

test "tidy and untidy lines mix, and are counted alike" with scenarios {
  with_tool(() => {
    tidy = "2 3 4 1\n".repeat(20)
    mixed = "{tidy}2 1 3 4\r\n\n# a note\n{tidy}"
    answers = "reachable\n".repeat(20)
    expect run_on("test square", mixed) == printed("{answers}unreachable\n{answers}")
    for bad in BadTarget.all {
      expect run_on("test square", "{mixed}{bad.text}\n{tidy}") == rejected("in:44: {bad.message}")
    }
  })
}

test "separators mix, and a line may end with several returns or with nothing" with scenarios {
  with_tool(() => {
    write_file("g", "points 4\n(1,2 3)\n(2 3,4)\n")
    expect run_command("test g -", input: "( )\n(1,2)(3,4)\r\r\n(1,2 3,4)\n003 1 2 4")
      == printed("reachable\nreachable\nunreachable\nreachable\n")
  })
}

test "a blank line is counted, and a point in a comment isn't" with scenarios {
  with_tool(() => {
    write_file("g", square_cycles)
    expect run_on("certify g", "2 3 4 1\n\n2 1 3 # 4\n") == rejected("in:3: point 4 is omitted")
  })
}

test "a carriage return can't hide a line, or join two" with scenarios {
  message = "lines have to end with LF or CR LF, and not with CR alone"
  start = "permproof certificate 1\npoints 2\nchain\ncount 1\n"
  cases: List<(Text, Text, Int)> = [
    ("count", "points 4 # a square\r2 3 4 1\r4 3 2 1\r", 1),
    ("test square", "1 2 3 4\n# a note\r1 2 2 4\n", 2),
    ("certify square", "1 2\r3 4\r", 1),
    ("test square", "(1,2)\r(3,4)\n", 1),
    ("check", "{start}unreachable 2\r1\nend\n", 5),
    ("check", "{start}unreachable 2 1\r  \nend\n", 5),
  ]
  (command, text, line) = each(cases)
  with_tool(() => {
    expect run_on(command, text) == rejected("in:{line}: {message}")
  })
}

test "a comment can't hide a line, but may hold other text" with scenarios {
  message = "a comment can't hold a vertical tab, a form feed, U+0085, U+2028 or U+2029"
  with_tool(() => {
    expect run_on("count", "points 4\n(1,2,3,4)\n# flip\u{2028}(1,4)(2,3)\n")
      == rejected("in:3: {message}")
    write_file("g", square_cycles)
    expect run_on("certify g", "2 3 4 1\n4 3 2 1 # next page\u{c}2 1 3 4\n")
      == rejected("in:2: {message}")
    expect run_on("words g", "4 3\u{c}2 1 # Å… (1,2)(2,3)\n\u{c}\n(4, 3, 2, 1)\n(1,4)\n  (2,3)\n")
      == printed("shortest 1: g2\nshortest 1: g1'\nunreachable\nunreachable\n")
  })
}

test "the generators begin with their number of points" with scenarios {
  with_tool(() => {
    message = "expected \"points N\", with N from 1 to 16"
    expect run_on("count", "") == rejected("in: {message}")
    for header in ["2 1", "points 0", "points 17", "points", "points 2 2"] {
      expect run_on("count", header) == rejected("in:1: {message}")
    }
  })
}

test "check sums up a certificate, or names its first wrong line" with scenarios {
  with_tool(() => {
    start = "permproof certificate 1\npoints 2\nchain\n"
    expect run_on("check", "{start}count 1\nunreachable 2 1\nend\n") == printed(
      "valid certificate\npoints: 2\ngenerators: 0\narrangements: 1\n"
        + "reachable targets: 0\nunreachable targets: 1\n"
    )
    expect run_on("check", "{start}count 2\nend\n") == rejected("in:4: the count is wrong")
    expect run_on("check", start) == rejected("in: the certificate stops before its \"end\" line")
  })
}

// This is true, though `certify` would choose other entries and recipes.
const triangle_certificate = """
  permproof certificate 1
  points 3
  generator g1: 2 3 1
  chain
  entry e1: 3 1 2 = g1'
  entry e2: 2 3 1 = e1 e1
  count 3
  reachable 1 2 3 =
  reachable 3 1 2 = g1 e1'
  unreachable 2 1 3
  end
  """

test "check accepts any true chain and recipes, and lines that end with CR LF" with scenarios {
  with_tool(() => {
    expect run_command("check -", input: "{triangle_certificate}\n".replace("\n", "\r\n"))
      == printed(
        "valid certificate\npoints: 3\ngenerators: 1\narrangements: 3\n"
          + "reachable targets: 2\nunreachable targets: 1\n"
      )
  })
}

test "check rejects a false refusal, a chain that lacks an entry and a missing end" with scenarios {
  (from, to, message) = each(
    (
      "reachable 1 2 3 =\nreachable 3 1 2 = g1 e1'\nunreachable 2 1 3",
      "unreachable 2 1 3\nunreachable 3 1 2",
      "in:9: this target is reachable",
    ),
    ("chain", "generator g2: 2 1 3\nchain", "in:8: the chain above this line lacks an entry"),
    ("\nend", "", "in: the certificate stops before its \"end\" line"),
  )
  with_tool(() => {
    expect run_on("check", triangle_certificate.replace(from, to) + "\n") == rejected(message)
  })
}

const square_head = """
  permproof certificate 1
  points 4
  generator g1: 2 3 4 1
  generator g2: 4 3 2 1
  chain
  entry e1: 2 3 4 1 = g1
  entry e2: 4 3 2 1 = g2
  entry e3: 3 4 1 2 = e1 e1
  entry e4: 1 4 3 2 = e1 e2 e3'
  count 8
  """

const square_certificate = square_head + "\nreachable 2 1 4 3 = e4 e1\nunreachable 2 1 3 4\nend\n"

test "with --words, a certificate differs only in its targets' recipes" with scenarios {
  with_tool(() => {
    write_file("t", "2 1 4 3\n2 1 3 4\n1 2 3 4\n4 1 2 3\n1 4 3 2\n")
    lines = """
      reachable 2 1 4 3 = g1 g1 g2
      unreachable 2 1 3 4
      reachable 1 2 3 4 =
      reachable 4 1 2 3 = g1'
      reachable 1 4 3 2 = g1' g2
      """
    expect run_command("certify square t --words") == printed("{square_head}\n{lines}\nend\n")
  })
}

const square_summary = """
  valid certificate
  points: 4
  generators: 2
  arrangements: 8
  reachable targets: 1
  unreachable targets: 1
  """

// This is true, but its target is reachable only by a generator that the square doesn't have.
const padded_certificate = """
  permproof certificate 1
  points 4
  generator g1: 2 3 4 1
  generator g2: 4 3 2 1
  generator g3: 2 1 3 4
  chain
  entry e1: 2 3 4 1 = g1
  entry e2: 4 3 2 1 = g2
  entry e3: 1 4 2 3 = g3 e1'
  entry e4: 3 4 1 2 = e1 e1
  entry e5: 1 2 4 3 = e1 e2 e4' e3'
  entry e6: 1 3 2 4 = e1 e3 e2'
  count 24
  reachable 2 1 3 4 = e3 e1
  end
  """

fn differs(what: Str) -> CommandResult { rejected("c: {what} differs from yours") }

test "check says that the generators match, however they're spelled" with scenarios {
  with_tool(() => {
    matched = printed("{square_summary}\ngenerators match\n")
    expect run_command("check - --generators square", input: square_certificate) == matched
    spelled = "\u{feff}points 04\r\n\n2  3\t4 1\r\n04 3 2 1"
    expect run_on("check c --generators", spelled) == matched
  })
}

test "check names the first generator that differs, unless the points do" with scenarios {
  cases: List<(Text, Text)> = [
    ("points 5\n2 3 4 1 5\n4 3 2 1 5\n", "the number of points"),
    ("points 3\n2 3 1\n", "the number of points"),
    ("points 4\n", "generator 1"),
    ("points 4\n4 3 2 1\n2 3 4 1\n", "generator 1"),
    ("points 4\n2 3 4 1\n", "generator 2"),
    ("points 4\n\n# The same group\n2 3 4 1\n2 1 4 3\n", "generator 2"),
    ("{square}4 3 2 1\n", "generator 3"),
    ("{square}1 2 3 4\n", "generator 3"),
  ]
  with_tool(() => {
    for (text, what) in cases { expect run_on("check c --generators", text) == differs(what) }
    write_file("c", padded_certificate)
    expect run_command("check c --generators square") == differs("generator 3")
    write_file("c", "permproof certificate 1\npoints 3\nchain\ncount 1\nend\n")
    expect run_on("check c --generators", "points 4\n") == differs("the number of points")
  })
}

const check_targets = "check c --generators square --targets"

test "check says that the targets match, whatever their spelling and recipes" with scenarios {
  with_tool(() => {
    matched = printed("{square_summary}\ngenerators match\ntargets match\n")
    expect run_on(check_targets, "\u{feff}2 1 4 3\n\n02 1 3 4 # odd\n") == matched
    expect run_command("check - --generators square --targets in", input: square_certificate)
      == matched

    write_file("c", square_certificate.replace("e4 e1", "g2 g1 g1"))
    write_file("g", "# a square\npoints 4\n\n2  3  4  1\n04 3 2 1 # flip\n")
    expect run_command(
      "check c --generators g --targets -",
      input: "# claims\r\n2 1 4 3\r\n2\t1 3 4",
    ) == matched
  })
}

test "what certify wrote matches the files that it read" with scenarios {
  command = each("certify square", "certify --words square")
  with_tool(() => {
    for text in ["", square_targets, square_targets.repeat(300)] {
      write_file("c", run_on(command, text).stdout)
      summary = run_command("check c").stdout
      expect run_on(check_targets, text) == printed("{summary}generators match\ntargets match\n")
    }
  })
}

test "check names the first target that differs, unless a generator does" with scenarios {
  cases: List<(Text, Text)> = [
    ("", "target 1"),
    ("2 1 3 4\n2 1 4 3\n", "target 1"),
    ("2 1 4 3\n", "target 2"),
    ("2 1 4 3\n2 1 4 3\n2 1 3 4\n", "target 2"),
    ("2 1 4 3\n2 1 3 4\n2 1 3 4\n", "target 3"),
  ]
  with_tool(() => {
    for (text, what) in cases { expect run_on(check_targets, text) == differs(what) }
    write_file("g", "points 4\n4 3 2 1\n2 3 4 1\n")
    expect run_on("check c --generators g --targets", "2 1 3 4\n2 1 4 3\n")
      == differs("generator 1")
    write_file("g", "points 3\n")
    expect run_on("check c --generators g --targets", "2 1 3\n") == differs("the number of points")

    write_file("c", padded_certificate)
    expect run_on(check_targets, "2 1 3 4\n") == differs("generator 3")
    write_file("c", square_certificate.replace("unreachable 2 1 3 4\n", ""))
    expect run_on(check_targets, "# claims\n2 1 4 3\n\n2 1 3 4\n") == differs("target 2")
    write_file("c", "{square_head}\nend\n")
    expect run_on(check_targets, "1 2 3 4\n") == differs("target 1")
  })
}

test "generators and targets may be cycles, among lists" with scenarios {
  mathieu = """
    points 12
    # The Mathieu group M12
    ( 1, 2, 3, 4, 5, 6, 7, 8, 9,10,11)
    ( 3, 7,11, 8)( 4,10, 5, 6)
    (1 12)(2 11)(3 6)(4 8)(5 9)(7 10)
    """
  claims = "(15,16)\n\t( 01 , 16 ) (9\t10)  # two swaps\r\n\n"
    + "2 1 3 4 5 6 7 8 9 10 11 12 13 14 15 16\n()\n(16,1,8)"
  with_tool(() => {
    expect run_on("count", "{mathieu}\n") == printed("95040\n")
    write_file("g", "points 16\n(1,2,3)\n(2,3,4,5,6,7,8,9,10,11,12,13,14,15,16)\n")
    expect run_command("test g -", input: claims)
      == printed("unreachable\nreachable\nunreachable\nreachable\nreachable\n")
  })
}

const square_cycles = "points 4\n(1,2,3,4)\n(1,4)(2,3)\n"

test "cycles get the words that their lists do" with scenarios {
  lines = """
    shortest 1: g1
    shortest 1: g1
    shortest 1: g1'
    shortest 3: g1 g1 g2
    shortest 0:
    unreachable
    """
  expect_words(square_cycles, "2 3 4 1\n(3,4,1,2)\n(4 3 2 1)\n(3,4)(1,2)\n()\n(1,2)\n", lines)
}

test "cycles are certified as lists, and match them" with scenarios {
  with_tool(() => {
    write_file("square", square_cycles)
    expect run_on("certify square", "(1,2)(3,4)\n(1,2)\n") == printed(square_certificate)
    write_file("square", "points 4\n(2 3 4 1)\n4 3 2 1\n")
    expect run_on(check_targets, "(4,3) (2,1)\n(1,2)\n")
      == printed("{square_summary}\ngenerators match\ntargets match\n")
    expect run_on(check_targets, "(4,3) (2,1)\n(3,4)\n") == differs("target 2")
  })
}

test "round brackets always mean cycles, and each line is one whole permutation" with scenarios {
  (text, count, shown) = each(
    ("(2, 3, 4, 1)\n(4, 3, 2, 1)\n", 4, "g2: 4 1 2 3"),
    ("(1,2,3,4)\n(1,4)\n  (2,3)\n", 24, "g2: 4 2 3 1\ngenerator g3: 1 3 2 4"),
    ("(1,2,3,4)\n(1,4)", 24, "g2: 4 2 3 1"),
  )
  with_tool(() => {
    expect run_on("count", "points 4\n{text}") == printed("{count}\n")
    expect run_command("certify in targets").stdout.contains("\ngenerator {shown}\nchain\n")
  })
}

test "a certificate can't have cycles" with scenarios {
  (list, cycles, line) = each(
    ("g1: 2 3 4 1", "g1: (1,2,3,4)", 3),
    ("e1: 2 3 4 1", "e1: (2 3 4 1)", 6),
    ("2 1 4 3", "(1,2)(3,4)", 11),
    ("2 1 3 4", "(1,2)", 12),
  )
  with_tool(() => {
    outcome = run_on("check", square_certificate.replace(list, cycles))
    expect (outcome.exit_code, outcome.stdout) == (1, "")
    expect outcome.stderr.contains("in:{line}: ")
  })
}

test "bad cycles reject their file, with the line's number" with scenarios {
  with_tool(() => {
    write_file("g", square_cycles)
    expect run_on("test g", "(1,3)\n# beyond the square\n(4,5)\n")
      == rejected("in:3: there is no point 5")
    expect run_on("count", "points 16\n(1,2,3)\n(12)\n")
      == rejected("in:3: a cycle needs at least two points")
    expect run_on("certify --words g", "(1,3)\n(1,2)(3,4\n")
      == rejected("in:2: expected cycles such as (1,2)(3,4), or () alone")
  })
}

test "a point can't be in two cycles of a line" with scenarios {
  mistyped_mathieu = """
    points 12
    (1,2,3,4,5,6,7,8,9,10,11)
    (3,7,11,8)(4,10,5,6)
    (1,12)(2,1)(3,6)(4,8)(5,9)(7,10)
    """
  with_tool(() => {
    expect run_on("count", "{mistyped_mathieu}\n") == rejected("in:4: point 1 is repeated")
    write_file("square", square_cycles)
    expect run_command("test square -", input: "(1,3)\n( 1 2 ) (3,4) (02,1)\n")
      == rejected("standard input:2: point 2 is repeated")
    expect run_on(check_targets, "(1,2)(3,4)\n(1,2)(3,4)(3,4)\n")
      == rejected("in:2: point 3 is repeated")
  })
}

test "a bad line is reported in place of an earlier difference" with scenarios {
  with_tool(() => {
    for generators in [square, "points 4\n"] {
      write_file("square", generators)
      expect run_on(check_targets, "2 1 3 4\n2 1 4 3\n1 2 2 4\n")
        == rejected("in:3: point 2 is repeated")
    }
  })
}

test "check refuses options that don't go together" with scenarios {
  cases: List<(Text, Text)> = [
    ("check c --targets targets", "--targets needs --generators"),
    ("check - --generators square --targets -", "can't both be standard input"),
    ("{check_targets} targets --targets targets", "--targets was given twice"),
  ]
  with_tool(() => {
    for (command, message) in cases {
      outcome = run_command(command)
      expect (outcome.exit_code, outcome.stdout) == (2, "")
      expect outcome.stderr.contains(message)
    }
  })
}

test "a false certificate is rejected as it is with no options" with scenarios {
  (from, to) = each(
    ("unreachable 2 1 3 4", "reachable 2 1 3 4 = e1"),
    ("2 1 3 4", "2 1 3 3"),
    ("end\n", ""),
    ("end\n", "end\nend\n"),
  )
  with_tool(() => {
    write_file("c", square_certificate.replace(from, to))
    plain = run_command("check c")
    expect plain.exit_code == 1
    for generators in [square, "points 4\n", "points 3\n"] {
      expect run_on("check c --generators", generators) == plain
    }

    for text in ["2 1 4 3\n2 1 3 4\n", "1 2 3 4\n", ""] {
      expect run_on(check_targets, text) == plain
    }
  })
}

test "a missing file or a wrong command line exits with 2" with scenarios {
  with_tool(() => {
    expect run_command("count x")
      == CommandResult { exit_code: 2, stderr: "permproof: \"x\": no such file or folder\n" }
    expect run_command("test square").exit_code == 2
    expect run_command("words square x") == run_command("count x")
    expect run_command("check c --generators x") == run_command("count x")
    expect run_command("{check_targets} x") == run_command("count x")
    expect run_command("check c --generators -", input: square).exit_code == 2
    expect run_command("check c --generators targets --generators square").exit_code == 2
    expect run_command("--help").stdout.contains("usage")
  })
}

test "a reader that goes away ends the tool with 141" with scenarios {
  with_tool(() => {
    process = start_command("test square targets")
    process.close_output()
    expect process.wait_for_exit(1m) == 141
  })
}

// A command, and two versions of the file that ends its command line. The second is the longer.
fn versions() -> List<(Text, Text, Text)> {
  start = "permproof certificate 1\npoints 2\nchain\ncount 1\n"
  [
    ("count", "points 3\n1 3 2\n", "points 3\n2 3 1\n2 1 3\n"),
    ("test square", "3 4 1 2\n", "2 1 3 4\n1 2 2 4\n"),
    ("test square", "3 4 1 2\n", "02 01 03 04\n"),
    ("words square", "3 4 1 2\n", "2 1 3 4\n2 1 4 3\n"),
    ("certify square", "3 4 1 2\n", "2 1 3 4\n2 1 4 3\n"),
    ("certify --words square", "3 4 1 2\n", "2 1 3 4\n2 1 4 3\n"),
    ("check", "{start}bad\n", "{start}end\ncount 2\n"),
    ("check --generators square", "{start}end\n", "{square_certificate}end\n"),
    ("check c --generators", "points 4\n2 3 4 1\n", "points 4\n2 1 3 4\n4 3 2 1\n"),
    (check_targets, "1 2 3 4\n2 1 3 4\n", "2 1 4 3\n2 1 3 4\n1 2 3 4\n"),
  ]
}

test "a run is about one version of its file, whenever that's overwritten" with scenarios {
  (command, short, long) = each(versions())
  (first, second) = each((short, long), (long, short))
  with_tool(() => {
    outcomes = [run_on(command, first), run_on(command, second)]
    var operation = 1
    loop {
      write_file("in", first)
      (outcome, overwrite) = sim.pause_at_file_operation(
        operation,
        1m,
        () => run_command("{command} in"),
        _ => write_file("in", second),
      )

      if overwrite is none { break }
      expect outcomes.has(outcome) or (outcome.exit_code, outcome.stdout) == (2, "")
      operation += 1
    }

    expect operation > 2
  })
}

test "a failed read or write never changes an answer, or gets a good file rejected" with scenarios {
  start = "permproof certificate 1\npoints 2\nchain\ncount 1\n"
  command = each(
    "count square",
    "test square targets",
    "words square targets",
    "certify square targets",
    "certify square targets --words",
    "check in",
    "check c --generators square",
    "{check_targets} mine",
  )
  with_tool(() => {
    write_file("in", "{start}unreachable 2 1\nend\n")
    write_file("mine", "2 1 4 3\n2 1 3 4\n")
    whole = run_command(command)
    expect whole.exit_code == 0
    simulate(() => {
      outcome = run_command(command)
      match outcome.exit_code {
        2 => expect outcome.stdout == ""
        3 | 137 => expect whole.stdout.starts_with(outcome.stdout)  // 137 is a simulated kill.
        else => expect outcome == whole
      }

      expect (outcome.exit_code == 3) == outcome.stderr.contains("standard output")
    })
  })
}
