import server/scenarios { run_command, write_file }
import ../scenes {
  check_targets, differs, printed, rejected, run_on, square, square_certificate, square_head,
  square_summary, two_point_head, with_tool,
}

// This is true, though `certify` would choose other entries and recipes.
const triangle_certificate = """
  permproof certificate 1
  points 3
  generator g1: 2 3 1
  chain
  entry e1: 3 1 2 = g1'
  entry e2: 2 3 1 = e1 e1
  count 3
  reachable 1 2 3 =
  reachable 3 1 2 = g1 e1'
  unreachable 2 1 3
  end
  """

// This is true, but its target is reachable only by a generator that the square doesn't have.
const padded_certificate = """
  permproof certificate 1
  points 4
  generator g1: 2 3 4 1
  generator g2: 4 3 2 1
  generator g3: 2 1 3 4
  chain
  entry e1: 2 3 4 1 = g1
  entry e2: 4 3 2 1 = g2
  entry e3: 1 4 2 3 = g3 e1'
  entry e4: 3 4 1 2 = e1 e1
  entry e5: 1 2 4 3 = e1 e2 e4' e3'
  entry e6: 1 3 2 4 = e1 e3 e2'
  count 24
  reachable 2 1 3 4 = e3 e1
  end
  """

test "check sums up a certificate, or names its first wrong line" with scenarios {
  with_tool(() => {
    expect run_on("check", "{two_point_head}unreachable 2 1\nend\n") == printed(
      "valid certificate\npoints: 2\ngenerators: 0\narrangements: 1\n"
        + "reachable targets: 0\nunreachable targets: 1\n"
    )
    uncounted = two_point_head.trim_suffix("count 1\n")
    expect run_on("check", "{uncounted}count 2\nend\n") == rejected("in:4: the count is wrong")
    expect run_on("check", uncounted)
      == rejected("in: the certificate stops before its \"end\" line")
  })
}

test "check accepts any true chain and recipes, and lines that end with CR LF" with scenarios {
  with_tool(() => {
    expect run_command("check -", input: "{triangle_certificate}\n".replace("\n", "\r\n"))
      == printed(
        "valid certificate\npoints: 3\ngenerators: 1\narrangements: 3\n"
          + "reachable targets: 2\nunreachable targets: 1\n"
      )
  })
}

test "check rejects a false refusal, a chain that lacks an entry and a missing end" with scenarios {
  (from, to, message) = each(
    (
      "reachable 1 2 3 =\nreachable 3 1 2 = g1 e1'\nunreachable 2 1 3",
      "unreachable 2 1 3\nunreachable 3 1 2",
      "in:9: this target is reachable",
    ),
    ("chain", "generator g2: 2 1 3\nchain", "in:8: the chain above this line lacks an entry"),
    ("\nend", "", "in: the certificate stops before its \"end\" line"),
  )
  with_tool(() => {
    expect run_on("check", triangle_certificate.replace(from, to) + "\n") == rejected(message)
  })
}

test "a certificate can't have cycles" with scenarios {
  (list, cycles, line) = each(
    ("g1: 2 3 4 1", "g1: (1,2,3,4)", 3),
    ("e1: 2 3 4 1", "e1: (2 3 4 1)", 6),
    ("2 1 4 3", "(1,2)(3,4)", 11),
    ("2 1 3 4", "(1,2)", 12),
  )
  with_tool(() => {
    outcome = run_on("check", square_certificate.replace(list, cycles))
    expect (outcome.exit_code, outcome.stdout) == (1, "")
    expect outcome.stderr.contains("in:{line}: ")
  })
}

test "check says that the generators match, however they're spelled" with scenarios {
  with_tool(() => {
    matched = printed("{square_summary}\ngenerators match\n")
    expect run_command("check - --generators square", input: square_certificate) == matched
    spelled = "\u{feff}points 04\r\n\n2  3\t4 1\r\n04 3 2 1"
    expect run_on("check c --generators", spelled) == matched
  })
}

test "check names the first generator that differs, unless the points do" with scenarios {
  cases: List<(Text, Text)> = [
    ("points 5\n2 3 4 1 5\n4 3 2 1 5\n", "the number of points"),
    ("points 3\n2 3 1\n", "the number of points"),
    ("points 4\n", "generator 1"),
    ("points 4\n4 3 2 1\n2 3 4 1\n", "generator 1"),
    ("points 4\n2 3 4 1\n", "generator 2"),
    ("points 4\n\n# The same group\n2 3 4 1\n2 1 4 3\n", "generator 2"),
    ("{square}4 3 2 1\n", "generator 3"),
    ("{square}1 2 3 4\n", "generator 3"),
  ]
  with_tool(() => {
    for (text, what) in cases { expect run_on("check c --generators", text) == differs(what) }
    write_file("c", padded_certificate)
    expect run_command("check c --generators square") == differs("generator 3")
    write_file("c", "permproof certificate 1\npoints 3\nchain\ncount 1\nend\n")
    expect run_on("check c --generators", "points 4\n") == differs("the number of points")
  })
}

test "check says that the targets match, whatever their spelling and recipes" with scenarios {
  with_tool(() => {
    matched = printed("{square_summary}\ngenerators match\ntargets match\n")
    expect run_on(check_targets, "\u{feff}2 1 4 3\n\n02 1 3 4 # odd\n") == matched
    expect run_command("check - --generators square --targets in", input: square_certificate)
      == matched

    write_file("c", square_certificate.replace("e4 e1", "g2 g1 g1"))
    write_file("g", "# a square\npoints 4\n\n2  3  4  1\n04 3 2 1 # flip\n")
    expect run_command(
      "check c --generators g --targets -",
      input: "# targets\r\n2 1 4 3\r\n2\t1 3 4",
    ) == matched
  })
}

test "check names the first target that differs, unless a generator does" with scenarios {
  cases: List<(Text, Text)> = [
    ("", "target 1"),
    ("2 1 3 4\n2 1 4 3\n", "target 1"),
    ("2 1 4 3\n", "target 2"),
    ("2 1 4 3\n2 1 4 3\n2 1 3 4\n", "target 2"),
    ("2 1 4 3\n2 1 3 4\n2 1 3 4\n", "target 3"),
  ]
  with_tool(() => {
    for (text, what) in cases { expect run_on(check_targets, text) == differs(what) }
    write_file("g", "points 4\n4 3 2 1\n2 3 4 1\n")
    expect run_on("check c --generators g --targets", "2 1 3 4\n2 1 4 3\n")
      == differs("generator 1")
    write_file("g", "points 3\n")
    expect run_on("check c --generators g --targets", "2 1 3\n") == differs("the number of points")

    write_file("c", padded_certificate)
    expect run_on(check_targets, "2 1 3 4\n") == differs("generator 3")
    write_file("c", square_certificate.replace("unreachable 2 1 3 4\n", ""))
    expect run_on(check_targets, "# targets\n2 1 4 3\n\n2 1 3 4\n") == differs("target 2")
    write_file("c", "{square_head}\nend\n")
    expect run_on(check_targets, "1 2 3 4\n") == differs("target 1")
  })
}

test "a bad line is reported in place of an earlier difference" with scenarios {
  with_tool(() => {
    for generators in [square, "points 4\n"] {
      write_file("square", generators)
      expect run_on(check_targets, "2 1 3 4\n2 1 4 3\n1 2 2 4\n")
        == rejected("in:3: point 2 is repeated")
    }
  })
}

test "a false certificate is rejected as it is with no options" with scenarios {
  (from, to) = each(
    ("unreachable 2 1 3 4", "reachable 2 1 3 4 = e1"),
    ("2 1 3 4", "2 1 3 3"),
    ("end\n", ""),
    ("end\n", "end\nend\n"),
  )
  with_tool(() => {
    write_file("c", square_certificate.replace(from, to))
    plain = run_command("check c")
    expect plain.exit_code == 1
    for generators in [square, "points 4\n", "points 3\n"] {
      expect run_on("check c --generators", generators) == plain
    }

    for text in ["2 1 4 3\n2 1 3 4\n", "1 2 3 4\n", ""] {
      expect run_on(check_targets, text) == plain
    }
  })
}
