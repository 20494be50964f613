import server/scenarios { run_command, write_file }
import ../scenes { printed, run_on, square, square_cycles, with_tool }

// The targets get these lines. They come from a file, or from standard input if `operand` is "-".
fn expect_words(generators: Str, targets: Str, lines: Str, operand: Str = "in") {
  expected = printed(lines.lines().map(line => "{line}\n").join(""))
  with_tool(() => {
    write_file("g", generators)
    write_file("in", targets)
    expect run_command("words g {operand}", input: if operand == "-" { targets } else { "" })
      == expected
  })
}

test "words gives each target its first shortest word, in order" with scenarios {
  generators = """
    points 4
    2 3 4 1
    4 3 2 1
    """
  targets = """
    1 2 3 4
    1 4 3 2
    2 1 4 3
    2 3 4 1
    3 2 1 4
    3 4 1 2
    4 1 2 3
    4 3 2 1
    2 1 3 4
    2 1 4 3
    """
  lines = """
    shortest 0:
    shortest 2: g1' g2
    shortest 3: g1 g1 g2
    shortest 1: g1
    shortest 2: g1 g2
    shortest 2: g1 g1
    shortest 1: g1'
    shortest 1: g2
    unreachable
    shortest 3: g1 g1 g2
    """
  expect_words(generators, targets, lines)
}

test "words keeps the numbers of generators that repeat or move nothing" with scenarios {
  generators = "points 5\n1 2 3 4 5\n2 3 4 5 1\n2 3 4 5 1\n5 1 2 3 4\n2 1 3 4 5\n"
  rows = ["5 1 2 3 4", "2 1 3 4 5", "1 2 3 5 4", "5 4 3 2 1"]
  targets = "# my targets\n\n" + rows.map(row => "{row} # one\r\n").join("")
  lines = """
    shortest 1: g2'
    shortest 1: g5
    shortest 5: g2 g2 g5 g2' g2'
    shortest 8: g5 g2' g2' g5 g2' g5 g2 g5
    """
  expect_words(generators, targets, lines, operand: "-")
}

test "words needs no generators" with scenarios {
  expect_words("points 3\n", "1 2 3\n2 1 3\n", "shortest 0:\nunreachable")
}

test "words needs no targets" with scenarios { expect_words(square, "", "") }

test "all of the Mathieu group is near" with scenarios {
  generators = """
    points 12
    2 3 4 5 6 7 8 9 10 11 1 12
    1 2 7 10 6 4 11 3 9 5 8 12
    12 11 6 8 9 3 10 4 5 7 2 1
    """
  targets = """
    3 2 7 9 11 8 4 10 1 5 6 12
    5 9 2 1 8 7 10 12 4 3 11 6
    2 3 1 4 5 6 7 8 9 10 11 12
    """
  lines = """
    shortest 4: g1' g2' g1 g2
    shortest 11: g2 g1 g2 g3 g2' g1' g1' g2' g3 g1' g1'
    unreachable
    """
  expect_words(generators, targets, lines)
}

test "swaps of neighbors are ordered by number, and not by spelling" with scenarios {
  generators = "points 16\n"
    + List
      .filled_by(15, at => {
        var images = List.filled_by(16, point => "{point + 1}")
        images.swap(at, at + 1)
        images.join(" ")
      })
      .join("\n")

  targets = """
    1 3 2 4 5 6 7 8 9 11 10 12 13 14 15 16
    1 2 3 4 5 6 7 8 11 10 9 12 13 14 15 16
    1 2 3 4 5 6 7 8 9 10 11 12 16 15 14 13
    2 3 4 5 6 7 8 9 1 10 11 12 13 14 15 16
    """
  lines = """
    shortest 2: g2 g10
    shortest 3: g9 g10 g9
    shortest 6: g13 g14 g13 g15 g14 g13
    shortest 8: g8 g7 g6 g5 g4 g3 g2 g1
    """
  expect_words(generators, targets, lines)
}

test "with a swap and a turn of sixteen points, 20 steps is near" with scenarios {
  generators = """
    points 16
    2 1 3 4 5 6 7 8 9 10 11 12 13 14 15 16
    2 3 4 5 6 7 8 9 10 11 12 13 14 15 16 1
    """
  targets = """
    2 3 4 5 6 7 8 9 10 11 12 13 14 15 16 1
    1 2 3 4 5 6 7 8 10 9 11 12 13 14 15 16
    4 2 3 1 5 6 7 8 9 10 11 12 13 14 15 16
    15 1 2 4 5 6 7 8 9 10 11 14 13 12 3 16
    """
  lines = """
    shortest 1: g2
    shortest 17: g2 g2 g2 g2 g2 g2 g2 g2 g1 g2 g2 g2 g2 g2 g2 g2 g2
    shortest 9: g1 g2' g1 g2' g1 g2 g1 g2 g1
    shortest 20: g2 g1 g2 g1 g2 g2 g1 g2 g1 g2' g1 g2' g2' g2' g1 g2' g1 g2' g1 g2
    """
  expect_words(generators, targets, lines)
}

test "cycles get the words that their lists do" with scenarios {
  lines = """
    shortest 1: g1
    shortest 1: g1
    shortest 1: g1'
    shortest 3: g1 g1 g2
    shortest 0:
    unreachable
    """
  expect_words(square_cycles, "2 3 4 1\n(3,4,1,2)\n(4 3 2 1)\n(3,4)(1,2)\n()\n(1,2)\n", lines)
}

test "form feeds and other text in a comment don't change a word" with scenarios {
  targets = "4 3\u{c}2 1 # Å… (1,2)(2,3)\n\u{c}\n(4, 3, 2, 1)\n(1,4)\n  (2,3)\n"
  expect_words(square_cycles, targets, "shortest 1: g2\nshortest 1: g1'\nunreachable\nunreachable")
}
