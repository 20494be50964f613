import ./samples

// What the plain reader makes of the lines, or none if it rejects one.
fn plain_targets(text: [u8], degree: Degree) -> List<Permutation>? {
  for line in text.split('\n') {
    hidden_lines.fail_if_hiding(line) catch _ { return none }
  }

  lines = text.split('\n').filter_map(line => input.content(line))
  lines.map(line => input.parse_permutation(line, degree)) catch _ { none }
}

fn Scanner.found(edit self, text: [u8], degree: Degree) -> List<Permutation>? {
  _ = try @scan(text, degree)
  @targets().list()
}

test "the scanner reads any spacing itself" (seed: u64, count: u8) {
  var scanner = Scanner()
  for degree in 1..=16 {
    targets = samples.shuffles(seed, degree, count % 20)
    untidy = samples.untidy_text(seed, targets, degree)
    expect scanner.found(samples.tidy_text(targets, degree), degree) == targets
    expect scanner.found(untidy, degree) == targets
    expect scanner.found(untidy.trim_end(), degree) == targets
  }
}

test "the scanner accepts only what the plain reader does, with any one byte changed" {
  degree = each(1, 9, 10, 16)
  var text = samples.tidy_text(samples.shuffles(1, degree, 2), degree), scanner = Scanner()
  for at in 0..text.size {
    original = text[at]
    for byte in 0..256 {
      text[at] = u8(byte)
      if scanner.found(text, degree) is some(fast) { expect plain_targets(text, degree) == fast }
    }

    text[at] = original
  }
}

test "the scanner accepts only what the plain reader does, with any two bytes swapped" {
  degree = each(1..=16)
  var text = samples.tidy_text(samples.shuffles(2, degree, 2), degree), scanner = Scanner()
  for first in 0..text.size {
    for second in 0..first {
      text.swap(first, second)
      if scanner.found(text, degree) is some(fast) { expect plain_targets(text, degree) == fast }
      text.swap(first, second)
    }
  }
}

test "a flaw is seen wherever a block's edge falls" {
  flawed = each("2 011\n", "2\n1\n", "2 1 1 2\n", "2 0 1\n", "2 17\n", "1 2\n2")
  var scanner = Scanner()
  for indent in 0..=2 * block_size { expect scanner.scan(" ".repeat(indent) + flawed, 2) is none }
}

test "the scanner survives any text, whatever it read before" (
  texts: List<List<u8>>,
  degree: Degree,
) {
  var scanner = Scanner()
  for bytes in texts {
    for text in [copy bytes, bytes.map(byte => "12 \n0\r".bytes[Int(byte) % 6])] {
      if scanner.found(text, degree) is some(fast) { expect plain_targets(text, degree) == fast }
    }
  }
}
