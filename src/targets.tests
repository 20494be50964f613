import ./samples

fn read_all(text: [u8], degree: Degree) -> List<Permutation> {
  var reader = TargetReader(degree)
  reader.read(text)
  expect reader.line_feeds == text.count(byte => byte == '\n')
  reader.targets().list()
}

test "comments and long numbers don't change the targets" (seed: u64, degree: Degree) {
  targets = samples.shuffles(seed, degree, 9)
  text = samples.untidy_text(seed, targets, degree)
  expect read_all(text.replace("\r", "# 1 2 # é"), degree) == targets
  expect read_all(text.replace(" 0", " 000"), degree) == targets
}

expect read_all("1 2\n\n# 3\n2 2\n1\n", 2) fails BadLine { number: 4, .. }

test "an accepted text has the same targets if each carriage return ends a line" {
  // This tries every text of five such bytes.
  bytes = "12 #\r\n".bytes
  for number in 0..bytes.size.pow(5) {
    text = List.filled_by(5, at => bytes[number / bytes.size.pow(at) % bytes.size])
    targets = read_all(text, 2) catch _ { continue }
    expect read_all(text.replace("\r", "\n"), 2) == targets
  }
}
