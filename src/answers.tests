test "answers that are added in chunks of any size print in order" (chunks: List<(u32, u8)>) {
  var answers = Answers(), expected = "", output = Output()
  for (bits, size) in chunks {
    count = 1 + Int(size) % 32
    answers.add(bits, count)
    for at in 0..count {
      expected.add(if (bits >> at) & 1 == 1 { "reachable\n" } else { "unreachable\n" })
    }
  }

  answers.write(edit output)
  expect output.bytes() == expected.bytes
}
