import ./samples { plain_verdicts }

fn expect_plain_lines(degree: Degree, generators: [Permutation], targets: [Permutation]) {
  certified = Certified(degree, generators)
  var output = Output()
  VerdictWriter(certified).write(targets, edit output)
  expect output.bytes() == plain_verdicts(certified.chain, degree, targets)
}

test "the lines are those that the plain writer makes" (seed: u64, degree: Degree, count: u8) {
  generators = samples.generators(seed, degree)
  expect_plain_lines(degree, generators, samples.mixed(seed, degree, generators, count % 80))
}

test "so are those of well-known groups" {
  (generators, _) = each(samples.known_groups())
  expect_plain_lines(16, generators, samples.mixed(1, 16, generators, 201))
}
