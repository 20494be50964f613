import ../certificate { Certified }
import ../checking { as_images }
import ../permutation { Degree, Permutation }
import ../samples { plain_verdicts }
import ./checker { Checker }

fn checker_for(certified: Certified) -> TargetChecker {
  var whole = Checker()
  for line in certified.head.lines() { whole.read(line) }
  checked = whole.group() else panic("the head has no count")
  TargetChecker(checked, certified.degree, lists_targets: true)
}

fn TargetChecker.accepts_batch(self, text: [u8]) -> Bool {
  var tally = Tally {}, listed: TargetList? = TargetList(), scratch = TidyLines()
  is_accepted = @read_all(text, edit tally, edit listed, edit scratch)
  if is_accepted {
    var plain_tally = Tally {}, plain_list: TargetList? = TargetList()
    size = @read_each(text, edit plain_tally, edit plain_list)
    expect (size, plain_tally, plain_list) == (text.size, tally, listed)
  }

  is_accepted
}

test "tidy lines are accepted as a batch" (seed: u64, degree: Degree, count: u8) {
  generators = samples.generators(seed, degree)
  certified = Certified(degree, generators)
  targets = samples.mixed(seed, degree, generators, 1 + count % 40)
  expect checker_for(certified).accepts_batch(plain_verdicts(certified.chain, degree, targets))
}

test "a stretch lists its targets in order, tidy or not" (
  seed: u64,
  degree: Degree,
  are_tidy: [Bool; 4],
) {
  generators = samples.generators(seed, degree)
  certified = Certified(degree, generators)
  targets = samples.mixed(seed, degree, generators, 40)
  lister = checker_for(certified)
  var stretch = lister.new_stretch(), scratch = TidyLines(), expected = TargetList()
  for at, batch in targets.chunks(10) {
    text = plain_verdicts(certified.chain, degree, batch)
    lister.read(
      text.replace("\n", if are_tidy[at] { "\n" } else { " \r\n" }),
      edit stretch,
      edit scratch,
    )
    expected.extend(as_images(batch))
    expect stretch.targets == expected
  }
}

test "a batch is never accepted with a reachable target that's called unreachable" {
  (generators, _) = each(samples.known_groups())
  certified = Certified(16, generators)
  targets = checker_for(certified)
  honest = plain_verdicts(certified.chain, 16, samples.mixed(1, 16, generators, 20))
  expect targets.accepts_batch(honest)
  for target in samples.walk(2, generators, 30) {
    expect not targets.accepts_batch(concat([
      honest,
      "unreachable ",
      samples.tidy_text([target], 16),
    ]))
  }
}

// A checker for the even permutations, and a true line of each kind.
fn even_sample() -> (TargetChecker, List<u8>) {
  certified = Certified(16, samples.alternating_16())
  targets =
    samples.shuffles(1, 16, 20).sorted_by(target => certified.chain.recipe_for(target) is none)
  (checker_for(certified), plain_verdicts(certified.chain, 16, [targets[0], targets[19]]))
}

test "a batch with a byte changed, added or removed is accepted only if each line is" {
  (targets, text) = even_sample()
  for at in 0..text.size {
    _ = targets.accepts_batch(concat([text[..at], text[at + 1..]]))
    for byte in "0123456789 \n\r\te=g'/:ru°\u{0}".bytes {
      _ = targets.accepts_batch(concat([text[..at], [byte], text[at + 1..]]))
      _ = targets.accepts_batch(concat([text[..at], [byte], text[at..]]))
    }
  }
}

test "recipes of up to sixteen names are read, whatever their widths" {
  certified = Certified(16, samples.alternating_16())
  targets = checker_for(certified)
  for count in 0..=40 {
    for narrow in 0..=min(count, 8) {
      numbers = List.filled_by(count, at => if at < narrow { 7 + at } else { 100 + at % 20 })
      var product = permutation.identity
      for number in numbers {
        product = permutation.compose(product, certified.chain.entries[number - 1].permutation)
      }

      names = numbers.map(number => " e{number}").join("")
      line = concat(["reachable ", samples.tidy_text([product], 16).trim(), " =", names])
      expect targets.accepts_batch(concat([line, "\n"])) == (count <= 16)
      for extra in [" e0\n", " e1\n", " e120\n", " e256\n", " e1000\n"] {
        expect not targets.accepts_batch(concat([line, extra]))
      }
    }
  }
}
