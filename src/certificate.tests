import ./chain { max_entries }
import ./checker/checker { Summary }
import ./output { Output }
import ./permutation { compose, identity, max_points }
import ./samples { SmallDegree }
import ./verdicts { VerdictWriter }

// Writes a certificate, and returns what the plain checker makes of it.
fn checked(degree: Degree, generators: [Permutation], targets: [Permutation]) -> Summary {
  certified = Certified(degree, generators)
  var checker = Checker(), output = Output()
  output.add(certified.head)
  VerdictWriter(certified).write(targets, edit output)
  output.add(last_line)
  for line in output.bytes().lines() { checker.read(line) }
  checker.finish()
}

test "a certificate agrees with an exhaustive search" (seed: u64, degree: SmallDegree) {
  generators = samples.generators(seed, degree)
  reachable = samples.search(generators)
  others = samples.shuffles(seed, degree, 20).filter(target => not reachable.has(target))
  expect checked(degree, generators, reachable.keys() + others) == Summary {
    degree,
    generators: generators.size,
    arrangements: reachable.size,
    reachable: reachable.size,
    unreachable: others.size,
  }
}

test "the checker accepts every recipe, and agrees with a batch test" (seed: u64, degree: Degree) {
  generators = samples.generators(seed, degree)
  targets = samples.walk(seed, generators, 20) + samples.generators(seed ^ 1, degree)
  chain = Chain(generators)
  answers = samples.verdicts(Certified(degree, generators), targets)
  expect answers == targets.map(target => chain.recipe_for(target) is not none)
  expect checked(degree, generators, targets).reachable == answers.count(answer => answer)
}

test "well-known groups are certified" {
  (generators, order) = each(samples.known_groups())
  summary = checked(16, generators, samples.walk(1, generators, 50))
  expect summary.arrangements == order and summary.reachable == 50
}

test "a whole batch of the longest lines fits" {
  (generators, _) = samples.known_groups().max_by(group => group.1) else panic("no samples")
  chain = Chain(generators)
  expect chain.entries.size == max_entries

  // The latest entry of each level has the longest name.
  var target = identity
  for level in reverse 0..max_points - 1 {
    entry = chain.entries.last_where(each => each.level == level) else panic("an empty level")
    target = compose(target, entry.permutation)
  }

  count = 513
  expect checked(16, generators, List.filled(count, target)).reachable == count
}

test "a chain matches only its own tables" {
  turn = permutation.from_images([2, 3, 1], 3)
  var checker = Checker()
  for line in Certified(3, [turn]).head.lines() { checker.read(line) }
  group = checker.group() else panic("the head has no count")
  expect Chain([turn]).matches(group)
  expect not Chain([]).matches(group)
  expect not Chain([compose(turn, turn)]).matches(group)  // Its entries are in the other order.
}
