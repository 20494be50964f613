import ./certificate { Certified }
import ./permutation { Degree, from_images }
import ./samples { SmallDegree }

fn answers(generators: [Permutation], targets: [Permutation]) -> List<Bool> {
  samples.verdicts(Certified(16, generators), targets)
}

test "well-known groups have their published orders" {
  for (generators, order) in samples.known_groups() { expect Chain(generators).count() == order }
}

test "the count and the answers match an exhaustive search" (seed: u64, degree: SmallDegree) {
  generators = samples.generators(seed, degree)
  reachable = samples.search(generators)
  chain = Chain(generators)
  expect chain.count() == reachable.size

  targets = samples.shuffles(seed, degree, 30) + reachable.keys()
  expect answers(generators, targets) == targets.map(target => reachable.has(target))
}

test "the count ignores the order of generators and points" (seed: u64, degree: Degree) {
  generators = samples.generators(seed, degree)
  count = Chain(generators).count()
  expect Chain(generators.reversed()).count() == count
  expect Chain(generators.sorted() + generators).count() == count

  labels = samples.shuffles(seed, 16, 1)[0]
  relabeled = generators.map(generator => compose(compose(inverse(labels), generator), labels))
  expect Chain(relabeled).count() == count
}

test "a batch of any size gets one answer for each target, in order" {
  rotation = from_images([2, 3, 1], 3)
  reflection = from_images([2, 1, 3], 3)
  expected = List.filled_by(each(0..20), at => at % 3 == 0)
  targets = expected.map(is_reachable => if is_reachable { rotation } else { reflection })
  expect answers([rotation], targets) == expected
}

test "the alternating group reaches just the even permutations" {
  targets = samples.shuffles(1, 16, 200)
  expect answers(samples.alternating_16(), targets) == targets.map(target => {
    var inversions = 0
    for at, image in target { inversions += target[..at].count(earlier => earlier > image) }
    inversions % 2 == 0
  })
}
