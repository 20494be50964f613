import ./permutation { from_images }
import ./samples { SmallDegree }

type Limit = Int where 1 <= it <= 800

test "just the near arrangements get the model's words" (
  seed: u64,
  degree: SmallDegree,
  limit: Limit,
) {
  generators = samples.generators(seed, degree)
  reachable = samples.search(generators)
  expected = samples.near_words(generators, limit)
  near = Neighborhood(Alphabet(generators), reachable.size, limit)
  for target in samples.shuffles(seed, degree, 10) + reachable.keys() {
    text = near.word_for(target).map(word => near.alphabet.spell(word))
    expect text == expected.get(target)
  }
}

test "a layer is near if it fits exactly, and not with one too many" {
  // The square's layers have 1, 3, 3 and 1 arrangements.
  square = Alphabet([from_images([2, 3, 4, 1], 4), from_images([4, 3, 2, 1], 4)])
  sizes = List.filled_by(9, at => Neighborhood(square, 8, at + 1).arrivals.size)
  expect sizes == [1, 1, 1, 4, 4, 4, 7, 8, 8]
}
