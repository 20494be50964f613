import ./chain { Chain }
import ./permutation { Degree }
import ./samples

type SmallWidth = Int where 16 <= it <= 300

fn expect_words(generators: [Permutation], width: Width, targets: [Permutation]) {
  (alphabet, chain) = (Alphabet(generators), Chain(generators))
  stages = Stages(alphabet, [], width)
  for target in targets {
    found = stages.word_for(alphabet, target)
    expect (found is none) == (chain.recipe_for(target) is none)
    if found is some(word) {
      expect samples.replay(generators, alphabet.spell(word)) == target
    }
  }
}

test "just the reachable targets get words" (seed: u64, degree: Degree, width: SmallWidth) {
  generators = samples.generators(seed, degree)
  expect_words(generators, width, samples.mixed(seed, degree, generators, 40))
}

test "well-known groups get words" {
  for (generators, _) in samples.known_groups() {
    expect_words(generators, 300, samples.mixed(1, 16, generators, 100))
  }
}
