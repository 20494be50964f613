import ./permutation { Degree, from_images }
import ./samples

// The steps are g1, which moves nothing, the turns g2 and g2', and the swap g5.
fn with_repeats() -> Alphabet {
  turn = from_images([2, 3, 1], 3)
  Alphabet([identity, turn, turn, inverse(turn), from_images([2, 1, 3], 3)])
}

test "a step has the first of its names, and generators keep their numbers" {
  alphabet = with_repeats()
  expect alphabet.spell(List.filled_by(alphabet.size(), at => Step(at))) == " g1 g2 g2' g5"
}

test "joining drops the steps that undo each other" {
  var word: Word = [1, 3, 1]
  with_repeats().join(edit word, [2, 3, 1, 3])
  expect word == [1, 1, 3]
}

test "a word is undone by going backward" (seed: u64, degree: Degree, picks: List<u8>) {
  alphabet = Alphabet(samples.shuffles(seed, degree, 3))
  var word = picks.map(pick => Step(pick % alphabet.size()))
  back = alphabet.backward(word)
  expect alphabet.replay(back) == inverse(alphabet.replay(word))
  alphabet.join(edit word, back)
  expect word.is_empty()
}
