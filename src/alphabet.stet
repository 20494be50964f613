// The steps that words are made of. A *step* is a generator or its inverse, and a *word* is a list
// of steps, applied from left to right.
part proofs/alphabet

import ./checker/arrangement { Arrangement }
import ./checker/proofs/words
import ./checker/statement { spells_recipe, spells_term }
import ./checker/tables { Term, factor_of, product_of }
import ./permutation { Permutation, compose, identity, inverse, max_points }

// A position in the alphabet.
pub type Step = u32

pub type Word = List<Step>

// `generator` is a position among the user's generators.
data Name { generator: Size, is_inverted: Bool }

// The steps in dictionary order. Those that move the points alike are one step, with the first of
// their names, so each step is undone by just one.
pub type Alphabet { names: Map<Permutation, Name>, opposites: List<Step> }
  claim are_opposites(@names.keys(), @opposites)

pub fn Alphabet.new(generators: [Permutation]) -> Alphabet {
  claim result.is_of(generators)

  var names = Map<Permutation, Name>()
  for generator, images in generators {
    invariant are_true_names(names, generators)
    invariant every done in generators[..generator] { has_both_ways(names, done) }

    _ = names.position_or_insert(images, Name { generator, is_inverted: false })
    _ = names.position_or_insert(inverse(images), Name { generator, is_inverted: true })
  }

  opposites = names.map((images, _) => {
    Step(names.position(inverse(images)) else panic("a step's inverse is a step too"))
  })

  Alphabet { names, opposites }
}

pub fn Alphabet.size(self) -> Size { @names.size }

pub inline fn Alphabet.images(self, step: Step) -> Permutation {
  require step < @size()
  claim never panics

  @names.key_at(step)
}

// The arrangement from which this step leads to `end`.
pub inline fn Alphabet.undo(self, end: Permutation, step: Step) -> Permutation {
  require step < @size()
  claim every start: Permutation { (compose(start, @images(step)) == end) == (start == result) }

  compose(end, @images(@opposites[step]))
}

// Each step's name after a space, as in " g1 g2'".
pub fn Alphabet.spell(self, word: [Step]) -> Text {
  claim result.bytes == @spelling(word)

  var text = ""
  for step in word {
    name = @names.value_at(step)
    text.add(" g{name.generator + 1}")
    if name.is_inverted { text.push('\'') }
  }

  text
}

pub simd fn Alphabet.replay(self, word: [Step]) -> Permutation {
  claim @has_steps(word) and result == @product(word)

  var product = identity
  for step in word { product = compose(product, @images(step)) }
  product
}

// Adds more steps to a word, and drops those that undo each other where the two meet.
pub fn Alphabet.join(self, edit word: Word, more: [Step]) {
  var rest = more
  while rest.first() is some(next) and word.last() == @opposites[next] {
    _ = word.pop()
    rest = rest[1..]
  }

  word.extend(rest)
}

// The word that undoes this one.
pub fn Alphabet.backward(self, word: [Step]) -> Word {
  List.filled_by(word.size, at => @opposites[word[word.size - 1 - at]])
}
