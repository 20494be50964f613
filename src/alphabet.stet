// The steps that words are made of. A *step* is a generator or its inverse, and a *word* is a list
// of steps, applied from left to right.
import ./permutation { Permutation, compose, identity, inverse }

// A position in the alphabet.
pub type Step = u32

pub type Word = List<Step>

// `generator` is a position among the user's generators.
data Name { generator: Size, is_inverted: Bool }

// The steps in dictionary order. Those that move the points alike are one step, with the first of
// their names, so each step is undone by just one.
pub type Alphabet { names: Map<Permutation, Name>, opposites: List<Step> }

pub fn Alphabet.new(generators: [Permutation]) -> Alphabet {
  var names = Map<Permutation, Name>()
  for generator, images in generators {
    _ = names.position_or_insert(images, Name { generator, is_inverted: false })
    _ = names.position_or_insert(inverse(images), Name { generator, is_inverted: true })
  }

  opposites = names.map((images, _) => {
    Step(names.position(inverse(images)) else panic("a step's inverse is a step too"))
  })

  Alphabet { names, opposites }
}

pub fn Alphabet.size(self) -> Size { @names.size }

pub inline fn Alphabet.images(self, step: Step) -> Permutation { @names.key_at(step) }

// The step that undoes this one.
pub fn Alphabet.opposite(self, step: Step) -> Step { @opposites[step] }

// Each step's name after a space, as in " g1 g2'".
pub fn Alphabet.spell(self, word: [Step]) -> Text {
  var text = ""
  for step in word {
    name = @names.value_at(step)
    text.add(" g{name.generator + 1}")
    if name.is_inverted { text.push('\'') }
  }

  text
}

pub simd fn Alphabet.replay(self, word: [Step]) -> Permutation {
  var product = identity
  for step in word { product = compose(product, @images(step)) }
  product
}

// Adds more steps to a word, and drops those that undo each other where the two meet.
pub fn Alphabet.join(self, edit word: Word, more: [Step]) {
  var rest = more
  while rest.first() is some(next) and word.last() == @opposites[next] {
    _ = word.pop()
    rest = rest[1..]
  }

  word.extend(rest)
}

// The word that undoes this one.
pub fn Alphabet.backward(self, word: [Step]) -> Word {
  List.filled_by(word.size, at => @opposites[word[word.size - 1 - at]])
}
