// Why the checker reads a word, and replays it, as the alphabet does.
part of alphabet

pub spec fn Alphabet.has_steps(self, word: [Step]) -> Bool {
  every step in word { step < @size() }
}

// What a word makes.
pub spec fn Alphabet.product(self, word: [Step]) -> Permutation {
  last = word.last() else return identity
  earlier = @product(word[..word.size - 1])
  if last < @size() { compose(earlier, @images(last)) } else { earlier }
}

pub proof fn first_step_comes_first(alphabet: Alphabet, word: [Step]) {
  require word.size > 0, alphabet.has_steps(word)
  claim alphabet.product(word) == compose(alphabet.images(word[0]), alphabet.product(word[1..]))

  if word.size > 1 { first_step_comes_first(alphabet, word[..word.size - 1]) }
}

spec fn Alphabet.name_of(self, step: Step) -> Name {
  if step < @size() { @names.value_at(step) } else { Name { generator: 0, is_inverted: false } }
}

spec fn Name.term(self) -> Term {
  Term { name: :generator(@generator), is_inverted: @is_inverted }
}

spec fn Name.text(self) -> [u8] {
  "g" + decimal(@generator + 1) + if @is_inverted { "'".bytes } else { "".bytes }
}

// A word as the checker's recipe.
pub spec fn Alphabet.terms(self, word: [Step]) -> [Term] { word.map(step => @name_of(step).term()) }

pub spec fn Alphabet.spelling(self, word: [Step]) -> [u8] {
  word.flat_map(step => " " + @name_of(step).text())
}

spec fn are_inverses(first: Permutation, second: Permutation) -> Bool {
  every point in 0..max_points { second[first[point]] == point }
}

spec fn are_opposites(steps: [Permutation], opposites: [Step]) -> Bool {
  opposites.size == steps.size and every at, images in steps {
    steps.get(opposites[at]) is some(back)
      and are_inverses(images, back)
      and are_inverses(back, images)
  }
}

spec fn Name.stands_for(self, images: Permutation, generators: [Permutation]) -> Bool {
  generator = generators.get(@generator) else return false
  if @is_inverted { are_inverses(images, generator) } else { images == generator }
}

spec fn are_true_names(names: Map<Permutation, Name>, generators: [Permutation]) -> Bool {
  every images, name in names { name.stands_for(images, generators) }
}

spec fn has_both_ways(names: Map<Permutation, Name>, generator: Permutation) -> Bool {
  names.has(generator) and any images, _ in names { are_inverses(images, generator) }
}

// The steps are just these generators and their inverses, each under a name that stands for it.
pub spec fn Alphabet.is_of(self, generators: [Permutation]) -> Bool {
  are_true_names(@names, generators)
    and every generator in generators { has_both_ways(@names, generator) }
}

pub spec fn Alphabet.matches(self, generators: [Arrangement]) -> Bool {
  @is_of(generators.map(generator => images_of(generator)))
}

pub spec fn images_of(arrangement: Arrangement) -> Permutation {
  claim result == arrangement.images

  var images = identity
  for point in 0..max_points { images[point] = u8(arrangement.images[point]) }
  images
}

proof fn step_is_its_term(
  alphabet: Alphabet,
  generators: [Arrangement],
  entries: [Arrangement],
  step: Step,
) {
  require alphabet.matches(generators), step < alphabet.size()
  claim factor_of(generators, entries, alphabet.name_of(step).term()) is some(factor)
    and factor.images == alphabet.images(step)
}

pub proof fn checker_replays_alike(
  alphabet: Alphabet,
  generators: [Arrangement],
  entries: [Arrangement],
  word: [Step],
) {
  require alphabet.matches(generators), alphabet.has_steps(word)
  claim product_of(generators, entries, alphabet.terms(word)) is some(made)
    and made.images == alphabet.product(word)

  if word.last() is some(last) {
    earlier = word[..word.size - 1]
    checker_replays_alike(alphabet, generators, entries, earlier)
    step_is_its_term(alphabet, generators, entries, last)
  }
}

// Whatever a generator or its inverse is called, some step moves the points as it does.
pub proof fn term_is_a_step(alphabet: Alphabet, generators: [Arrangement], term: Term) {
  require alphabet.matches(generators)
  claim if factor_of(generators, [], term) is some(factor) {
    any at in 0..alphabet.size() { alphabet.images(Step(at)) == factor.images }
  }
}

proof fn spelling_has_names(alphabet: Alphabet, word: [Step]) {
  spec text = alphabet.spelling(word)
  claim text.word_list() == word.map(step => alphabet.name_of(step).text())
  claim not text.has('\r')

  if word.last() is some(last) {
    earlier = word[..word.size - 1]
    spelling_has_names(alphabet, earlier)
  }
}

// The checker's parser reads the end of a line as the word that was spelled there.
pub proof fn word_reads_back(alphabet: Alphabet, word: [Step]) {
  spec text = alphabet.spelling(word) + "\n"
  claim spells_recipe(text.word_list(), alphabet.terms(word)), not text.has('\r')

  spelling_has_names(alphabet, word)
  words.join(alphabet.spelling(word), "\n")
  prove every step in word {
    spells_term(alphabet.name_of(step).text(), alphabet.name_of(step).term())
  }
}
