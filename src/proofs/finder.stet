// Why a finding is true, and why the checker's parser reads its lines as they're meant.
part of finder

spec fn Finder.generators(self) -> [Arrangement] { @certified.checked.tables.generators }

spec fn Finder.makes(self, word: [Step], target: Permutation) -> Bool {
  @near.alphabet.has_steps(word) and @near.alphabet.product(word) == target
}

proof fn word_is_shown(finder: Finder, kind: [u8], word: Word, target: Permutation) {
  require finder.makes(word, target), kind == "shortest " or kind == "word "

  spec alphabet = finder.near.alphabet
  spec line = kind + decimal(word.size) + ":" + alphabet.spelling(word) + "\n"
  claim shows(line, kind, alphabet.terms(word)), finder.gives(alphabet.terms(word), target)

  checker_replays_alike(alphabet, finder.generators(), [], word)
  word_reads_back(alphabet, word)
}

proof fn word_is_confirmed(finder: Finder, word: Word, target: Permutation) {
  require finder.makes(word, target), is_permutation_of(target, finder.certified.degree)
  require word.size <= Size.max_items()

  spec alphabet = finder.near.alphabet
  spec left = "reachable" + spelled("", labels_of(target, finder.certified.degree)) + " "
  spec right = alphabet.spelling(word) + "\n"
  spec line = left + "=" + right
  claim if line.size <= Size.max_items() { finder.is_confirmed(line, target) }

  checker_replays_alike(
    alphabet,
    finder.generators(),
    finder.certified.checked.tables.entries,
    word,
  )
  spelling.verdict_reads_back("reachable", with_images(target), finder.certified.degree, " ")
  word_reads_back(alphabet, word)
  cut_join(left, '=', right)
  if line.size <= Size.max_items() {
    parser_accepts(line, finder.certified.degree, with_images(target), alphabet.terms(word))
  }
}

proof fn parser_accepts(line: [u8], degree: Int, target: Arrangement, recipe: List<Term>) {
  require line.size <= Size.max_items(), recipe.size <= Size.max_items()
  require says_reachable(line, degree, target, recipe), not line.has('\r')
  claim meaning(line, degree) == :reachable(target, recipe)
}
