// Gives each reachable target a word in the user's generators, and writes the lines about it.
import ./alphabet { Alphabet, Word }
import ./certificate { Certified, add_images }
import ./neighborhood { Neighborhood }
import ./permutation { Degree, Permutation }
import ./stages { Stages }
import ./toolkit { Width }

// A target is near if no more arrangements than this take as few steps as it does.
const max_near = 1_000_000

// This lets three stages cover sixteen points, since 16 * 15 * 14 * 13 and 8! are both just below.
const stage_width = 50_000

pub type Finding = shortest(Word) | far(Word) | unreachable

pub type Finder { pub readonly group: Certified, near: Neighborhood, stages: Stages }

pub fn Finder.new(
  degree: Degree,
  generators: [Permutation],
  near_limit: Int = max_near,
  width: Width = stage_width,
) -> Finder {
  group = Certified(degree, generators)
  near = Neighborhood(Alphabet(generators), group.count, near_limit)
  stages = Stages(near.alphabet, near.first_words(width), width)
  Finder { group, near, stages }
}

pub fn Finder.find(self, target: Permutation) -> Finding {
  if @group.chain.recipe_for(target) is none { return :unreachable }
  if @near.word_for(target) is some(word) { return :shortest(word) }

  // The stages aren't proved, so no word is taken from them until it has been replayed.
  word = @stages.word_for(@near.alphabet, target) else panic("the stages lack a reachable target")
  if @near.alphabet.replay(word) != target { panic("a word doesn't give its target") }
  :far(word)
}

// What `words` prints for a target.
pub fn Finder.answer_line(self, target: Permutation) -> List<u8> {
  line: Text = match @find(target) {
    :shortest(word) => "shortest {word.size}:{@near.alphabet.spell(word)}\n"
    :far(word) => "word {word.size}:{@near.alphabet.spell(word)}\n"
    :unreachable => "unreachable\n"
  }

  line.into_bytes()
}

// What `certify --words` prints for a target.
pub fn Finder.certificate_line(self, target: Permutation) -> List<u8> {
  var images = List<u8>()
  add_images(edit images, target, @group.degree)
  match @find(target) {
    :shortest(word) | :far(word) =>
      concat(["reachable", images, " =", @near.alphabet.spell(word), "\n"])
    :unreachable => concat(["unreachable", images, "\n"])
  }
}
