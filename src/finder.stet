// Gives each reachable target a word in the user's generators, and writes the lines about it.
part proofs/finder

import ./alphabet { Alphabet, Step, Word, checker_replays_alike, images_of, word_reads_back }
import ./certificate { Certified, add_images }
import ./checker/arrangement { Arrangement, with_images }
import ./checker/spelling { labels_of, spelled }
import ./checker/statement { meaning, says_reachable, spells_recipe }
import ./checker/tables { Term, product_of }
import ./checker/target_checker { is_true_verdict }
import ./neighborhood { Neighborhood }
import ./permutation { Degree, Permutation, is_permutation_of }
import ./stages { Stages }
import ./toolkit { Width }

// A target is near if no more arrangements than this take as few steps as it does.
const max_near = 1_000_000

// This lets three stages cover sixteen points, since 16 * 15 * 14 * 13 and 8! are both just below.
const stage_width = 50_000

pub type Finding = shortest(Word) | far(Word) | unreachable

pub type Finder { pub readonly certified: Certified, near: Neighborhood, stages: Stages }
  claim @near.alphabet.matches(@generators())

// The recipe names only generators, and the checker's replay of it is the target.
spec fn Finder.gives(self, recipe: [Term], target: Permutation) -> Bool {
  product_of(@generators(), [], recipe) is some(made) and made.images == target
}

spec fn Finder.needs(self, target: Permutation, length: Int) -> Bool {
  every recipe: List<Term> {
    if @gives(recipe, target) { recipe.size >= length }
  }
}

pub fn Finder.new(
  degree: Degree,
  generators: [Permutation],
  near_limit: Int = max_near,
  width: Width = stage_width,
) -> Finder {
  claim result.certified.degree == degree
  claim result.generators().map(generator => images_of(generator)) == generators

  certified = Certified(degree, generators)
  near = Neighborhood(Alphabet(generators), certified.count, near_limit)
  stages = Stages(near.alphabet, near.first_words(width), width)
  Finder { certified, near, stages }
}

pub fn Finder.find(self, target: Permutation) -> Finding {
  claim (result is :unreachable) == not @certified.reaches(target)
  claim if result is :shortest(word) | :far(word) { @makes(word, target) }
  claim if result is :shortest(word) { @needs(target, word.size) }

  if @certified.chain.recipe_for(target) is none { return :unreachable }
  if @near.word_for(target) is some(word) {
    prove every recipe: List<Term> {
      if @gives(recipe, target) { recipe.size >= word.size }
    } by {
      neighborhood.none_is_shorter(@near, @generators(), recipe)
    }

    return :shortest(word)
  }

  // The stages aren't proved, so no word is taken from them until it has been replayed.
  word = @stages.word_for(@near.alphabet, target) else panic("the stages lack a reachable target")
  if @near.alphabet.replay(word) != target { panic("a word doesn't give its target") }
  :far(word)
}

// The line is of this kind, with the recipe's size and then its steps, as in "word 2: g1 g2'".
spec fn shows(line: [u8], kind: [u8], recipe: [Term]) -> Bool {
  line.cut(':') is (start, some(steps))
    and start == kind + decimal(recipe.size)
    and spells_recipe(steps.word_list(), recipe)
}

// What `words` prints for a target.
pub fn Finder.answer_line(self, target: Permutation) -> List<u8> {
  claim if @certified.reaches(target) {
    any recipe: List<Term> {
      @gives(recipe, target)
        and (shows(result, "word ", recipe)
          or (shows(result, "shortest ", recipe) and @needs(target, recipe.size)))
    }
  } else {
    result == "unreachable\n"
  }

  finding = @find(target)
  proof if finding is :shortest(word) { word_is_shown(self, "shortest ", word, target) }
  proof if finding is :far(word) { word_is_shown(self, "word ", word, target) }
  line: Text = match finding {
    :shortest(word) => "shortest {word.size}:{@near.alphabet.spell(word)}\n"
    :far(word) => "word {word.size}:{@near.alphabet.spell(word)}\n"
    :unreachable => "unreachable\n"
  }

  line.into_bytes()
}

// The checker reads the line as being about this target, and finds it true.
spec fn Finder.is_confirmed(self, line: [u8], target: Permutation) -> Bool {
  said = meaning(line, @certified.degree)
  said is some(:reachable(named, _) | :unreachable(named))
    and named.images == target
    and is_true_verdict(@certified.checked, said)
}

// What `certify --words` prints for a target.
pub fn Finder.certificate_line(self, target: Permutation) -> List<u8> {
  claim if is_permutation_of(target, @certified.degree) { @is_confirmed(result, target) }

  var images = List<u8>()
  add_images(edit images, target, @certified.degree)
  finding = @find(target)
  proof if is_permutation_of(target, @certified.degree) {
    spelling.unreachable_reads_back(with_images(target), @certified.degree)
    if finding is :shortest(word) | :far(word) { word_is_confirmed(self, word, target) }
  }

  match finding {
    :shortest(word) | :far(word) =>
      concat(["reachable", images, " =", @near.alphabet.spell(word), "\n"])
    :unreachable => concat(["unreachable", images, "\n"])
  }
}
