// The shortest words for the arrangements that are *near* the unmoved one, from a breadth-first
// search. A *layer* is all the arrangements that need the same number of steps.
part proofs/neighborhood

import ./alphabet { Alphabet, Step, Word, first_step_comes_first, images_of, term_is_a_step }
import ./checker/arrangement { Arrangement }
import ./checker/tables { Term, factor_of, product_of }
import ./permutation { Permutation, compose, identity }

// The size of an arrangement's word, and its last step if it has one.
data Arrival { length: u32, last_step: Step }

type Arrivals = Map<Permutation, Arrival>

pub type Neighborhood {
  pub readonly alphabet: Alphabet,
  arrivals: Arrivals,
  radius: ProofOnly<u32>,
}
  claim is_tree(@arrivals, @alphabet, @radius), is_whole_before(@arrivals, @alphabet, @radius)

// Holds as many whole layers as fit in `limit`. `total` is the number of reachable arrangements.
pub fn Neighborhood.new(take alphabet: Alphabet, total: Int, limit: Int) -> Neighborhood {
  require limit >= 1
  claim identical(result.alphabet, old alphabet)

  var arrivals: Arrivals = Map(), radius: u32 = 0, layer_start: Size = 0
  arrivals[identity] = Arrival { length: 0, last_step: 0 }

  // The search can stop once it has everything, or knows that a layer won't fit.
  enough = min(total, limit + 1)
  while arrivals.size < enough {
    // Only the last layer can be unfinished, and then the search is over.
    invariant is_tree(arrivals, alphabet, radius), is_whole_before(arrivals, alphabet, radius)
    invariant arrivals.size >= enough or is_whole_before(arrivals, alphabet, radius + 1)
    invariant starts_at(arrivals, radius, layer_start)

    layer_end = arrivals.size
    add_layer(edit arrivals, alphabet, radius, layer_start, enough)
    layer_start = layer_end
    radius += 1
  }

  if arrivals.size > limit {
    spec all = arrivals
    arrivals.retain((_, arrival) => arrival.length < radius)
    proof last_layer_can_go(all, arrivals, alphabet, radius)
  }

  Neighborhood { alphabet, arrivals, radius: proof_only(radius) }
}

// Steps from each arrangement of the last layer, until there are enough.
fn add_layer(
  edit arrivals: Arrivals,
  alphabet: Alphabet,
  radius: u32,
  layer_start: Size,
  enough: Int,
) {
  proved require is_tree(arrivals, alphabet, radius), starts_at(arrivals, radius, layer_start)
  proved require is_whole_before(arrivals, alphabet, radius + 1)
  claim is_tree(arrivals, alphabet, radius + 1), starts_at(arrivals, radius + 1, old arrivals.size)
  claim is_whole_before(arrivals, alphabet, radius + 1)
  claim arrivals.size >= enough or is_whole_before(arrivals, alphabet, radius + 2)

  layer_end = arrivals.size
  for at in layer_start..layer_end {
    invariant has_grown(old arrivals, arrivals, radius + 1)
    invariant is_tree(arrivals, alphabet, radius + 1),
      is_whole_before(arrivals, alphabet, radius + 1)
    invariant every done in layer_start..at {
      has_neighbors(arrivals, alphabet, arrivals.key_at(done), radius + 1)
    }

    if arrivals.size >= enough { return }
    step_from(arrivals.key_at(at), radius + 1, alphabet, edit arrivals)
  }
}

// Layers and steps are both in dictionary order, so the first word to arrive is the one to keep.
simd fn step_from(start: Permutation, length: u32, alphabet: Alphabet, edit arrivals: Arrivals) {
  proved require is_tree(arrivals, alphabet, length)
  proved require arrivals.get(start) is some(arrival) and arrival.length + 1 == length
  claim is_tree(arrivals, alphabet, length), has_grown(old arrivals, arrivals, length)
  claim has_neighbors(arrivals, alphabet, start, length)

  for at in 0..alphabet.size() {
    invariant is_tree(arrivals, alphabet, length), has_grown(old arrivals, arrivals, length)
    invariant every done in 0..at {
      is_within(arrivals, compose(start, alphabet.images(Step(done))), length)
    }

    step = Step(at)
    next = compose(start, alphabet.images(step))
    _ = arrivals.position_or_insert(next, Arrival { length, last_step: step })
  }
}

// The first of the target's shortest words, or none if it isn't near.
pub simd fn Neighborhood.word_for(self, target: Permutation) -> Word? {
  claim if result is some(word) {
    @alphabet.has_steps(word)
      and @alphabet.product(word) == target
      and @length_of(target) == word.size
  }

  length = (try @arrivals.get(target)).length
  var word = List.filled(length, Step(0)), rest = target
  for at in reverse 0..word.size {
    invariant @length_of(rest) == at, @alphabet.has_steps(word[at..])
    invariant compose(rest, @alphabet.product(word[at..])) == target

    word[at] = @arrivals[rest].last_step
    rest = @alphabet.undo(rest, word[at])
    proof first_step_comes_first(@alphabet, word[at..])
  }

  word
}

// The words of up to `count` arrangements, with the shortest first.
pub fn Neighborhood.first_words(self, count: Int) -> List<Word> {
  List.filled_by(min(count, @arrivals.size), at => {
    @word_for(@arrivals.key_at(at)) else panic("each arrival is near")
  })
}
