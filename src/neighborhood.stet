// The shortest words for the arrangements that are *near* the unmoved one, from a breadth-first
// search. A *layer* is all the arrangements that need the same number of steps.
import ./alphabet { Alphabet, Step, Word }
import ./permutation { Permutation, compose, identity }

// The size of an arrangement's word, and its last step if it has one.
data Arrival { length: u32, last_step: Step }

type Arrivals = Map<Permutation, Arrival>

pub type Neighborhood { pub readonly alphabet: Alphabet, arrivals: Arrivals }

// Holds as many whole layers as fit in `limit`. `total` is the number of reachable arrangements.
pub fn Neighborhood.new(take alphabet: Alphabet, total: Int, limit: Int) -> Neighborhood {
  var arrivals: Arrivals = Map(), radius: u32 = 0, layer_start: Size = 0
  arrivals[identity] = Arrival { length: 0, last_step: 0 }

  // The search can stop once it has everything, or knows that a layer won't fit.
  enough = min(total, limit + 1)
  while arrivals.size < enough {
    layer_end = arrivals.size
    for at in layer_start..layer_end {
      if arrivals.size >= enough { break }
      step_from(arrivals.key_at(at), radius + 1, alphabet, edit arrivals)
    }

    layer_start = layer_end
    radius += 1
  }

  if arrivals.size > limit { arrivals.retain((_, arrival) => arrival.length < radius) }
  Neighborhood { alphabet, arrivals }
}

// Layers and steps are both in dictionary order, so the first word to arrive is the one to keep.
simd fn step_from(start: Permutation, length: u32, alphabet: Alphabet, edit arrivals: Arrivals) {
  for at in 0..alphabet.size() {
    step = Step(at)
    next = compose(start, alphabet.images(step))
    _ = arrivals.position_or_insert(next, Arrival { length, last_step: step })
  }
}

// The first of the target's shortest words, or none if it isn't near.
pub simd fn Neighborhood.word_for(self, target: Permutation) -> Word? {
  length = (try @arrivals.get(target)).length
  var word = List.filled(length, Step(0)), rest = target
  for at in reverse 0..word.size {
    word[at] = @arrivals[rest].last_step
    rest = compose(rest, @alphabet.images(@alphabet.opposite(word[at])))
  }

  word
}

// The words of up to `count` arrangements, with the shortest first.
pub fn Neighborhood.first_words(self, count: Int) -> List<Word> {
  List.filled_by(min(count, @arrivals.size), at => {
    @word_for(@arrivals.key_at(at)) else panic("each arrival is near")
  })
}
