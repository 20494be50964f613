// Short words for all that's reachable, from a stabilizer chain with a few very wide levels.
//
// A *stage* has a word for each way to place some points, its *base*, while the earlier bases stay
// fixed. A target's word joins one from each stage. Each stage's words are built from those of the
// one before, so having few stages is what keeps them short.
import ./alphabet { Alphabet, Step, Word }
import ./permutation { Permutation, compose, identity, inverse }
import ./toolkit { Move, Places, Toolkit, Width }

// An entry's key is where it sends the base.
type Stage { base: Places, entries: Map<Places, Move> }

pub type Stages { stages: List<Stage> }

// `short_words` are some to start from, with the shortest first.
pub fn Stages.new(alphabet: Alphabet, short_words: [Word], width: Width) -> Stages {
  var toolkit = Toolkit(width), stages = List<Stage>()
  for at in 0..alphabet.size() { toolkit.offer(alphabet, [Step(at)]) }
  for word in short_words { toolkit.offer(alphabet, word) }

  while toolkit.count() > 1 {
    stage = Stage(alphabet, toolkit)
    toolkit = stage.next_toolkit(alphabet, toolkit, width)
    stages.push(stage)
  }

  Stages { stages }
}

simd fn Stage.new(alphabet: Alphabet, toolkit: Toolkit) -> Stage {
  base = toolkit.choose_base()
  var entries = Map<Places, Move>(), at: Size = 0
  entries[base] = Move { images: identity, word: [] }
  while at < entries.size {
    entry = copy entries.value_at(at)
    for move in toolkit.moves_after(at) {
      longer = entry.then(move, alphabet)
      places = compose(base, longer.images)
      if entries.get(places) is some(known) and known.word.size <= longer.word.size { continue }
      entries[places] = longer
    }

    at += 1
  }

  // The first entries get the most moves in `next_toolkit`, so they should be the shortest.
  var pairs = entries.into_list()
  pairs.sort_by_int(((_, entry)) => entry.word.size)
  Stage { base, entries: Map.of_pairs(pairs) }
}

// Follows the move with whatever puts the base back.
simd fn Stage.round_trip(self, alphabet: Alphabet, take move: Move) -> Word {
  known = @entries[compose(@base, move.images)]
  alphabet.join(edit move.word, alphabet.backward(known.word))
  move.word
}

// The positions of an entry and a move that start a round trip. There are too many to keep as
// words.
data Trip { entry: u32, move: u32, length: u32 }

// By Schreier's lemma, the round trips through the essential moves make all that fixes the base.
fn Stage.next_toolkit(self, alphabet: Alphabet, toolkit: Toolkit, width: Width) -> Toolkit {
  var next = Toolkit(width), trips = List<Trip>()
  wanted = toolkit.count() / @entries.size
  if wanted == 1 { return next }

  for entry in 0..@entries.size {
    for at, move in toolkit.moves_after(entry) {
      word = @round_trip(alphabet, @entries.value_at(entry).then(move, alphabet))
      trips.push(Trip { entry: u32(entry), move: u32(at), length: u32(word.size) })
    }
  }

  trips.sort_by_int(trip => trip.length)
  for trip in trips {
    if next.is_full() and next.count() == wanted { break }
    move = toolkit.moves_after(trip.entry)[trip.move]
    next.offer(alphabet, @round_trip(alphabet, @entries.value_at(trip.entry).then(move, alphabet)))
  }

  next
}

// Returns none if the target is unreachable.
pub simd fn Stages.word_for(self, alphabet: Alphabet, target: Permutation) -> Word? {
  var rest = target, parts = List<[Step]>()
  for stage in @stages {
    entry = try stage.entries.get(compose(stage.base, rest))
    parts.push(entry.word)
    rest = compose(rest, inverse(entry.images))
  }

  if rest != identity { return none }
  var word = Word()
  for part in reverse parts { alphabet.join(edit word, part) }
  word
}
