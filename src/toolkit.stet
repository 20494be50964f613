// A stock of short words for a group, from which stages.stet builds longer ones.
import ./alphabet { Alphabet, Step, Word }
import ./chain { Chain }
import ./permutation { Permutation, Point, compose, identity, inverse, max_points }

// A word, and what it makes.
pub data Move { images: Permutation, word: Word }

pub simd fn Move.then(self, next: Move, alphabet: Alphabet) -> Move {
  var word = copy @word
  alphabet.join(edit word, next.word)
  Move { images: compose(@images, next.images), word }
}

// The size of a table of moves. It has room for all the places of at least one point.
pub type Width = Int where it >= max_points

// Some points, or their images. The last is repeated to fill the vector.
pub type Places = [Point; max_points]

// The *essential* moves come first, and are enough to make all that was offered.
pub type Toolkit {
  width: Width,
  moves: List<Move> = [],
  essential_count: Size = 0,
  seen: Set<Permutation>,
  chain: Chain,
}

pub fn Toolkit.new(width: Width) -> Toolkit {
  Toolkit { width, seen: Set.of([identity]), chain: Chain([]) }
}

pub fn Toolkit.is_full(self) -> Bool { @moves.size >= @width }

// The number of arrangements that the moves can reach.
pub fn Toolkit.count(self) -> Int { @chain.count() }

fn Toolkit.essentials(self) -> List<Permutation> {
  @moves[..@essential_count].map(move => move.images)
}

// Keeps a word and its inverse if they're essential, or if there's room. Offer the shortest first.
pub fn Toolkit.offer(edit self, alphabet: Alphabet, word: [Step]) {
  images = alphabet.replay(word)
  if @seen.has(images) { return }
  is_essential = @chain.recipe_for(images) is none
  if @is_full() and not is_essential { return }

  @keep(Move { images, word }, is_essential)
  @keep(Move { images: inverse(images), word: alphabet.backward(word) }, is_essential)
  if is_essential { @chain = Chain(@essentials()) }
}

fn Toolkit.keep(edit self, take move: Move, is_essential: Bool) {
  if not @seen.add(move.images) { return }
  @moves.insert(if is_essential { @essential_count } else { @moves.size }, move)
  @essential_count += Int(is_essential)
}

// The moves to try after a table's entry at this position. All pairs would be too many, so the
// later and longer entries get fewer.
pub fn Toolkit.moves_after(self, position: Size) -> [Move] {
  @moves.first_items(@essential_count + @width / (position + 1))
}

// Chooses as many points as can be placed in at most `width` ways.
pub fn Toolkit.choose_base(self) -> Places {
  order = @least_moved_first()
  chain = Chain(@essentials().map(images => compose(compose(order, images), inverse(order))))
  var base = order, ways = 1
  for level in 0..max_points {
    ways *= chain.orbit_size(level)
    if ways > @width { base[level] = base[level - 1] }
  }

  base
}

// Orders the points so that fixing the first few leaves as many moves as it can. This is why words
// are about as short however the points are numbered.
fn Toolkit.least_moved_first(self) -> Permutation {
  var order = identity, usable = @moves.map(move => move.images)
  for at in 0..max_points {
    best = order[at..].find_max_by(point => usable.count(images => images[point] == point))
      else panic("a point is left")
    order.swap(at, at + best)
    usable.retain(images => images[order[at]] == order[at])
  }

  order
}
