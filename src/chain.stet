// The stabilizer chain, built by the Schreier-Sims method.
//
// Level k has an entry for each other place that point k can reach while the points before it stay
// fixed. To *sift* a permutation is to undo one entry at each level, which puts that level's point
// back. The reachable permutations are those that sift down to the identity.
import ./permutation { Permutation, Point, compose, identity, inverse, max_points }

pub const max_entries = max_points * (max_points - 1) / 2

// One term of a recipe. It holds a position among the generators, or among the chain's entries.
pub type Factor = generator(Size) | entry(Size) | inverse_entry(Size)

// The recipe names only generators and earlier entries.
pub data Entry { permutation: Permutation, level: Point, recipe: List<Factor> }

pub type Chain {
  pub readonly entries: List<Entry> = [],

  // By level and then by the image of that level's point: the entry's position, and its inverse.
  // With no entry, `undo` holds the identity, so that a sift needs no branches.
  positions: [[u8?; max_points]; max_points] = [[none; max_points]; max_points],
  undo: [[Permutation; max_points]; max_points] = [[identity; max_points]; max_points],
}

pub simd fn Chain.new(generators: [Permutation]) -> Chain {
  var chain = Chain {}
  for position, generator in generators { chain.include(generator, [:generator(position)]) }

  // The chain is complete once products of its entries add nothing.
  var newer: Size = 0
  while newer < chain.entries.size {
    for older in 0..=newer {
      chain.include_product(older, newer)
      chain.include_product(newer, older)
    }

    newer += 1
  }

  chain
}

// By Schreier's lemma, a product matters only if its second entry is at least as deep as its first.
inline fn Chain.include_product(edit self, first: Size, second: Size) {
  if @entries[second].level < @entries[first].level { return }
  product = compose(@entries[first].permutation, @entries[second].permutation)
  @include(product, [:entry(first), :entry(second)])
}

// Sifts the permutation that `factors` make. If it gets stuck, what's left becomes a new entry.
simd fn Chain.include(edit self, permutation: Permutation, factors: [Factor]) {
  var rest = permutation, recipe = copy factors
  for level in 0..max_points {
    image = Int(rest[level])
    if image == level { continue }

    position = @positions[level][image] else {
      @positions[level][image] = u8(@entries.size)
      @undo[level][image] = inverse(rest)
      @entries.push(Entry { permutation: rest, level: u8(level), recipe })
      return
    }

    rest = compose(rest, @undo[level][image])
    recipe.push(:inverse_entry(position))
  }
}

// The number of places that a level's point can reach, including its own.
fn Chain.orbit_size(self, level: Int) -> Int {
  1 + @positions[level].count(position => position is not none)
}

// The number of reachable permutations. It's at most 16!, which takes 45 bits.
pub fn Chain.count(self) -> Int {
  var count = 1
  for level in 0..max_points { count *= @orbit_size(level) }
  count
}

// A sift waits on each shuffle to find the next, so several run side by side.
const side_by_side = 8

// Adds one answer for each target: whether it's reachable.
pub simd fn Chain.test_batch(self, targets: [Permutation], edit answers: List<Bool>) {
  for group in targets.chunks(side_by_side) {
    var rests = [identity; side_by_side]
    for k in 0..side_by_side {
      if k < group.size { rests[k] = group[k] }
    }

    for level in 0..max_points - 1 {
      for k in 0..side_by_side {
        rests[k] = compose(rests[k], @undo[level][Int(rests[k][level])])
      }
    }

    for k in 0..side_by_side {
      if k < group.size { answers.push(rests[k] == identity) }
    }
  }
}

// At most one entry from each level. A sift finds the last one first, so this fills from the end.
pub type Recipe { positions: [u8; max_points], start: Size } where start <= max_points

// The positions of the entries, in the order that they're applied.
pub fn Recipe.entries(self) -> [u8] { @positions[@start..] }

// Returns none if the target is unreachable.
pub simd fn Chain.recipe_for(self, target: Permutation) -> Recipe? {
  var rest = target, positions = [u8(0); max_points], start = max_points
  for level in 0..max_points {
    image = Int(rest[level])
    if image == level { continue }

    start -= 1
    positions[start] = try @positions[level][image]
    rest = compose(rest, @undo[level][image])
  }

  Recipe { positions, start }
}
