// The stabilizer chain, built by the Schreier-Sims method.
//
// Level k has an entry for each other place that point k can reach while the points before it stay
// fixed. To *sift* a permutation is to undo one entry at each level, which puts that level's point
// back. The reachable permutations are those that sift down to the identity.
part proofs/chain

import ./checker/arrangement { Arrangement, is_reachable }
import ./checker/tables { Group, Term, matching_entry, product_of, sifts_from }
import ./permutation { Permutation, Point, compose, identity, inverse, max_points }

pub const max_entries = max_points * (max_points - 1) / 2

pub type EntryPosition = u8 where it < max_entries

// Stands for a missing position. Unwrapping an optional one would put a branch in each sift.
const no_entry: u8 = 255

// One term of a recipe. It holds a position among the generators, or among the chain's entries.
pub type Factor = generator(Size) | entry(Size) | inverse_entry(Size)

// The recipe names only generators and earlier entries.
pub data Entry { permutation: Permutation, level: Point, recipe: List<Factor> }

pub type Chain {
  pub readonly entries: List<Entry> = [],

  // By level and then by the image of that level's point: the entry's position, and its inverse.
  // With no entry, `undo` holds the identity, so that a sift needs no branches.
  positions: [[u8; max_points]; max_points] = [[no_entry; max_points]; max_points],
  pub readonly undo: [[Permutation; max_points]; max_points] = [[identity; max_points]; max_points],
}
  claim every level in 0..max_points {
    every image in 0..max_points {
      undoes(@undo[level][image], @entries, @positions[level][image])
    }
  }

spec fn undoes(undo: Permutation, entries: [Entry], position: u8) -> Bool {
  if position == no_entry { return undo == identity }
  position < min(entries.size, max_entries)
    and every point in 0..max_points { entries[position].permutation[undo[point]] == point }
}

pub simd fn Chain.new(generators: [Permutation]) -> Chain {
  var chain = Chain {}
  for position, generator in generators { chain.include(generator, [:generator(position)]) }

  // The chain is complete once products of its entries add nothing.
  var newer: Size = 0
  while newer < chain.entries.size {
    for older in 0..=newer {
      chain.include_product(older, newer)
      chain.include_product(newer, older)
    }

    newer += 1
  }

  chain
}

// By Schreier's lemma, a product matters only if its second entry is at least as deep as its first.
inline fn Chain.include_product(edit self, first: Size, second: Size) {
  if @entries[second].level < @entries[first].level { return }
  product = compose(@entries[first].permutation, @entries[second].permutation)
  @include(product, [:entry(first), :entry(second)])
}

// Sifts the permutation that `factors` make. If it gets stuck, what's left becomes a new entry.
simd fn Chain.include(edit self, permutation: Permutation, factors: [Factor]) {
  var rest = permutation, recipe = copy factors
  for level in 0..max_points {
    image = Int(rest[level])
    if image == level { continue }

    position = @positions[level][image]
    if position == no_entry {
      @positions[level][image] = EntryPosition(@entries.size)
      @undo[level][image] = inverse(rest)
      @entries.push(Entry { permutation: rest, level: u8(level), recipe })
      return
    }

    rest = compose(rest, @undo[level][image])
    recipe.push(:inverse_entry(position))
  }
}

// The position of the entry that sends a level's point to this image.
pub fn Chain.entry_for(self, level: Point, image: Point) -> EntryPosition? {
  position = @positions[Int(level)][Int(image)]
  if position == no_entry { none } else { EntryPosition(position) }
}

pub fn Chain.has_entries(self, level: Point) -> Bool {
  @positions[Int(level)].any(position => position != no_entry)
}

// The number of places that a level's point can reach, including its own.
pub fn Chain.orbit_size(self, level: Int) -> Int {
  1 + @positions[level].count(position => position != no_entry)
}

// The number of reachable permutations. It's at most 16!, which takes 45 bits.
pub fn Chain.count(self) -> Int {
  var count = 1
  for level in 0..max_points { count *= @orbit_size(level) }
  count
}

// At most one entry from each level. A sift finds the last one first, so this fills from the end.
pub type Recipe { positions: [u8; max_points], start: Size } where start <= max_points

// The positions of the entries, in the order that they're applied.
pub fn Recipe.entries(self) -> [u8] { @positions[@start..] }

// Where a point ends up after the entries at these positions, or none if one of them doesn't exist.
spec fn follow(entries: [Entry], positions: [u8], point: Point) -> Point? {
  position = positions.first() else return point
  entry = entries.get(position) else return none
  follow(entries, positions[1..], entry.permutation[point])
}

// Whether this chain has the same entries as the checker's complete tables, in the same places.
pub fn Chain.matches(self, group: Group) -> Bool {
  known = group.tables
  @entries.size == known.entries.size
    and (every position in 0..@entries.size {
      @entries[position].permutation == known.entries[position].images
    })
    and every level in 0..max_points {
      known.levels[level].all(entry => @undo[level][Int(entry.images[level])] == entry.sources)
    }
}

pub spec fn Chain.sifts(self, target: Permutation) -> Bool {
  @rest_after(identity, target) == identity
}

pub spec fn Chain.recipe(self, target: Permutation) -> [u8] { @undone_by(identity, target) }

pub spec fn terms_for(positions: [u8]) -> [Term] {
  positions.map(position => Term { name: :entry(position), is_inverted: false })
}

// The checker's replay of the entries at these positions gives the target.
pub spec fn produces(group: Group, positions: [u8], target: Permutation) -> Bool {
  product_of(group.tables.generators, group.tables.entries, terms_for(positions)) is some(made)
    and made.images == target
}

// Sifts one target, and returns none if it's unreachable. `Finder.find` and `Toolkit.offer` rely on
// it to tell what's reachable, and the tests compare the sieve's batches with it.
pub fn Chain.recipe_for(self, target: Permutation) -> Recipe? {
  // The recipe takes every point to where the target has it.
  claim if result is some(recipe) {
    every point in 0..max_points {
      follow(@entries, recipe.entries(), u8(point)) == target[point]
    }
  }

  // It finds one unless no sequence of the generators produces the target.
  claim every group: Group {
    if @matches(group) { (result is none) == not group.reaches(target) }
  } by {
    sifting_decides(self, group, target)
  }

  claim if result is some(recipe) {
    @sifts(target) and recipe.entries() == @recipe(target)
  } else {
    not @sifts(target)
  }

  var rest = target, positions = [u8(0); max_points], start = max_points
  for level in 0..max_points {
    invariant every point in 0..max_points {
      follow(@entries, positions[start..], rest[point]) == target[point]
    }

    invariant rest == @rest_after(identity[..level], target)
    invariant positions[start..] == @undone_by(identity[..level], target)

    // To avoid a branch, this always writes a position, and keeps it only if there's an entry.
    image = Int(rest[level])
    position = @positions[level][image]
    positions[start - 1] = position
    start -= Int(position != no_entry)
    rest = compose(rest, @undo[level][image])
  }

  if rest == identity { Recipe { positions, start } } else { none }
}
