// The checker's copy of a stabilizer chain. It searches for nothing: it replays the recipes that
// it's given, and tests whether the tables that they make are complete.
part proofs/sifting, proofs/counting

import ./arrangement {
  Arrangement, Point, Roster, Route, is_reachable, leads_to, lists_reachable, outcome, point_count,
  reaches_exactly, unmoved,
}

// A position among the generators, or among the entries.
pub type Name = generator(Int) | entry(Int)

pub data Term { name: Name, is_inverted: Bool }

// What a term stands for, or none if its name isn't defined.
pub spec fn factor_of(
  generators: [Arrangement],
  entries: [Arrangement],
  term: Term,
) -> Arrangement? {
  named = try match term.name {
    :generator(position) => generators.get(position)
    :entry(position) => entries.get(position)
  }

  if term.is_inverted { named.inverse() } else { named }
}

// What a recipe makes: its terms, applied from left to right.
pub spec fn product_of(
  generators: [Arrangement],
  entries: [Arrangement],
  recipe: [Term],
) -> Arrangement? {
  claim (result is not none)
    == every term in recipe { factor_of(generators, entries, term) is not none }

  last = recipe.last() else return unmoved
  earlier = try product_of(generators, entries, recipe[..recipe.size - 1])
  earlier.then(try factor_of(generators, entries, last))
}

pub type Levels = [List<Arrangement>; point_count]

pub type Tables {
  pub readonly generators: List<Arrangement>,
  pub readonly entries: List<Arrangement>,
  pub readonly levels: Levels,
}
  claim all_reachable(@generators, @entries)
  claim every level in 0..point_count { all_reachable(@generators, @levels[level]) }
  claim is_chain(@levels)

spec fn all_reachable(generators: [Arrangement], targets: [Arrangement]) -> Bool {
  every target in targets { is_reachable(generators, target) }
}

spec fn fixes_before(arrangement: Arrangement, level: Int) -> Bool {
  every point in 0..point_count {
    if point < level { arrangement.images[point] == point }
  }
}

// Each level's entries fix the earlier points, and send its own point to different places.
spec fn is_chain(levels: Levels) -> Bool {
  every level in 0..point_count {
    levels[level].has(unmoved)
      and levels[level].all_distinct(entry => entry.images[level])
      and every entry in levels[level] { fixes_before(entry, level) }
  }
}

pub fn Tables.new(take generators: List<Arrangement>) -> Tables {
  claim result.generators == old generators

  proof arrangement.unmoved_is_reachable(generators)
  Tables { generators, entries: [], levels: [[unmoved]; point_count] }
}

// Multiplies out a recipe. Returns none if it uses a name that isn't defined.
pub fn Tables.replay(self, recipe: [Term]) -> Arrangement? {
  claim result == product_of(@generators, @entries, recipe)
  claim if result is some(made) { is_reachable(@generators, made) }

  var product = unmoved
  for at, term in recipe {
    invariant product_of(@generators, @entries, recipe[..at]) == product

    product = product.then(try @value_of(term))
  }

  proof recipe_makes_reachable(self, recipe)
  product
}

fn Tables.value_of(self, term: Term) -> Arrangement? {
  claim result == factor_of(@generators, @entries, term)

  named = match term.name {
    :generator(position) => try @generators.get(position)
    :entry(position) => try @entries.get(position)
  }

  if term.is_inverted { named.inverse() } else { named }
}

// Files an entry under the first point that it moves. Returns false if it moves none, or if another
// entry there sends that point to the same place.
pub fn Tables.add(edit self, entry: Arrangement) -> Bool {
  proved require is_reachable(@generators, entry)
  claim @generators == old @generators
  claim if result { @entries == old @entries + [entry] } else { self == old self }

  for level in 0..point_count {
    if entry.images[level] == level { continue }
    if matching_entry(@levels, level, entry) is not none { return false }
    @levels[level].push(entry)
    @entries.push(entry)
    return true
  }

  false
}

// Finds the entry that sends a level's point where the target does.
pub fn matching_entry(levels: Levels, level: Int, target: Arrangement) -> Arrangement? {
  require 0 <= level < point_count

  levels[level].first_where(entry => entry.images[level] == target.images[level])
}

// Whether undoing one entry at each level, from this one on, leaves nothing moved.
pub spec fn sifts_from(levels: Levels, level: Int, target: Arrangement) -> Bool {
  decreases point_count - level

  if not (0 <= level < point_count) { return target == unmoved }
  entry = matching_entry(levels, level, target) else return false
  sifts_from(levels, level + 1, target.then(entry.inverse()))
}

simd fn Tables.sifts(self, first_level: Int, target: Arrangement) -> Bool {
  require 0 <= first_level < point_count
  claim result == sifts_from(@levels, first_level, target)

  var rest = target
  for level in first_level..point_count {
    invariant sifts_from(@levels, level, rest) == sifts_from(@levels, first_level, target)

    entry = matching_entry(@levels, level, rest) else return false
    rest = rest.then(entry.inverse())
  }

  rest == unmoved
}

// An entry, followed by one that's at least as deep, always sifts.
spec fn is_closed(levels: Levels) -> Bool {
  every level in 0..point_count {
    every deeper in level..point_count { is_closed_at(levels, level, deeper) }
  }
}

spec fn is_closed_at(levels: Levels, level: Int, deeper: Int) -> Bool {
  require 0 <= level <= deeper < point_count

  every first in levels[level] {
    every second in levels[deeper] { sifts_from(levels, level, first.then(second)) }
  }
}

fn Tables.products_sift(self) -> Bool {
  claim result == is_closed(@levels)

  for level in 0..point_count {
    for deeper in level..point_count {
      if not @products_sift_at(level, deeper) { return false }
    }
  }

  true
}

fn Tables.products_sift_at(self, level: Int, deeper: Int) -> Bool {
  require 0 <= level <= deeper < point_count
  claim result == is_closed_at(@levels, level, deeper)

  @levels[level].all(first => @levels[deeper].all(second => @sifts(level, first.then(second))))
}

spec fn holds_moves(levels: Levels, generators: [Arrangement]) -> Bool {
  every generator in generators {
    sifts_from(levels, 0, generator) and sifts_from(levels, 0, generator.inverse())
  }
}

// Tables that are known to be complete.
pub type Group { pub readonly tables: Tables }
  claim is_closed(@tables.levels), holds_moves(@tables.levels, @tables.generators)

// Returns none if the tables lack an entry.
pub fn Group.of(take tables: Tables) -> Group? {
  claim if result is some(group) { group.tables == old tables }

  moves_sift =
    tables.generators.all(move => tables.sifts(0, move) and tables.sifts(0, move.inverse()))
  if moves_sift and tables.products_sift() { Group { tables } } else { none }
}

// Some sequence of the generators produces these images.
pub spec fn Group.reaches(self, images: [Point; point_count]) -> Bool {
  any made: Arrangement {
    made.images == images and is_reachable(@tables.generators, made)
  }
}

pub fn Group.contains(self, target: Arrangement) -> Bool {
  claim result == is_reachable(@tables.generators, target)

  proof sifting_decides(self, target)
  @tables.sifts(0, target)
}

pub fn Group.count(self) -> Int {
  claim reaches_exactly(@tables.generators, result)

  var count = 1
  for level in reverse 0..point_count {
    invariant count == members_from(@tables.levels, level).size

    count *= @tables.levels[level].size
  }

  proof members_are_the_reachable(self)
  count
}
