// A group's tables as flat arrays, for checking many targets. The method is the same: a recipe is
// replayed one name at a time, and a target is sifted one level at a time.
part proofs/lookup

import ./arrangement { Arrangement, Point, has_every_point, is_reachable, point_count, unmoved }
import ./tables { Group, Term, product_of }

// Where each point goes. Nothing says that each point is listed once.
pub type Images = [Point; point_count]

// The numbers of a recipe's entries, such as 4 for e4. A 0 fills a place that has no name.
pub type ShortRecipe = [u8; 16]

pub spec fn terms_of(numbers: [u8]) -> [Term] {
  numbers.filter(number => number != 0).map(number => entry_term(number))
}

pub spec fn entry_term(number: u8) -> Term {
  Term { name: :entry(Int(number) - 1), is_inverted: false }
}

pub type Lookup {
  pub readonly group: Group,
  named: [Images; 256],  // By an entry's number.
  levels: List<Level>,
}
  claim every number in 0..256 { @named[number] == entry_named(@group, number).images }
  claim @levels.size == point_count
  claim every point in 0..point_count {
    is_copy(@levels[point], point, @group.tables.levels[point])
  }

// `undo` has each entry's inverse, by the image of the level's point. The rest move nothing.
data Level { is_empty: Bool, undo: [Images; point_count] }

fn entry_named(group: Group, number: Int) -> Arrangement {
  require 0 <= number < 256
  claim never panics

  group.tables.entries.get(number - 1) else unmoved
}

spec fn is_copy(level: Level, point: Int, entries: [Arrangement]) -> Bool {
  require 0 <= point < point_count

  every entry in entries {
    level.undo[entry.images[point]] == entry.sources and if level.is_empty { entry == unmoved }
  }
}

fn Level.new(point: Int, entries: [Arrangement]) -> Level {
  require 0 <= point < point_count
  proved require entries.all_distinct(entry => entry.images[point])
  claim is_copy(result, point, entries)

  var undo = [unmoved.images; point_count]
  for entry in entries { undo[Int(entry.images[point])] = entry.sources }

  Level { is_empty: entries.all(entry => entry == unmoved), undo }
}

pub fn Lookup.new(take group: Group) -> Lookup {
  claim result.group == old group

  var named = [unmoved.images; 256], levels = List<Level>()
  for number in 0..256 { named[number] = entry_named(group, number).images }
  for point in 0..point_count { levels.push(Level(point, group.tables.levels[point])) }
  Lookup { group, named, levels }
}

// The recipe's names are all defined, and applied from left to right they give these images.
pub spec fn Lookup.produces(self, recipe: [u8], target: Images) -> Bool {
  product_of(@group.tables.generators, @group.tables.entries, terms_of(recipe)) is some(made)
    and made.images == target
}

inline fn followed_by(first: Images, next: Images) -> Images {
  claim every k in 0..point_count { result[k] == next[first[k]] }

  var product = first
  for k in 0..point_count { product[k] = next[Int(first[k])] }
  product
}

// Whether each recipe's names are defined, and produce its target.
pub simd fn Lookup.produces_all(self, recipes: [ShortRecipe], targets: [Images]) -> Bool {
  require recipes.size == targets.size
  claim if result {
    every at, target in targets { @produces(recipes[at], target) and @group.reaches(target) }
  }

  var highest = [u8(0); 16]
  for at, recipe in recipes {
    invariant every earlier in 0..at {
      every k in 0..16 { recipes[earlier][k] <= highest[k] }
    }

    for k in 0..16 { highest[k] = max(highest[k], recipe[k]) }
  }

  if highest.any(number => number > @group.tables.entries.size) { return false }
  length = (highest.find_last_where(number => number > 0) else -1) + 1
  for at, recipe in recipes {
    if @replay(recipe, length) != targets[at] { return false }
    proof tables.recipe_makes_reachable(@group.tables, terms_of(recipe))
  }

  true
}

inline fn Lookup.replay(self, recipe: ShortRecipe, length: Int) -> Images {
  proved require every k in 0..16 {
    recipe[k] <= @group.tables.entries.size and (k < length or recipe[k] == 0)
  }

  claim @produces(recipe, result)

  var product = unmoved.images
  for k in 0..16 {
    invariant @produces(recipe[..k], product)  // It's the product of the names so far.

    // Replaying a 0 is as cheap as testing for it.
    if k % 2 == 0 and k >= length {
      proof zeros_name_nothing(recipe, k)
      break
    }

    proof one_more_name(self, recipe, k, product)
    product = followed_by(product, @named[Int(recipe[k])])
  }

  product
}

// Whether each target lists every point once, and fails to sift. This uses up the targets.
pub simd fn Lookup.excludes_all(self, edit targets: [Images]) -> Bool {
  claim if result {
    every target in old targets { has_every_point(target) and not @group.reaches(target) }
  }

  for target in targets {
    if not lists_every_point(target) { return false }
  }

  for point, level in @levels {
    invariant every at in 0..targets.size {
      @sifts_from(point, targets[at]) == @sifts_from(0, (old targets)[at])
    }

    if not level.is_empty { level.undo_each(point, edit targets) }
  }

  prove every target in old targets {
    if @group.reaches(target) { @sifts_from(0, target) }
  } by {
    reachable_sifts(self, target)
  }

  not targets.has(unmoved.images)
}

inline fn lists_every_point(images: Images) -> Bool {
  claim result == has_every_point(images)

  var seen: u32 = 0
  for k in 0..point_count {
    invariant seen <= 0xffff
    invariant every point in 0..point_count {
      ((seen >> point) & 1 == 1) == any earlier in 0..k { images[earlier] == point }
    }

    seen |= u32(1) << images[k]
  }

  seen == 0xffff
}

inline fn Level.undo_each(self, point: Int, edit rests: [Images]) {
  require 0 <= point < point_count
  claim every at, rest in old rests { rests[at] == followed_by(rest, @undo[rest[point]]) }

  for edit rest in rests { rest = followed_by(rest, @undo[Int(rest[point])]) }
}
