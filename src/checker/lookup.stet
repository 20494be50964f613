// A group's tables as flat arrays, for checking many targets. The method is the same: a recipe is
// replayed one name at a time, and a target is sifted one level at a time.
import ./arrangement { Arrangement, Point, point_count, unmoved }
import ./tables { Group, Term }

// Where each point goes. Nothing says that each point is listed once.
pub type Images = [Point; point_count]

// The numbers of a recipe's entries, such as 4 for e4. A 0 fills a place that has no name.
pub type ShortRecipe = [u8; 16]

pub type Lookup {
  pub readonly group: Group,
  named: [Images; 256],  // By an entry's number.

  // By level and then by the image of its point: that entry's inverse, if there is one.
  undo: [[Images; point_count]; point_count],
  busy_levels: List<Point>,  // Those that have an entry which moves something.
}

pub fn Lookup.new(take group: Group) -> Lookup {
  var named = [unmoved.images; 256], undo = [[unmoved.images; point_count]; point_count]
  for position, entry in group.tables.entries { named[position + 1] = entry.images }
  for level in 0..point_count {
    for entry in group.tables.levels[level] {
      undo[level][Int(entry.images[level])] = entry.sources
    }
  }

  busy_levels = unmoved.images.filter(level => group.tables.levels[Int(level)].size > 1)
  Lookup { group, named, undo, busy_levels }
}

inline fn followed_by(first: Images, next: Images) -> Images {
  var product = first
  for k in 0..point_count { product[k] = next[Int(first[k])] }
  product
}

// Whether each recipe's names are defined, and produce its target.
pub simd fn Lookup.produces_all(self, recipes: [ShortRecipe], targets: [Images]) -> Bool {
  require recipes.size == targets.size

  var highest = [u8(0); 16]
  for recipe in recipes {
    for k in 0..16 { highest[k] = max(highest[k], recipe[k]) }
  }

  if highest.any(number => number > @group.tables.entries.size) { return false }
  length = (highest.find_last_where(number => number > 0) else -1) + 1
  for at, recipe in recipes {
    var product = unmoved.images
    for k in 0..16 {
      if k % 2 == 0 and k >= length { break }
      product = followed_by(product, @named[Int(recipe[k])])
    }

    if product != targets[at] { return false }
  }

  true
}

// Whether each target lists every point once, and fails to sift. This uses up the targets.
pub simd fn Lookup.excludes_all(self, edit targets: [Images]) -> Bool {
  for target in targets {
    var seen: u32 = 0
    for k in 0..point_count { seen |= u32(1) << target[k] }
    if seen != 0xffff { return false }
  }

  for level in @busy_levels {
    undo = @undo[Int(level)]
    for edit rest in targets { rest = followed_by(rest, undo[Int(rest[Int(level)])]) }
  }

  not targets.has(unmoved.images)
}
