// Why a sift decides whether a target is reachable, once the chain matches the checker's tables.
part of chain

// What's left of a target once these levels have been undone, in this order.
pub spec fn Chain.rest_after(self, levels: [Point], target: Permutation) -> Permutation {
  level = levels.last() else return target
  rest = @rest_after(levels[..levels.size - 1], target)
  compose(rest, @undo[level][rest[level]])
}

// The positions of the entries that those levels undid, with the latest first.
pub spec fn Chain.undone_by(self, levels: [Point], target: Permutation) -> [u8] {
  claim result.size <= levels.size,
    every position in result { position < @entries.size and position < max_entries }

  level = levels.last() else return []
  earlier = levels[..levels.size - 1]
  listed(@entry_for(level, @rest_after(earlier, target)[level])) + @undone_by(earlier, target)
}

pub spec fn listed(entry: EntryPosition?) -> [u8] {
  if entry is some(position) { [position] } else { [] }
}

proof fn undone_entries_restore(chain: Chain, levels: [Point], target: Permutation, point: Point) {
  claim follow(
    chain.entries,
    chain.undone_by(levels, target),
    chain.rest_after(levels, target)[point],
  ) == target[point]

  if levels.last() is some(level) {
    earlier = levels[..levels.size - 1]
    undone_entries_restore(chain, earlier, target, point)
  }
}

proof fn follow_one_more(entries: [Entry], positions: [u8], last: u8, point: Point) {
  require last < entries.size
  claim if follow(entries, positions, point) is some(image) {
    follow(entries, positions + [last], point) == entries[last].permutation[image]
  }

  if positions.first() is some(first) and first < entries.size {
    follow_one_more(entries, positions[1..], last, entries[first].permutation[point])
  }
}

proof fn checker_follows_alike(chain: Chain, group: Group, positions: [u8], point: Point) {
  require chain.matches(group), every position in positions { position < chain.entries.size }
  claim product_of(group.tables.generators, group.tables.entries, terms_for(positions))
      is some(made)
    and follow(chain.entries, positions, point) == made.images[point]

  if positions.last() is some(last) {
    earlier = positions[..positions.size - 1]
    checker_follows_alike(chain, group, earlier, point)
    follow_one_more(chain.entries, earlier, last, point)
  }
}

proof fn sifts_alike(
  chain: Chain,
  group: Group,
  target: Permutation,
  level: Int,
  rest: Arrangement,
) {
  require chain.matches(group), 0 <= level <= max_points
  require sifts_from(group.tables.levels, level, rest)
  require chain.rest_after(identity[..level], target) == rest.images
  decreases max_points - level
  claim chain.sifts(target)

  if level < max_points and matching_entry(group.tables.levels, level, rest) is some(entry) {
    next = rest.then(entry.inverse())
    sifts_alike(chain, group, target, level + 1, next)
  }
}

pub proof fn sifting_decides(chain: Chain, group: Group, target: Permutation) {
  require chain.matches(group)
  claim chain.sifts(target) == group.reaches(target)
  claim if chain.sifts(target) { produces(group, chain.recipe(target), target) }

  if chain.sifts(target) {
    recipe = chain.recipe(target)
    tables.recipe_makes_reachable(group.tables, terms_for(recipe))
    if product_of(group.tables.generators, group.tables.entries, terms_for(recipe)) is some(made) {
      prove every point in 0..max_points { made.images[point] == target[point] } by {
        undone_entries_restore(chain, identity, target, u8(point))
        checker_follows_alike(chain, group, recipe, u8(point))
      }
    }
  }

  prove every made: Arrangement {
    if is_reachable(group.tables.generators, made) { chain.sifts(made.images) }
  } by {
    tables.sifting_decides(group, made)
    sifts_alike(chain, group, made.images, 0, made)
  }
}
