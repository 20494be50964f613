// Why the count is the product of the levels' sizes: each reachable arrangement is the product of
// one entry from each level, in just one way.
part of tables

// Each of `rests`, followed by each of `entries`.
spec fn products(rests: [Arrangement], entries: [Arrangement]) -> [Arrangement] {
  claim result.size == rests.size * entries.size

  last = entries.last() else return []
  products(rests, entries[..entries.size - 1]) + coset(rests, last)
}

spec fn coset(rests: [Arrangement], entry: Arrangement) -> [Arrangement] {
  rests.map(rest => rest.then(entry))
}

spec fn members_from(levels: Levels, level: Int) -> [Arrangement] {
  decreases point_count - level

  if not (0 <= level < point_count) { return [unmoved] }
  products(members_from(levels, level + 1), levels[level])
}

spec fn lists_sifting(levels: Levels, level: Int, members: [Arrangement]) -> Bool {
  members.all_distinct(member => member)
    and every target: Arrangement { members.has(target) == sifts_from(levels, level, target) }
}

proof fn coset_has(rests: [Arrangement], entry: Arrangement, target: Arrangement) {
  claim coset(rests, entry).has(target) == rests.has(target.then(entry.inverse()))
}

proof fn coset_is_distinct(rests: [Arrangement], entry: Arrangement) {
  require rests.all_distinct(rest => rest)
  claim coset(rests, entry).all_distinct(member => member)
}

proof fn products_have(rests: [Arrangement], entries: [Arrangement], target: Arrangement) {
  claim products(rests, entries).has(target)
    == entries.any(entry => rests.has(target.then(entry.inverse())))

  if entries.last() is some(last) {
    products_have(rests, entries[..entries.size - 1], target)
    coset_has(rests, last, target)
  }
}

// The cosets don't overlap, since each sends the level's point to a place of its own.
proof fn products_are_distinct(rests: [Arrangement], entries: [Arrangement], level: Int) {
  require 0 <= level < point_count, every rest in rests { rest.images[level] == level }
  require rests.all_distinct(rest => rest), entries.all_distinct(entry => entry.images[level])
  claim products(rests, entries).all_distinct(member => member)

  if entries.last() is some(last) {
    earlier = entries[..entries.size - 1]
    products_are_distinct(rests, earlier, level)
    coset_is_distinct(rests, last)
    prove every member in products(rests, earlier) {
      member.images[level] != last.images[level]
    } by {
      products_have(rests, earlier, member)
    }
  }
}

proof fn members_sift(levels: Levels, level: Int) {
  require is_chain(levels), 0 <= level <= point_count
  decreases point_count - level
  claim lists_sifting(levels, level, members_from(levels, level))

  if level < point_count {
    rests = members_from(levels, level + 1)
    members_sift(levels, level + 1)
    prove every rest in rests { rest.images[level] == level } by {
      sifted_fixes_before(levels, level + 1, rest)
    }

    products_are_distinct(rests, levels[level], level)
    prove every target: Arrangement {
      products(rests, levels[level]).has(target) == sifts_from(levels, level, target)
    } by {
      products_are_what_sifts(levels, level, rests, target)
    }
  }
}

proof fn products_are_what_sifts(
  levels: Levels,
  level: Int,
  rests: [Arrangement],
  target: Arrangement,
) {
  require is_chain(levels), 0 <= level < point_count, lists_sifting(levels, level + 1, rests)
  claim products(rests, levels[level]).has(target) == sifts_from(levels, level, target)

  products_have(rests, levels[level], target)
  prove every entry in levels[level] {
    if rests.has(target.then(entry.inverse())) { sifts_from(levels, level, target) }
  } by {
    entry_extends(levels, level, target.then(entry.inverse()), entry)
    arrangement.inverse_cancels(target, entry)
  }
}

proof fn members_are_the_reachable(group: Group) {
  claim lists_reachable(group.tables.generators, Roster {
    members: members_from(group.tables.levels, 0),
  })

  members_sift(group.tables.levels, 0)
  prove every target: Arrangement {
    sifts_from(group.tables.levels, 0, target) == is_reachable(group.tables.generators, target)
  } by {
    sifting_decides(group, target)
  }
}
