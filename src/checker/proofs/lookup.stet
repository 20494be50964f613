// Why the flat arrays give the same verdicts as the tables that they're copied from.
part of lookup

spec fn Lookup.sifts_from(self, point: Int, rest: Images) -> Bool {
  decreases point_count - point

  if not (0 <= point < point_count) { return rest == unmoved.images }
  level = @levels[point]
  @sifts_from(
    point + 1,
    if level.is_empty { rest } else { followed_by(rest, level.undo[rest[point]]) },
  )
}

proof fn name_keeps_reachable(lookup: Lookup, product: Images, number: u8) {
  require lookup.reaches(product)
  claim lookup.reaches(followed_by(product, lookup.named[number]))

  generators = lookup.group.tables.generators
  entry = entry_named(lookup.group, number)
  prove every made: Arrangement {
    if made.images == product and is_reachable(generators, made) {
      lookup.reaches(followed_by(product, entry.images))
    }
  } by {
    arrangement.product_is_reachable(generators, made, entry)
  }
}

proof fn sifts_alike(lookup: Lookup, point: Int, rest: Arrangement) {
  require 0 <= point <= point_count, tables.sifts_from(lookup.group.tables.levels, point, rest)
  decreases point_count - point
  claim lookup.sifts_from(point, rest.images)

  if point < point_count
      and tables.matching_entry(lookup.group.tables.levels, point, rest) is some(entry) {
    next = rest.then(entry.inverse())
    prove next.images == followed_by(rest.images, entry.sources)
    prove if entry == unmoved { next.images == rest.images }
    sifts_alike(lookup, point + 1, next)
  }
}

proof fn reachable_sifts(lookup: Lookup, target: Images) {
  require lookup.reaches(target)
  claim lookup.sifts_from(0, target)

  prove every made: Arrangement {
    if is_reachable(lookup.group.tables.generators, made) { lookup.sifts_from(0, made.images) }
  } by {
    tables.sifting_decides(lookup.group, made)
    sifts_alike(lookup, 0, made)
  }
}
