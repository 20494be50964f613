// Why the flat arrays give the same verdicts as the tables that they're copied from.
part of lookup

spec fn Lookup.sifts_from(self, point: Int, rest: Images) -> Bool {
  decreases point_count - point

  if not (0 <= point < point_count) { return rest == unmoved.images }
  level = @levels[point]
  @sifts_from(
    point + 1,
    if level.is_empty { rest } else { followed_by(rest, level.undo[rest[point]]) },
  )
}

proof fn one_more_name(lookup: Lookup, recipe: [u8], at: Int, product: Images) {
  require 0 <= at < recipe.size, recipe[at] <= lookup.group.tables.entries.size
  require lookup.produces(recipe[..at], product)
  claim lookup.produces(recipe[..at + 1], followed_by(product, lookup.named[recipe[at]]))
}

proof fn zeros_name_nothing(recipe: [u8], at: Int) {
  require 0 <= at <= recipe.size, every k in at..recipe.size { recipe[k] == 0 }
  claim terms_of(recipe) == terms_of(recipe[..at])
}

proof fn sifts_alike(lookup: Lookup, point: Int, rest: Arrangement) {
  require 0 <= point <= point_count, tables.sifts_from(lookup.group.tables.levels, point, rest)
  decreases point_count - point
  claim lookup.sifts_from(point, rest.images)

  if point < point_count
      and tables.matching_entry(lookup.group.tables.levels, point, rest) is some(entry) {
    next = rest.then(entry.inverse())
    prove next.images == followed_by(rest.images, entry.sources)
    prove if entry == unmoved { next.images == rest.images }
    sifts_alike(lookup, point + 1, next)
  }
}

proof fn reachable_sifts(lookup: Lookup, target: Images) {
  require lookup.group.reaches(target)
  claim lookup.sifts_from(0, target)

  prove every made: Arrangement {
    if is_reachable(lookup.group.tables.generators, made) { lookup.sifts_from(0, made.images) }
  } by {
    tables.sifting_decides(lookup.group, made)
    sifts_alike(lookup, 0, made)
  }
}
