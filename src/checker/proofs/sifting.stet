// Why sifting through complete tables decides whether a target is reachable.
part of tables

proof fn sifted_fixes_before(levels: Levels, level: Int, target: Arrangement) {
  require is_chain(levels), 0 <= level <= point_count, sifts_from(levels, level, target)
  decreases point_count - level
  claim fixes_before(target, level)

  if level < point_count and matching_entry(levels, level, target) is some(entry) {
    sifted_fixes_before(levels, level + 1, target.then(entry.inverse()))
    arrangement.inverse_cancels(target, entry)
  }
}

// What sifts from the next level, followed by an entry of this level, sifts from this one.
proof fn entry_extends(levels: Levels, level: Int, rest: Arrangement, entry: Arrangement) {
  require is_chain(levels), 0 <= level < point_count
  require sifts_from(levels, level + 1, rest), levels[level].has(entry)
  claim rest.then(entry).images[level] == entry.images[level]
  claim sifts_from(levels, level, rest.then(entry))

  sifted_fixes_before(levels, level + 1, rest)
  prove matching_entry(levels, level, rest.then(entry)) == entry
  arrangement.inverse_cancels(rest, entry)
}

// The heart of the method: if products of entries sift, so does any product of what sifts.
proof fn product_sifts(levels: Levels, level: Int, a: Arrangement, deeper: Int, b: Arrangement) {
  require is_chain(levels), is_closed(levels), 0 <= level <= deeper <= point_count
  require sifts_from(levels, level, a), sifts_from(levels, deeper, b)
  decreases (point_count - level, point_count - deeper)
  claim sifts_from(levels, level, a.then(b))

  if deeper == point_count {
    arrangement.unmoved_is_neutral(a)
  } else if matching_entry(levels, deeper, b) is some(b_entry) {
    // b is b_rest b_entry, so a b is c b_entry.
    b_rest = b.then(b_entry.inverse())
    c = a.then(b_rest)
    arrangement.inverse_cancels(b, b_entry)
    arrangement.then_is_associative(a, b_rest, b_entry)
    product_sifts(levels, level, a, deeper + 1, b_rest)
    if matching_entry(levels, level, c) is some(c_entry) {
      // c is c_rest c_entry, so a b is c_rest d, where d is a product of two entries.
      c_rest = c.then(c_entry.inverse())
      d = c_entry.then(b_entry)
      arrangement.then_is_associative(c_rest, c_entry, b_entry)
      prove sifts_from(levels, level, d)
      if matching_entry(levels, level, d) is some(d_entry) {
        d_rest = d.then(d_entry.inverse())

        // So a b is (c_rest d_rest) d_entry, whose first part sifts from the next level.
        arrangement.then_is_associative(c_rest, d_rest, d_entry)
        product_sifts(levels, level + 1, c_rest, level + 1, d_rest)
        entry_extends(levels, level, c_rest.then(d_rest), d_entry)
      }
    }
  }
}

proof fn outcome_sifts(levels: Levels, moves: [Arrangement]) {
  require is_chain(levels), is_closed(levels), every move in moves { sifts_from(levels, 0, move) }
  claim sifts_from(levels, 0, outcome(moves))

  if moves.last() is some(last) {
    earlier = moves[..moves.size - 1]
    outcome_sifts(levels, earlier)
    product_sifts(levels, 0, outcome(earlier), 0, last)
  }
}

pub proof fn recipe_makes_reachable(tables: Tables, recipe: [Term]) {
  claim if product_of(tables.generators, tables.entries, recipe) is some(made) {
    is_reachable(tables.generators, made)
  }

  (generators, entries) = (tables.generators, tables.entries)
  if recipe.last() is some(last)
      and product_of(generators, entries, recipe[..recipe.size - 1]) is some(earlier)
      and factor_of(generators, entries, last) is some(factor) {
    recipe_makes_reachable(tables, recipe[..recipe.size - 1])
    if last.name is :generator(_) {
      arrangement.move_is_reachable(generators, factor)
    } else if last.is_inverted {
      arrangement.inverse_is_reachable(generators, factor.inverse())
    }

    arrangement.product_is_reachable(generators, earlier, factor)
  }
}

proof fn sifted_is_reachable(tables: Tables, level: Int, target: Arrangement) {
  require 0 <= level <= point_count, sifts_from(tables.levels, level, target)
  decreases point_count - level
  claim is_reachable(tables.generators, target)

  if level < point_count and matching_entry(tables.levels, level, target) is some(entry) {
    rest = target.then(entry.inverse())
    sifted_is_reachable(tables, level + 1, rest)
    arrangement.product_is_reachable(tables.generators, rest, entry)
    arrangement.inverse_cancels(target, entry)
  }
}

pub proof fn sifting_decides(group: Group, target: Arrangement) {
  claim sifts_from(group.tables.levels, 0, target) == is_reachable(group.tables.generators, target)

  tables = group.tables
  if sifts_from(tables.levels, 0, target) { sifted_is_reachable(tables, 0, target) }
  prove every route: Route {
    if leads_to(tables.generators, route, target) { sifts_from(tables.levels, 0, target) }
  } by {
    outcome_sifts(tables.levels, route.moves)
  }
}
