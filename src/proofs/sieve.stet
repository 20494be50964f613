// Why the sieve's steps do what the plain sift does.
part of sieve

// The levels that have entries.
spec fn busy(chain: Chain, levels: [Point]) -> [Point] {
  levels.filter(level => chain.has_entries(level))
}

proof fn empty_levels_do_nothing(chain: Chain, levels: [Point], target: Permutation) {
  claim chain.rest_after(levels, target) == chain.rest_after(busy(chain, levels), target)
  claim chain.undone_by(levels, target) == chain.undone_by(busy(chain, levels), target)

  if levels.last() is some(level) {
    earlier = levels[..levels.size - 1]
    empty_levels_do_nothing(chain, earlier, target)
  }
}

spec fn Sieve.levels_before(self, step: Int) -> [Point] {
  require 0 <= step <= max_steps

  @order[..2 * step]
}

// What's left of a target when a step begins, with its images in the sieve's order.
spec fn Sieve.rest_at(self, step: Int, target: Permutation) -> Permutation {
  opaque

  require 0 <= step <= max_steps

  compose(@order, @group.chain.rest_after(@levels_before(step), target))
}

spec fn Sieve.cell_at(self, step: Int, target: Permutation) -> Int {
  require 0 <= step < max_steps

  rest = @rest_at(step, target)
  max_points * Int(rest[2 * step]) + rest[2 * step + 1]
}

spec fn Sieve.row_at(self, step: Int, targets: [Permutation], row: Int) -> Row {
  require 0 <= step <= max_steps, targets.size == side_by_side, 0 <= row < row_count

  row_of(@rest_at(step, targets[2 * row]), @rest_at(step, targets[2 * row + 1]))
}

proof fn step_undoes_two_levels(sieve: Sieve, step: Int, target: Permutation) {
  require 0 <= step < sieve.undo.size

  spec (chain, cell) = (sieve.group.chain, sieve.cell_at(step, target))
  claim sieve.rest_at(step + 1, target)
    == compose(sieve.rest_at(step, target), sieve.undo[step][cell])
  claim chain.undone_by(sieve.levels_before(step + 1), target)
    == sieve.undone_in(step, cell) + chain.undone_by(sieve.levels_before(step), target)

  (before, middle, after) =
    (sieve.levels_before(step), sieve.order[..2 * step + 1], sieve.levels_before(step + 1))
  (first, second) = (sieve.order[2 * step], sieve.order[2 * step + 1])
  rest = chain.rest_after(before, target)
  next = chain.rest_after(middle, target)
  prove places(chain, sieve.order, step, cell) == [(first, rest[first]), (second, next[second])]
  prove sieve.undo[step][cell]
    == compose(chain.undo[first][rest[first]], chain.undo[second][next[second]])
}

proof fn row_starts(sieve: Sieve, targets: [Permutation], row: Int) {
  require targets.size == side_by_side, 0 <= row < row_count
  claim sieve.row_at(0, targets, row) == compose_rows(
    row_of(sieve.order, sieve.order),
    row_of(targets[2 * row], targets[2 * row + 1]),
  )
}

proof fn halves_compare(low: Permutation, high: Permutation, other: Permutation) {
  claim is_same_half(row_of(low, high), row_of(other, other), 0) == (low == other)
  claim is_same_half(row_of(low, high), row_of(other, other), 1) == (high == other)
}

proof fn mask_compares_halves(row: Row, other: Row, mask: u32) {
  require every k in 0..32 { has_bit(mask, k) == (row[k] == other[k]) }
  claim is_same_half(row, other, 0) == (u16.wrap(mask) == 0xffff)
  claim is_same_half(row, other, 1) == (mask >> 16 == 0xffff)
}

proof fn row_advances(sieve: Sieve, step: Int, targets: [Permutation], row: Int) {
  require 0 <= step < sieve.undo.size, targets.size == side_by_side, 0 <= row < row_count

  spec (low, high) = (targets[2 * row], targets[2 * row + 1])
  spec undo_low = sieve.undo[step][sieve.cell_at(step, low)]
  spec undo_high = sieve.undo[step][sieve.cell_at(step, high)]
  claim sieve.row_at(step + 1, targets, row)
    == compose_rows(sieve.row_at(step, targets, row), row_of(undo_low, undo_high))

  step_undoes_two_levels(sieve, step, low)
  step_undoes_two_levels(sieve, step, high)
}

proof fn last_rest_decides(sieve: Sieve, target: Permutation) {
  claim (sieve.rest_at(sieve.undo.size, target) == sieve.order) == sieve.group.reaches(target)

  chain = sieve.group.chain
  rest = chain.rest_after(identity, target)
  empty_levels_do_nothing(chain, identity, target)
  empty_levels_do_nothing(chain, sieve.levels_before(sieve.undo.size), target)
  sifting_decides(chain, sieve.group.checked, target)
  if compose(sieve.order, rest) == sieve.order {
    prove every point in 0..max_points { rest[point] == point }
  }
}

// The trails have the cells that this target went through in its first few steps.
spec fn Sieve.has_traced(
  self,
  trails: Trails,
  position: Int,
  target: Permutation,
  steps: Int,
) -> Bool {
  require 0 <= position < side_by_side, steps <= max_steps

  every step in 0..steps { trails.cell(step, position) == @cell_at(step, target) }
}

proof fn trail_has_recipe(
  sieve: Sieve,
  trails: Trails,
  position: Int,
  target: Permutation,
  step: Int,
) {
  require 0 <= position < side_by_side, 0 <= step <= sieve.undo.size
  require sieve.has_traced(trails, position, target, sieve.undo.size)
  decreases sieve.undo.size - step

  spec chain = sieve.group.chain
  claim sieve.recipe_from(trails, position, step)
      + chain.undone_by(sieve.levels_before(step), target)
    == chain.recipe(target)

  if step < sieve.undo.size {
    trail_has_recipe(sieve, trails, position, target, step + 1)
    step_undoes_two_levels(sieve, step, target)
  } else {
    empty_levels_do_nothing(chain, identity, target)
    empty_levels_do_nothing(chain, sieve.levels_before(step), target)
  }
}
