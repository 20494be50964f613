// Why the sieve's strides do what the plain sift does.
part of sieve

// The levels that have entries.
spec fn busy(chain: Chain, levels: [Point]) -> [Point] {
  levels.filter(level => chain.has_entries(level))
}

proof fn empty_levels_do_nothing(chain: Chain, levels: [Point], target: Permutation) {
  claim chain.rest_after(levels, target) == chain.rest_after(busy(chain, levels), target)
  claim chain.undone_by(levels, target) == chain.undone_by(busy(chain, levels), target)

  if levels.last() is some(level) {
    earlier = levels[..levels.size - 1]
    empty_levels_do_nothing(chain, earlier, target)
  }
}

spec fn Sieve.levels_before(self, stride: Int) -> [Point] {
  require 0 <= stride <= max_strides

  @order[..2 * stride]
}

// What's left of a target when a stride begins, with its images in the sieve's order.
spec fn Sieve.rest_at(self, stride: Int, target: Permutation) -> Permutation {
  opaque

  require 0 <= stride <= max_strides

  compose(@order, @certified.chain.rest_after(@levels_before(stride), target))
}

spec fn Sieve.cell_at(self, stride: Int, target: Permutation) -> Int {
  require 0 <= stride < max_strides

  rest = @rest_at(stride, target)
  max_points * Int(rest[2 * stride]) + rest[2 * stride + 1]
}

spec fn Sieve.pair_at(self, stride: Int, targets: [Permutation], pair: Int) -> Pair {
  require 0 <= stride <= max_strides, targets.size == side_by_side, 0 <= pair < pair_count

  pair_of(@rest_at(stride, targets[2 * pair]), @rest_at(stride, targets[2 * pair + 1]))
}

proof fn stride_undoes_two_levels(sieve: Sieve, stride: Int, target: Permutation) {
  require 0 <= stride < sieve.undo.size

  spec (chain, cell) = (sieve.certified.chain, sieve.cell_at(stride, target))
  claim sieve.rest_at(stride + 1, target)
    == compose(sieve.rest_at(stride, target), sieve.undo[stride][cell])
  claim chain.undone_by(sieve.levels_before(stride + 1), target)
    == sieve.undone_in(stride, cell) + chain.undone_by(sieve.levels_before(stride), target)

  (before, middle, after) =
    (sieve.levels_before(stride), sieve.order[..2 * stride + 1], sieve.levels_before(stride + 1))
  (first, second) = (sieve.order[2 * stride], sieve.order[2 * stride + 1])
  rest = chain.rest_after(before, target)
  next = chain.rest_after(middle, target)
  prove places(chain, sieve.order, stride, cell) == [(first, rest[first]), (second, next[second])]
  prove sieve.undo[stride][cell]
    == compose(chain.undo[first][rest[first]], chain.undo[second][next[second]])
}

proof fn pair_starts(sieve: Sieve, targets: [Permutation], pair: Int) {
  require targets.size == side_by_side, 0 <= pair < pair_count
  claim sieve.pair_at(0, targets, pair) == compose_pairs(
    pair_of(sieve.order, sieve.order),
    pair_of(targets[2 * pair], targets[2 * pair + 1]),
  )
}

proof fn halves_compare(low: Permutation, high: Permutation, other: Permutation) {
  claim is_same_half(pair_of(low, high), pair_of(other, other), 0) == (low == other)
  claim is_same_half(pair_of(low, high), pair_of(other, other), 1) == (high == other)
}

proof fn mask_compares_halves(pair: Pair, other: Pair, mask: u32) {
  require every k in 0..32 { has_bit(mask, k) == (pair[k] == other[k]) }
  claim is_same_half(pair, other, 0) == (u16.wrap(mask) == 0xffff)
  claim is_same_half(pair, other, 1) == (mask >> 16 == 0xffff)
}

proof fn pair_advances(sieve: Sieve, stride: Int, targets: [Permutation], pair: Int) {
  require 0 <= stride < sieve.undo.size, targets.size == side_by_side, 0 <= pair < pair_count

  spec (low, high) = (targets[2 * pair], targets[2 * pair + 1])
  spec undo_low = sieve.undo[stride][sieve.cell_at(stride, low)]
  spec undo_high = sieve.undo[stride][sieve.cell_at(stride, high)]
  claim sieve.pair_at(stride + 1, targets, pair)
    == compose_pairs(sieve.pair_at(stride, targets, pair), pair_of(undo_low, undo_high))

  stride_undoes_two_levels(sieve, stride, low)
  stride_undoes_two_levels(sieve, stride, high)
}

proof fn last_rest_decides(sieve: Sieve, target: Permutation) {
  claim (sieve.rest_at(sieve.undo.size, target) == sieve.order) == sieve.certified.reaches(target)

  chain = sieve.certified.chain
  rest = chain.rest_after(identity, target)
  empty_levels_do_nothing(chain, identity, target)
  empty_levels_do_nothing(chain, sieve.levels_before(sieve.undo.size), target)
  sifting_decides(chain, sieve.certified.checked, target)
  if compose(sieve.order, rest) == sieve.order {
    prove every point in 0..max_points { rest[point] == point }
  }
}

// The trails have the cells that this target went through in its first few strides.
spec fn Sieve.has_traced(
  self,
  trails: Trails,
  position: Int,
  target: Permutation,
  strides: Int,
) -> Bool {
  require 0 <= position < side_by_side, strides <= max_strides

  every stride in 0..strides { trails.cell(stride, position) == @cell_at(stride, target) }
}

proof fn trail_has_recipe(
  sieve: Sieve,
  trails: Trails,
  position: Int,
  target: Permutation,
  stride: Int,
) {
  require 0 <= position < side_by_side, 0 <= stride <= sieve.undo.size
  require sieve.has_traced(trails, position, target, sieve.undo.size)
  decreases sieve.undo.size - stride

  spec chain = sieve.certified.chain
  claim sieve.recipe_from(trails, position, stride)
      + chain.undone_by(sieve.levels_before(stride), target)
    == chain.recipe(target)

  if stride < sieve.undo.size {
    trail_has_recipe(sieve, trails, position, target, stride + 1)
    stride_undoes_two_levels(sieve, stride, target)
  } else {
    empty_levels_do_nothing(chain, identity, target)
    empty_levels_do_nothing(chain, sieve.levels_before(stride), target)
  }
}
