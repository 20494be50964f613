// Why a breadth-first search finds true words, and none that could be shorter.
part of neighborhood

// Undoing an arrival's last step leads to one in the layer before.
spec fn leads_back(
  arrivals: Arrivals,
  alphabet: Alphabet,
  end: Permutation,
  arrival: Arrival,
) -> Bool {
  if arrival.length == 0 { return end == identity }
  arrival.last_step < alphabet.size()
    and arrivals.get(alphabet.undo(end, arrival.last_step)) is some(earlier)
    and earlier.length + 1 == arrival.length
}

spec fn is_tree(arrivals: Arrivals, alphabet: Alphabet, radius: Int) -> Bool {
  is_within(arrivals, identity, 0) and every end, arrival in arrivals {
    arrival.length <= radius and leads_back(arrivals, alphabet, end, arrival)
  }
}

spec fn is_within(arrivals: Arrivals, end: Permutation, length: Int) -> Bool {
  arrivals.get(end) is some(arrival) and arrival.length <= length
}

spec fn has_neighbors(
  arrivals: Arrivals,
  alphabet: Alphabet,
  start: Permutation,
  length: Int,
) -> Bool {
  every at in 0..alphabet.size() {
    is_within(arrivals, compose(start, alphabet.images(Step(at))), length)
  }
}

// No layer before this one lacks an arrangement.
spec fn is_whole_before(arrivals: Arrivals, alphabet: Alphabet, layer: Int) -> Bool {
  every start, arrival in arrivals {
    if arrival.length + 1 < layer { has_neighbors(arrivals, alphabet, start, arrival.length + 1) }
  }
}

// The arrivals from this position on are just those of the layer.
spec fn starts_at(arrivals: Arrivals, layer: Int, position: Int) -> Bool {
  every at in 0..arrivals.size { (arrivals.value_at(at).length == layer) == (at >= position) }
}

// The earlier arrivals are all still in their places, and any new ones have this length.
spec fn has_grown(earlier: Arrivals, later: Arrivals, length: Int) -> Bool {
  earlier.size <= later.size
    and (every end, arrival in earlier { later.get(end) == arrival })
    and (every at in 0..earlier.size {
      later.key_at(at) == earlier.key_at(at) and later.value_at(at) == earlier.value_at(at)
    })
    and every at in earlier.size..later.size { later.value_at(at).length == length }
}

proof fn last_layer_can_go(all: Arrivals, kept: Arrivals, alphabet: Alphabet, radius: Int) {
  require radius > 0, is_tree(all, alphabet, radius), is_whole_before(all, alphabet, radius)
  require every end, arrival in kept { all.get(end) == arrival }
  require every end, arrival in all {
    if arrival.length < radius { kept.get(end) == arrival }
  }

  claim is_tree(kept, alphabet, radius), is_whole_before(kept, alphabet, radius)
}

proof fn short_recipes_arrive(near: Neighborhood, generators: [Arrangement], recipe: [Term]) {
  require near.alphabet.matches(generators), recipe.size < near.radius
  claim if product_of(generators, [], recipe) is some(made) {
    is_within(near.arrivals, images_of(made), recipe.size)
  }

  if recipe.last() is some(last) {
    earlier = recipe[..recipe.size - 1]
    short_recipes_arrive(near, generators, earlier)
    term_is_a_step(near.alphabet, generators, last)
    if product_of(generators, [], earlier) is some(made)
        and factor_of(generators, [], last) is some(factor) {
      prove has_neighbors(near.arrivals, near.alphabet, images_of(made), recipe.size)
      prove images_of(made.then(factor)) == compose(images_of(made), images_of(factor))
    }
  }
}

pub spec fn Neighborhood.length_of(self, target: Permutation) -> Int? {
  Int((try @arrivals.get(target)).length)
}

// No recipe in the generators, under any of their names, is shorter than a near target's word.
pub proof fn none_is_shorter(near: Neighborhood, generators: [Arrangement], recipe: [Term]) {
  require near.alphabet.matches(generators)
  claim if product_of(generators, [], recipe) is some(made)
      and near.length_of(images_of(made)) is some(length) {
    length <= recipe.size
  }

  if recipe.size < near.radius { short_recipes_arrive(near, generators, recipe) }
}
