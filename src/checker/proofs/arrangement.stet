// Arrangements form a group, and the reachable ones form a subgroup.
part of arrangement

pub proof fn no_point_repeats(images: [Point; point_count]) {
  require has_every_point(images)
  claim images.all_distinct(image => image)

  pigeonhole(in_order, point => point, images)
}

pub spec fn with_images(images: [Point; point_count]) -> Arrangement {
  opaque

  require has_every_point(images)
  claim result.images == images

  no_point_repeats(images)
  var sources = in_order
  for k in 0..point_count {
    invariant every done in 0..k { sources[images[done]] == done }

    sources[images[k]] = u8(k)
  }

  Arrangement { images, sources }
}

pub proof fn then_is_associative(a: Arrangement, b: Arrangement, c: Arrangement) {
  claim a.then(b).then(c) == a.then(b.then(c))
}

pub proof fn unmoved_is_neutral(a: Arrangement) { claim a.then(unmoved) == a, unmoved.then(a) == a }

pub proof fn inverse_cancels(a: Arrangement, b: Arrangement) {
  claim a.then(b).then(b.inverse()) == a, a.then(b.inverse()).then(b) == a
}

pub proof fn unmoved_is_reachable(generators: [Arrangement]) {
  claim is_reachable(generators, unmoved)

  prove leads_to(generators, Route { moves: [] }, unmoved)
}

pub proof fn move_is_reachable(generators: [Arrangement], move: Arrangement) {
  require generators.has(move) or generators.has(move.inverse())
  claim is_reachable(generators, move)

  prove leads_to(generators, Route { moves: [move] }, move)
}

proof fn outcome_of_joined(first: [Arrangement], second: [Arrangement]) {
  claim outcome(first + second) == outcome(first).then(outcome(second))

  if second.last() is some(last) {
    earlier = second[..second.size - 1]
    outcome_of_joined(first, earlier)
    prove (first + second)[..first.size + second.size - 1] == first + earlier
  }
}

pub proof fn product_is_reachable(generators: [Arrangement], a: Arrangement, b: Arrangement) {
  require is_reachable(generators, a), is_reachable(generators, b)
  claim is_reachable(generators, a.then(b))

  prove every first: Route {
    every second: Route {
      if leads_to(generators, first, a) and leads_to(generators, second, b) {
        is_reachable(generators, a.then(b))
      }
    }
  } by {
    outcome_of_joined(first.moves, second.moves)
  }
}

proof fn moves_can_be_undone(generators: [Arrangement], moves: [Arrangement]) {
  require every move in moves { generators.has(move) or generators.has(move.inverse()) }
  claim is_reachable(generators, outcome(moves).inverse())

  if moves.last() is some(last) {
    earlier = moves[..moves.size - 1]
    moves_can_be_undone(generators, earlier)
    move_is_reachable(generators, last.inverse())
    product_is_reachable(generators, last.inverse(), outcome(earlier).inverse())
  }
}

pub proof fn inverse_is_reachable(generators: [Arrangement], a: Arrangement) {
  require is_reachable(generators, a)
  claim is_reachable(generators, a.inverse())

  prove every route: Route {
    if leads_to(generators, route, a) { is_reachable(generators, a.inverse()) }
  } by {
    moves_can_be_undone(generators, route.moves)
  }
}

proof fn more_generators_reach_more(few: [Arrangement], low: Int, many: [Arrangement], high: Int) {
  require every generator in few { many.has(generator) }
  require reaches_exactly(few, low), reaches_exactly(many, high)
  claim low <= high

  prove every short: Roster {
    every long: Roster {
      if lists_reachable(few, short) and lists_reachable(many, long) {
        short.members.size <= long.members.size
      }
    }
  } by {
    pigeonhole(short.members, member => member, long.members)
  }
}
