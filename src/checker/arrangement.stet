// The checker's own permutations, and what it means for one to be reachable. Nothing in this folder
// uses the code outside it, so a slip in the fast code can't hide itself.
part proofs/arrangement

pub const point_count = 16

pub type Point = u8 where it < point_count

// Point k goes to images[k], and comes from sources[k].
pub type Arrangement {
  pub readonly images: [Point; point_count],
  pub readonly sources: [Point; point_count],
}
  // No point is repeated or omitted.
  claim every k in 0..point_count { @sources[@images[k]] == k }
  claim every k in 0..point_count { @images[@sources[k]] == k }

const in_order: [Point; point_count] = [0, 1, 2, 3, 4, 5, 6, 7, 8, 9, 10, 11, 12, 13, 14, 15]

pub const unmoved = Arrangement { images: in_order, sources: in_order }

pub spec fn has_every_point(images: [Point; point_count]) -> Bool {
  every point in 0..point_count {
    any k in 0..point_count { images[k] == point }
  }
}

pub spec fn Arrangement.has_labels(self, labels: [Int]) -> Bool {
  labels.size <= point_count
    and every k in 0..point_count { @images[k] + 1 == (labels.get(k) else (k + 1)) }
}

// Takes the images of the first few points, counting from 1, and leaves the other points fixed.
// Returns none unless each of those first points appears once.
pub fn Arrangement.from_labels(labels: [Int]) -> Arrangement? {
  claim if result is some(arrangement) { arrangement.has_labels(labels) }
  claim every arrangement: Arrangement {
    if arrangement.has_labels(labels) { result == arrangement }
  }

  if labels.size > point_count { return none }
  var images = in_order, sources = in_order
  for k, label in labels {
    invariant every at in labels.size..point_count { sources[at] == at }
    invariant every meant: Arrangement {
      if meant.has_labels(labels) {
        every at in 0..k { sources[meant.images[at]] == at }
      }
    }

    if not (1 <= label <= labels.size) { return none }
    images[k] = u8(label - 1)
    sources[label - 1] = u8(k)
  }

  prove every meant: Arrangement {
    if meant.has_labels(labels) { images == meant.images and sources == meant.sources }
  }

  for k in 0..point_count {
    if sources[Int(images[k])] != k or images[Int(sources[k])] != k { return none }
  }

  Arrangement { images, sources }
}

// Applies this arrangement, and then the next.
pub inline fn Arrangement.then(self, next: Arrangement) -> Arrangement {
  claim never panics
  claim every k in 0..point_count { result.images[k] == next.images[@images[k]] }
  claim every k in 0..point_count { result.sources[k] == @sources[next.sources[k]] }

  var images = in_order, sources = in_order
  for k in 0..point_count {
    images[k] = next.images[Int(@images[k])]
    sources[k] = @sources[Int(next.sources[k])]
  }

  Arrangement { images, sources }
}

pub fn Arrangement.inverse(self) -> Arrangement {
  Arrangement { images: @sources, sources: @images }
}

// A sequence of moves, of any length.
pub spec data Route { moves: List<Arrangement> }

pub spec fn outcome(moves: [Arrangement]) -> Arrangement {
  last = moves.last() else return unmoved
  outcome(moves[..moves.size - 1]).then(last)
}

// Each move applies a generator or undoes one, and together they produce the target.
pub spec fn leads_to(generators: [Arrangement], route: Route, target: Arrangement) -> Bool {
  outcome(route.moves) == target
    and every move in route.moves { generators.has(move) or generators.has(move.inverse()) }
}

pub spec fn is_reachable(generators: [Arrangement], target: Arrangement) -> Bool {
  any route: Route { leads_to(generators, route, target) }
}

// A list of arrangements, of any length.
pub spec data Roster { members: List<Arrangement> }

// The roster has each reachable arrangement once, and nothing else.
pub spec fn lists_reachable(generators: [Arrangement], roster: Roster) -> Bool {
  roster.members.all_distinct(member => member) and every target: Arrangement {
    roster.members.has(target) == is_reachable(generators, target)
  }
}

pub spec fn reaches_exactly(generators: [Arrangement], count: Int) -> Bool {
  any roster: Roster {
    lists_reachable(generators, roster) and roster.members.size == count
  }
}

// The same generators have the same count, in any order and with any repeats.
pub proof fn count_ignores_order(a: [Arrangement], a_count: Int, b: [Arrangement], b_count: Int) {
  require every generator: Arrangement { a.has(generator) == b.has(generator) }
  require reaches_exactly(a, a_count), reaches_exactly(b, b_count)
  claim a_count == b_count

  more_generators_reach_more(a, a_count, b, b_count)
  more_generators_reach_more(b, b_count, a, a_count)
}
