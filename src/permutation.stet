// Permutations of up to sixteen points, each held in one 16-byte vector.
import ./checker/arrangement { no_point_repeats }

pub const max_points = 16

// How many points a problem has.
pub type Degree = Int where 1 <= it <= max_points

// Points count from 0 here, and from 1 in all that a user reads or writes.
pub type Point = u8 where it < max_points

// Item k is where point k goes. The points past a problem's degree stay where they are.
pub type Permutation = [Point; max_points]

pub const identity: Permutation = [0, 1, 2, 3, 4, 5, 6, 7, 8, 9, 10, 11, 12, 13, 14, 15]

// Why a list of numbers isn't a permutation's images, or isn't a cycle.
pub type Flaw = no_such_point(Int) | repeated(Int) | omitted(Int) | short_cycle

pub fn Flaw.message(self) -> Text {
  match self {
    :no_such_point(number) => "there is no point {number}"
    :repeated(point) => "point {point} is repeated"
    :omitted(point) => "point {point} is omitted"
    :short_cycle => "a cycle needs at least two points"
  }
}

// Applies `first`, and then `second`. Inside a `simd fn`, this is one byte shuffle.
pub inline fn compose(first: Permutation, second: Permutation) -> Permutation {
  claim every point in 0..max_points { result[point] == second[first[point]] }

  var product = identity
  for point in 0..max_points { product[point] = second[Int(first[point])] }
  product
}

pub inline fn has_every_point(images: [Point; max_points]) -> Bool {
  claim result == every point in 0..max_points {
    any at in 0..max_points { images[at] == point }
  }

  var seen: u32 = 0
  for at in 0..max_points {
    invariant seen <= 0xffff
    invariant every point in 0..max_points {
      ((seen >> point) & 1 == 1) == any k in 0..at { images[k] == point }
    }

    seen |= u32(1) << images[at]
  }

  seen == 0xffff
}

// No point is omitted, so none is repeated, and only the first `degree` of them move.
pub spec fn is_permutation_of(images: [Point; max_points], degree: Int) -> Bool {
  every point in 0..max_points {
    (any at in 0..max_points { images[at] == point }) and (point < degree or images[point] == point)
  }
}

pub fn inverse(permutation: Permutation) -> Permutation {
  require has_every_point(permutation)
  claim every point in 0..max_points { permutation[result[point]] == point }

  var sources = identity
  for point, image in permutation {
    invariant every k in 0..point { permutation[sources[permutation[k]]] == permutation[k] }

    sources[Int(image)] = u8(point)
  }

  sources
}

pub spec fn lists_each_point_once(images: [Int], degree: Int) -> Bool {
  images.all(image => 1 <= image <= degree)
    and images.all_distinct(image => image)
    and every point in 1..=degree { images.has(point) }
}

// The numbers have each point once, and are this permutation's images.
pub spec fn is_listing(images: [Int], degree: Degree, permutation: Permutation) -> Bool {
  lists_each_point_once(images, degree)
    and is_permutation_of(permutation, degree)
    and images.size == degree
    and every at, image in images { permutation[at] + 1 == image }
}

// Makes the permutation that sends point 1 to the first image, point 2 to the second, and so on.
pub fn from_images(images: [Int], degree: Degree) -> Permutation {
  claim succeeds == lists_each_point_once(images, degree)
  claim if succeeds { is_listing(images, degree, result) }

  var permutation = identity, is_listed = [false; max_points]
  for at, image in images {
    invariant every point in 1..=max_points { is_listed[point - 1] == images[..at].has(point) }

    if not (1 <= image <= degree) { fail Flaw.no_such_point(image) }
    if is_listed[image - 1] { fail Flaw.repeated(image) }
    is_listed[image - 1] = true
    proof pigeonhole_in_range(images[..at + 1], listed => listed, 1, degree + 1)
    permutation[at] = u8(image - 1)
  }

  for point in 1..=degree {
    if not is_listed[point - 1] { fail Flaw.omitted(point) }
  }

  proof listing_is_permutation(images, degree, permutation)
  permutation
}

proof fn listing_is_permutation(images: [Int], degree: Degree, permutation: Permutation) {
  require lists_each_point_once(images, degree)
  require every point in 0..max_points {
    permutation[point] + 1 == (images.get(point) else (point + 1))
  }

  claim is_listing(images, degree, permutation)

  pigeonhole_in_range(images, image => image, 1, degree + 1)
  pigeonhole(range_list(1, degree + 1), point => point, images)
  prove every point in 0..max_points {
    any at in 0..max_points { permutation[at] == point }
  }
}

pub spec fn row_of(target: Permutation, degree: Degree) -> [Int] {
  target[..degree].map(image => Int(image) + 1)
}

pub proof fn row_is_read_back(target: Permutation, degree: Degree) {
  require is_permutation_of(target, degree)
  claim is_listing(row_of(target, degree), degree, target)

  row = row_of(target, degree)
  no_point_repeats(target)
  prove every at in 0..degree { target[at] < degree } by { prove target[target[at]] == target[at] }
  prove every point in 1..=degree { row.has(point) } by {
    prove any at in 0..degree { target[at] == point - 1 }
  }
}

pub spec fn is_cycle(points: [Int], degree: Int) -> Bool {
  points.size >= 2
    and points.all(point => 1 <= point <= degree)
    and points.all_distinct(point => point)
}

// Where a cycle sends a point.
pub spec fn next_in(cycle: [Int], point: Int) -> Int {
  at = cycle.find(point) else return point
  if at == cycle.size - 1 { cycle[0] } else { cycle[at + 1] }
}

// Makes a permutation also send each of these points to the next, and the last to the first. A
// cycle moves all of its points, so any that `earlier` moves is a repeat.
pub fn with_cycle(earlier: Permutation, points: [Int], degree: Degree) -> Permutation {
  claim succeeds == is_new_cycle(earlier, points, degree)
  claim if succeeds and is_permutation_of(earlier, degree) { is_permutation_of(result, degree) }
  claim if succeeds { adds_cycle(earlier, points, result) }

  if points.size < 2 { fail Flaw.short_cycle }
  var is_listed = [false; max_points]
  for at, point in points {
    invariant points[..at].all(other => 1 <= other <= degree and earlier[other - 1] == other - 1),
      points[..at].all_distinct(other => other)

    if not (1 <= point <= degree) { fail Flaw.no_such_point(point) }
    if is_listed[point - 1] or earlier[point - 1] != point - 1 { fail Flaw.repeated(point) }
    is_listed[point - 1] = true
  }

  var permutation = earlier
  for at, point in points {
    invariant every k, image in permutation {
      image + 1 == if points[..at].has(k + 1) { next_in(points, k + 1) } else { earlier[k] + 1 }
    }

    next = points.get(at + 1) else points[0]
    permutation[point - 1] = u8(next - 1)
  }

  proof cycle_keeps_permutation(earlier, points, degree, permutation)
  permutation
}

pub spec fn is_new_cycle(earlier: Permutation, points: [Int], degree: Degree) -> Bool {
  is_cycle(points, degree) and every point in points { earlier[point - 1] == point - 1 }
}

spec fn adds_cycle(earlier: Permutation, points: [Int], later: Permutation) -> Bool {
  every at, image in later {
    image + 1 == if points.has(at + 1) { next_in(points, at + 1) } else { earlier[at] + 1 }
  }
}

proof fn cycle_keeps_permutation(
  earlier: Permutation,
  points: [Int],
  degree: Degree,
  permutation: Permutation,
) {
  require is_new_cycle(earlier, points, degree), adds_cycle(earlier, points, permutation)
  claim if is_permutation_of(earlier, degree) { is_permutation_of(permutation, degree) }

  // A point of the cycle comes from the one before it.
  prove every point in 0..max_points {
    if points.has(point + 1) {
      any at in 0..max_points { permutation[at] == point }
    }
  } by {
    if points.find(point + 1) is some(found) {
      before = points[if found == 0 { points.size - 1 } else { found - 1 }]
      prove permutation[before - 1] == point
    }
  }
}
