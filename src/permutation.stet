// Permutations of up to sixteen points, each held in one 16-byte vector.
import ./checker/arrangement { no_point_repeats }

pub const max_points = 16

// How many points a problem has.
pub type Degree = Int where 1 <= it <= max_points

// Points count from 0 here, and from 1 in all that a user reads or writes.
pub type Point = u8 where it < max_points

// Item k is where point k goes. The points past a problem's degree stay where they are.
pub type Permutation = [Point; max_points]

pub const identity: Permutation = [0, 1, 2, 3, 4, 5, 6, 7, 8, 9, 10, 11, 12, 13, 14, 15]

// Why a list of numbers doesn't have each point once.
pub type Flaw = no_such_point(Int) | repeated(Int) | omitted(Int)

pub fn Flaw.message(self) -> Text {
  match self {
    :no_such_point(number) => "there is no point {number}"
    :repeated(point) => "point {point} is repeated"
    :omitted(point) => "point {point} is omitted"
  }
}

// Applies `first`, and then `second`. Inside a `simd fn`, this is one byte shuffle.
pub inline fn compose(first: Permutation, second: Permutation) -> Permutation {
  claim every point in 0..max_points { result[point] == second[first[point]] }

  var product = identity
  for point in 0..max_points { product[point] = second[Int(first[point])] }
  product
}

pub inline fn has_every_point(images: [Point; max_points]) -> Bool {
  claim result == every point in 0..max_points {
    any at in 0..max_points { images[at] == point }
  }

  var seen: u32 = 0
  for at in 0..max_points {
    invariant seen <= 0xffff
    invariant every point in 0..max_points {
      ((seen >> point) & 1 == 1) == any k in 0..at { images[k] == point }
    }

    seen |= u32(1) << images[at]
  }

  seen == 0xffff
}

// No point is omitted, so none is repeated, and only the first `degree` of them move.
pub spec fn is_permutation_of(images: [Point; max_points], degree: Int) -> Bool {
  every point in 0..max_points {
    (any at in 0..max_points { images[at] == point }) and (point < degree or images[point] == point)
  }
}

pub fn inverse(permutation: Permutation) -> Permutation {
  require has_every_point(permutation)
  claim every point in 0..max_points { permutation[result[point]] == point }

  var sources = identity
  for point, image in permutation {
    invariant every k in 0..point { permutation[sources[permutation[k]]] == permutation[k] }

    sources[Int(image)] = u8(point)
  }

  sources
}

pub spec fn lists_each_point_once(images: [Int], degree: Int) -> Bool {
  images.all(image => 1 <= image <= degree)
    and images.all_distinct(image => image)
    and every point in 1..=degree { images.has(point) }
}

// The numbers have each point once, and are this permutation's images.
pub spec fn is_listing(images: [Int], degree: Degree, permutation: Permutation) -> Bool {
  lists_each_point_once(images, degree)
    and is_permutation_of(permutation, degree)
    and images.size == degree
    and every at, image in images { permutation[at] + 1 == image }
}

// Makes the permutation that sends point 1 to the first image, point 2 to the second, and so on.
pub fn from_images(images: [Int], degree: Degree) -> Permutation {
  claim succeeds == lists_each_point_once(images, degree)
  claim if succeeds { is_listing(images, degree, result) }

  var permutation = identity, is_listed = [false; max_points]
  for at, image in images {
    invariant every point in 1..=max_points { is_listed[point - 1] == images[..at].has(point) }

    if not (1 <= image <= degree) { fail Flaw.no_such_point(image) }
    if is_listed[image - 1] { fail Flaw.repeated(image) }
    is_listed[image - 1] = true
    proof pigeonhole_in_range(images[..at + 1], listed => listed, 1, degree + 1)
    permutation[at] = u8(image - 1)
  }

  for point in 1..=degree {
    if not is_listed[point - 1] { fail Flaw.omitted(point) }
  }

  proof listing_is_permutation(images, degree, permutation)
  permutation
}

proof fn listing_is_permutation(images: [Int], degree: Degree, permutation: Permutation) {
  require lists_each_point_once(images, degree)
  require every point in 0..max_points {
    permutation[point] + 1 == (images.get(point) else (point + 1))
  }

  claim is_listing(images, degree, permutation)

  pigeonhole_in_range(images, image => image, 1, degree + 1)
  pigeonhole(range_list(1, degree + 1), point => point, images)
  prove every point in 0..max_points {
    any at in 0..max_points { permutation[at] == point }
  }
}

pub spec fn row_of(target: Permutation, degree: Degree) -> [Int] {
  target[..degree].map(image => Int(image) + 1)
}

pub proof fn row_is_read_back(target: Permutation, degree: Degree) {
  require is_permutation_of(target, degree)
  claim is_listing(row_of(target, degree), degree, target)

  row = row_of(target, degree)
  no_point_repeats(target)
  prove every at in 0..degree { target[at] < degree } by { prove target[target[at]] == target[at] }
  prove every point in 1..=degree { row.has(point) } by {
    prove any at in 0..degree { target[at] == point - 1 }
  }
}
