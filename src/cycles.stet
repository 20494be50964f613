// What a line of cycles means, and how it's read.
part proofs/cycles

import ./permutation {
  Degree, Flaw, Permutation, identity, is_listing, is_permutation_of, max_points,
}
import ./syntax { SyntaxError, numbers_on }

// What the claims make of text that's malformed. It's no cycle, and no list of images.
const malformed: [Int; 1] = [0]

// The cycles that a line spells. Each ends at a closing bracket, and `()` alone has none.
spec fn cycles_on(line: [u8]) -> [[Int]] {
  if line.last() != ')' { return [malformed] }
  body = line[..line.size - 1]
  if body.trim() == "(" { [] } else { body.parts(')').map(part => points_in(part)) }
}

spec fn points_in(part: [u8]) -> [Int] {
  if part.trim().first() != '(' { return malformed }
  points_among(part.trim()[1..].parts(','))
}

// A *field* lies between commas or brackets, so a stray comma leaves one with no number.
spec fn points_among(fields: [[u8]]) -> [Int] {
  fields.flat_map(field => if numbers_on(field).is_empty() { malformed } else { numbers_on(field) })
}

spec fn joined(cycles: [[Int]]) -> [Int] { cycles.flat_map(cycle => cycle) }

// All the points that a line's cycles name, in order.
pub spec fn points_on(line: [u8]) -> [Int] { joined(cycles_on(line)) }

spec fn is_cycle(points: [Int], degree: Int) -> Bool {
  points.size >= 2
    and points.all(point => 1 <= point <= degree)
    and points.all_distinct(point => point)
}

// Where a cycle sends a point.
spec fn next_in(cycle: [Int], point: Int) -> Int {
  at = cycle.find(point) else return point
  if at == cycle.size - 1 { cycle[0] } else { cycle[at + 1] }
}

// Where a point is sent by the cycle that has it, if any does.
spec fn image_under(cycles: [[Int]], point: Int) -> Int {
  last = cycles.last() else return point
  if last.has(point) { next_in(last, point) } else { image_under(cycles[..cycles.size - 1], point) }
}

spec fn are_cycles(cycles: [[Int]], degree: Degree) -> Bool {
  joined(cycles).all_distinct(point => point) and every cycle in cycles { is_cycle(cycle, degree) }
}

// The list of images that a line of cycles stands for.
pub spec fn as_list(line: [u8], degree: Degree) -> [Int] {
  opaque

  claim not result.is_empty()

  if not are_cycles(cycles_on(line), degree) { return malformed }
  range_list(1, degree + 1).map(point => image_under(cycles_on(line), point))
}

// Reads a line such as "(1,2)(3,4)", with no comment and no spaces at its ends.
pub fn parse(line: [u8], degree: Degree) -> Permutation {
  claim never panics
  claim succeeds == are_cycles(cycles_on(line), degree)
  claim if succeeds {
    is_listing(as_list(line, degree), degree, result)
  } else {
    as_list(line, degree).has(0)
  }

  body = line.strip_suffix(")") else fail SyntaxError.not_cycles
  if body.trim() == "(" { return identity }

  var so_far = identity
  spec var done = 0
  for part in body.split(')') {
    invariant 0 <= done <= cycles_on(line).size, _rest.remaining() == body.parts(')')[done..]
    invariant are_cycles(cycles_on(line)[..done], degree), is_permutation_of(so_far, degree)
    invariant every k, image in so_far { image + 1 == image_under(cycles_on(line)[..done], k + 1) }
    invariant moves_just(so_far, joined(cycles_on(line)[..done]))

    proof repeats_are_moved(cycles_on(line)[..done], cycles_on(line)[done], degree, so_far)
    proof first_are_cycles(cycles_on(line), done + 1, degree)
    prove cycles_on(line)[..done + 1] == cycles_on(line)[..done] + [cycles_on(line)[done]]
    prove points_in(part) == cycles_on(line)[done]
    so_far = with_cycle(so_far, parse_points(part), degree)
    spec done += 1
  }

  proof permutation.row_is_read_back(so_far, degree)
  prove as_list(line, degree) == permutation.row_of(so_far, degree)
  so_far
}

// Reads a cycle as far as its closing bracket, as in " (1, 2 3".
fn parse_points(part: [u8]) -> List<Int> {
  claim if succeeds { result == points_in(part) } else { points_in(part).has(0) }

  inside = part.trim().strip_prefix("(") else fail SyntaxError.not_cycles
  var points = List<Int>()
  points.reserve(max_points)
  for field in inside.split(',') {
    if field.trim().is_empty() { fail SyntaxError.not_cycles }
    for word in field.words() {
      points.push(word.parse_digits(10) else fail SyntaxError.not_cycles)
    }
  }

  points
}

// Makes a permutation also send each of these points to the next, and the last to the first. A
// cycle moves all of its points, so any that `earlier` moves is a repeat.
fn with_cycle(earlier: Permutation, points: [Int], degree: Degree) -> Permutation {
  claim succeeds == is_new_cycle(earlier, points, degree)
  claim if succeeds and is_permutation_of(earlier, degree) { is_permutation_of(result, degree) }
  claim if succeeds { adds_cycle(earlier, points, result) }

  if points.size < 2 { fail SyntaxError.short_cycle }
  var is_listed = [false; max_points]
  for at, point in points {
    invariant points[..at].all(other => 1 <= other <= degree and earlier[other - 1] == other - 1),
      points[..at].all_distinct(other => other)

    if not (1 <= point <= degree) { fail Flaw.no_such_point(point) }
    if is_listed[point - 1] or earlier[point - 1] != point - 1 { fail Flaw.repeated(point) }
    is_listed[point - 1] = true
  }

  var later = earlier
  for at, point in points {
    invariant every k, image in later {
      image + 1 == if points[..at].has(k + 1) { next_in(points, k + 1) } else { earlier[k] + 1 }
    }

    next = points.get(at + 1) else points[0]
    later[point - 1] = u8(next - 1)
  }

  proof cycle_keeps_permutation(earlier, points, degree, later)
  later
}

spec fn is_new_cycle(earlier: Permutation, points: [Int], degree: Degree) -> Bool {
  is_cycle(points, degree) and every point in points { earlier[point - 1] == point - 1 }
}

spec fn adds_cycle(earlier: Permutation, points: [Int], later: Permutation) -> Bool {
  every at, image in later {
    image + 1 == if points.has(at + 1) { next_in(points, at + 1) } else { earlier[at] + 1 }
  }
}
