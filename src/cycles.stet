// Reads a permutation that's written as cycles.
import ./input { SyntaxError, numbers_on }
import ./permutation {
  Degree, Permutation, identity, is_cycle, is_listing, is_permutation_of, max_points, next_in,
  with_cycle,
}

// What the claims make of text that's malformed. It's no cycle, and no list of images.
const malformed: [Int; 1] = [0]

// The cycles that a line spells. Each ends at a closing bracket, and `()` alone has none.
spec fn cycles_on(line: [u8]) -> [[Int]] {
  if line.last() != ')' { return [malformed] }
  body = line[..line.size - 1]
  if body.trim() == "(" { [] } else { body.parts(')').map(part => points_in(part)) }
}

spec fn points_in(part: [u8]) -> [Int] {
  if part.trim().first() != '(' { return malformed }
  points_among(part.trim()[1..].parts(','))
}

// A *field* lies between commas or brackets, so a stray comma leaves one with no number.
spec fn points_among(fields: [[u8]]) -> [Int] {
  fields.flat_map(field => if numbers_on(field).is_empty() { malformed } else { numbers_on(field) })
}

spec fn joined(cycles: [[Int]]) -> [Int] { cycles.flat_map(cycle => cycle) }

// All the points that a line's cycles name, in order.
pub spec fn points_on(line: [u8]) -> [Int] { joined(cycles_on(line)) }

// Where a point is sent by the cycle that has it, if any does.
spec fn image_under(cycles: [[Int]], point: Int) -> Int {
  last = cycles.last() else return point
  if last.has(point) { next_in(last, point) } else { image_under(cycles[..cycles.size - 1], point) }
}

spec fn are_cycles(cycles: [[Int]], degree: Degree) -> Bool {
  joined(cycles).all_distinct(point => point) and every cycle in cycles { is_cycle(cycle, degree) }
}

// The list of images that a line of cycles stands for.
pub spec fn as_list(line: [u8], degree: Degree) -> [Int] {
  opaque

  claim not result.is_empty()

  if not are_cycles(cycles_on(line), degree) { return malformed }
  range_list(1, degree + 1).map(point => image_under(cycles_on(line), point))
}

// Reads a line such as "(1,2)(3,4)", with no comment and no spaces at its ends.
pub fn parse(line: [u8], degree: Degree) -> Permutation {
  claim never panics
  claim succeeds == are_cycles(cycles_on(line), degree)
  claim if succeeds {
    is_listing(as_list(line, degree), degree, result)
  } else {
    as_list(line, degree).has(0)
  }

  body = line.strip_suffix(")") else fail SyntaxError.not_cycles
  if body.trim() == "(" { return identity }

  var product = identity
  spec var done = 0
  for part in body.split(')') {
    invariant 0 <= done <= cycles_on(line).size, _rest.remaining() == body.parts(')')[done..]
    invariant are_cycles(cycles_on(line)[..done], degree), is_permutation_of(product, degree)
    invariant every k, image in product { image + 1 == image_under(cycles_on(line)[..done], k + 1) }
    invariant moves_just(product, joined(cycles_on(line)[..done]))

    proof repeats_are_moved(cycles_on(line)[..done], cycles_on(line)[done], degree, product)
    proof first_are_cycles(cycles_on(line), done + 1, degree)
    prove cycles_on(line)[..done + 1] == cycles_on(line)[..done] + [cycles_on(line)[done]]
    prove points_in(part) == cycles_on(line)[done]
    product = with_cycle(product, parse_points(part), degree)
    spec done += 1
  }

  proof permutation.row_is_read_back(product, degree)
  prove as_list(line, degree) == permutation.row_of(product, degree)
  product
}

spec fn moves_just(product: Permutation, points: [Int]) -> Bool {
  every k, image in product { (image != k) == points.has(k + 1) }
}

proof fn repeats_are_moved(earlier: [[Int]], cycle: [Int], degree: Degree, product: Permutation) {
  require are_cycles(earlier, degree), moves_just(product, joined(earlier))
  claim are_cycles(earlier + [cycle], degree) == permutation.is_new_cycle(product, cycle, degree)
}

proof fn first_are_cycles(cycles: [[Int]], count: Int, degree: Degree) {
  require 0 <= count <= cycles.size
  claim if are_cycles(cycles, degree) { are_cycles(cycles[..count], degree) }
}

// Reads a cycle as far as its closing bracket, as in " (1, 2 3".
fn parse_points(part: [u8]) -> List<Int> {
  claim if succeeds { result == points_in(part) } else { points_in(part).has(0) }

  inside = part.trim().strip_prefix("(") else fail SyntaxError.not_cycles
  var points = List<Int>()
  points.reserve(max_points)
  for field in inside.split(',') {
    if field.trim().is_empty() { fail SyntaxError.not_cycles }
    for word in field.words() {
      points.push(word.parse_digits(10) else fail SyntaxError.not_cycles)
    }
  }

  points
}
