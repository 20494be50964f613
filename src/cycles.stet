// Reads a permutation that's written as cycles.
import ./input { SyntaxError }
import ./permutation { Degree, Permutation, compose, from_cycle, identity, max_points }

// Reads a line such as "(1,2)(3,4)", with no comment and no spaces at its ends.
pub fn parse(line: [u8], degree: Degree) -> Permutation {
  body = line.strip_suffix(")") else fail SyntaxError.not_cycles
  if body.trim() == "(" { return identity }

  var product = identity
  for part in body.split(')') {
    product = compose(product, from_cycle(parse_points(part), degree))
  }

  product
}

// Reads a cycle as far as its closing bracket, as in " (1, 2 3".
fn parse_points(part: [u8]) -> List<Int> {
  inside = part.trim().strip_prefix("(") else fail SyntaxError.not_cycles
  var points = List<Int>()
  points.reserve(max_points)
  for field in inside.split(',') {
    if field.trim().is_empty() { fail SyntaxError.not_cycles }
    for word in field.words() {
      points.push(word.parse_digits(10) else fail SyntaxError.not_cycles)
    }
  }

  points
}
