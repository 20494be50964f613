// What the lines of a generators file and a targets file say, and how one is parsed.
part proofs/input

import ./checker/proofs/words
import ./cycles
import ./hidden_lines { hides_a_line }
import ./permutation {
  Degree, Permutation, from_images, is_listing, lists_each_point_once, max_points,
}
import ./syntax { SyntaxError, numbers_on }

// Returns what a line says without its comment, or none if it says nothing. A comment could hide a
// line, so that has to be ruled out first.
pub fn content(line: [u8]) -> [u8]? {
  proved require not hides_a_line(line)
  claim never panics
  claim every degree: Degree { (result is none) == row_on(line, degree).is_empty() }
  claim if result is some(said) {
    every degree: Degree { images_on(said, degree) == row_on(line, degree) }
  }

  text = line[..line.find_or_end('#')].trim()
  if text.is_empty() { none } else { text }
}

// Drops the comments of many lines at once.
pub fn without_comments(text: [u8], degree: ProofOnly<Degree>) -> List<u8> {
  claim rows_in(result, degree) == rows_in(text, degree)
  claim result.count(byte => byte == '\n') == text.count(byte => byte == '\n')

  var kept = List<u8>(), rest = text
  kept.reserve(text.size)
  while rest.find('#') is some(start) {
    end = start + rest[start..].find_or_end('\n')
    prove kept + rest == kept + rest[..start] + rest[start..end] + rest[end..]
    prove rest[start..end].count(byte => byte == '\n') == 0
    proof comment_says_nothing(kept + rest[..start], rest[start..end], rest[end..], degree)
    kept.extend(rest[..start])
    rest = rest[end..]
  }

  kept.extend(rest)
  kept
}

// Reads a line such as "points 12".
pub fn parse_header(line: [u8]) -> Degree {
  claim never panics
  claim if line.word_list() is ["points", _] and numbers_on(line) is [_, said] and 1 <= said <= 16 {
    succeeds and result == said
  } else {
    fails
  }

  ["points", digits] = line.words().list() else fail SyntaxError.no_header
  number = digits.parse_digits(10) else fail SyntaxError.no_header
  Degree.of(number) else fail SyntaxError.no_header
}

spec fn images_on(said: [u8], degree: Degree) -> [Int] {
  if said.first() == '(' { cycles.as_list(said, degree) } else { numbers_on(said) }
}

// A line's *row* is the images that it gives before its comment, as a list or as cycles.
pub spec fn row_on(line: [u8], degree: Degree) -> [Int] {
  images_on(line[..line.find_or_end('#')].trim(), degree)
}

pub spec fn rows_on(lines: [[u8]], degree: Degree) -> [[Int]] {
  lines.map(line => row_on(line, degree)).filter(row => row.size > 0)
}

pub spec fn rows_in(text: [u8], degree: Degree) -> [[Int]] { rows_on(text.parts('\n'), degree) }

// Each row lists every point once, and these are their permutations, in order.
pub spec fn are_listings(rows: [[Int]], degree: Degree, targets: [Permutation]) -> Bool {
  rows.size == targets.size and every at, target in targets { is_listing(rows[at], degree, target) }
}

// The commands are given only permutations, so they can't tell how a row was written.
pub proof fn notation_is_ignored(
  rows: [[Int]],
  degree: Degree,
  a: [Permutation],
  b: [Permutation],
) {
  require are_listings(rows, degree, a), are_listings(rows, degree, b)
  claim a == b
}

spec fn points_written(said: [u8]) -> [Int] {
  if said.first() == '(' { cycles.points_on(said) } else { numbers_on(said) }
}

// Reads a line's content, such as "2 3 1" or "(1,2,3)".
pub fn parse_permutation(line: [u8], degree: Degree) -> Permutation {
  claim never panics
  claim succeeds == lists_each_point_once(images_on(line, degree), degree)
  claim if succeeds { is_listing(images_on(line, degree), degree, result) }

  // No point is written twice, whatever permutation the line might be taken to mean.
  claim if succeeds { points_written(line).all_distinct(point => point) }

  if line.first() == '(' { cycles.parse(line, degree) } else { parse_list(line, degree) }
}

fn parse_list(line: [u8], degree: Degree) -> Permutation {
  claim never panics
  claim succeeds == lists_each_point_once(numbers_on(line), degree)
  claim if succeeds { is_listing(numbers_on(line), degree, result) }

  var images = List<Int>()
  images.reserve(max_points)
  for word in line.words() {
    images.push(word.parse_digits(10) else fail SyntaxError.not_a_point)
  }

  prove images == numbers_on(line)
  from_images(images, degree)
}
