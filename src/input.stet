// The lines of a generators file and a targets file.
part proofs/input

import cpu/simd512
import ./checker/proofs/words { has_stray_return }
import ./cycles
import ./permutation { Degree, Permutation, from_images, is_listing, lists_each_point_once }
import ./syntax { SyntaxError, numbers_on }

pub simd fn finds_stray_return(text: [u8]) -> Bool {
  claim result == has_stray_return(text)

  var found = false
  for at in 0..text.size - 1 {
    found |= (text[at] == '\r') & (text[at + 1] != '\r') & (text[at + 1] != '\n')
  }

  found
}

// A *break* is a character, besides LF and CR, that some viewers show as the end of a line.
spec fn starts_with_break(text: [u8]) -> Bool {
  text.starts_with("\u{b}")
    or text.starts_with("\u{c}")
    or text.starts_with("\u{85}")
    or text.starts_with("\u{2028}")
    or text.starts_with("\u{2029}")
}

pub spec fn has_break(text: [u8]) -> Bool {
  any at in 0..text.size { starts_with_break(text[at..]) }
}

// What follows the break would look like a line of its own, and yet be skipped.
pub spec fn has_break_in_comment(line: [u8]) -> Bool { has_break(line[line.find_or_end('#')..]) }

pub simd fn finds_break(text: [u8]) -> Bool {
  claim result == has_break(text)

  simd512.enable()
  var found = false
  tail = max(text.size - 2, 0)
  for at in 0..tail { found |= begins_break(text[at], text[at + 1], text[at + 2]) }

  for at in tail..text.size {
    invariant found == any done in 0..at { starts_with_break(text[done..]) }

    found |= begins_break(text[at], text.get(at + 1) else 0, 0)
  }

  found
}

inline fn begins_break(first: u8, second: u8, third: u8) -> Bool {
  (first == 0x0b)
    | (first == 0x0c)
    | ((first == 0xc2) & (second == 0x85))
    | ((first == 0xe2) & (second == 0x80) & ((third == 0xa8) | (third == 0xa9)))
}

// Returns what a line says without its comment, or none if it says nothing. A text is *clean* if it
// has no stray return and no break, which is quicker to find out for many lines at once.
pub fn content(line: [u8], is_known_clean: Bool = false) -> [u8]? {
  proved require if is_known_clean {
    not has_stray_return(line) and not has_break_in_comment(line)
  }

  claim never panics
  claim fails == (has_stray_return(line) or has_break_in_comment(line))
  claim if succeeds {
    every degree: Degree { (result is none) == row_on(line, degree).is_empty() }
  }

  claim if succeeds and result is some(said) {
    every degree: Degree { images_on(said, degree) == row_on(line, degree) }
  }

  if not is_known_clean and finds_stray_return(line) { fail SyntaxError.stray_return }
  comment_at = line.find_or_end('#')
  if not is_known_clean and comment_at < line.size and finds_break(line[comment_at..]) {
    fail SyntaxError.break_in_comment
  }

  text = line[..comment_at].trim()
  if text.is_empty() { none } else { text }
}

// Reads a line such as "points 12".
pub fn parse_header(line: [u8]) -> Degree {
  claim never panics
  claim if line.word_list() is ["points", _] and numbers_on(line) is [_, said] and 1 <= said <= 16 {
    succeeds and result == said
  } else {
    fails
  }

  ["points", digits] = line.words().list() else fail SyntaxError.no_header
  number = digits.parse_digits(10) else fail SyntaxError.no_header
  Degree.of(number) else fail SyntaxError.no_header
}

spec fn images_on(said: [u8], degree: Degree) -> [Int] {
  if said.first() == '(' { cycles.as_list(said, degree) } else { numbers_on(said) }
}

// A line's *row* is the images that it gives before its comment, as a list or as cycles.
pub spec fn row_on(line: [u8], degree: Degree) -> [Int] {
  images_on(line[..line.find_or_end('#')].trim(), degree)
}

pub spec fn rows_on(lines: [[u8]], degree: Degree) -> [[Int]] {
  lines.map(line => row_on(line, degree)).filter(row => row.size > 0)
}

pub spec fn rows_in(text: [u8], degree: Degree) -> [[Int]] { rows_on(text.parts('\n'), degree) }

// Each row lists every point once, and these are their permutations, in order.
pub spec fn are_listings(rows: [[Int]], degree: Degree, targets: [Permutation]) -> Bool {
  rows.size == targets.size and every at, target in targets { is_listing(rows[at], degree, target) }
}

// The commands are given only permutations, so they can't tell how a row was written.
pub proof fn notation_is_ignored(
  rows: [[Int]],
  degree: Degree,
  a: [Permutation],
  b: [Permutation],
) {
  require are_listings(rows, degree, a), are_listings(rows, degree, b)
  claim a == b
}

spec fn points_written(said: [u8]) -> [Int] {
  if said.first() == '(' { cycles.points_on(said) } else { numbers_on(said) }
}

// Reads a line's content, such as "2 3 1" or "(1,2,3)".
pub fn parse_permutation(line: [u8], degree: Degree) -> Permutation {
  claim never panics
  claim succeeds == lists_each_point_once(images_on(line, degree), degree)
  claim if succeeds { is_listing(images_on(line, degree), degree, result) }

  // No point is written twice, whatever permutation the line might be taken to mean.
  claim if succeeds { points_written(line).all_distinct(point => point) }

  if line.first() == '(' { cycles.parse(line, degree) } else { parse_list(line, degree) }
}

fn parse_list(line: [u8], degree: Degree) -> Permutation {
  claim never panics
  claim succeeds == lists_each_point_once(numbers_on(line), degree)
  claim if succeeds { is_listing(numbers_on(line), degree, result) }

  images = line.words().map(word => word.parse_digits(10) else fail SyntaxError.not_a_point)
  prove images == numbers_on(line)
  from_images(images, degree)
}
