// The lines of a generators file and a targets file.
import ./permutation { Degree, Permutation, from_images, lists_each_point_once }

pub table SyntaxError | message: Str {
  no_header           | "expected \"points N\", with N from 1 to 16"
  not_a_point         | "expected point numbers, with spaces between them"
}

// Returns what a line says without its comment, or none if it says nothing.
pub fn content(line: [u8]) -> [u8]? {
  text = line[..line.find_or_end('#')].trim()
  if text.is_empty() { none } else { text }
}

// Reads a line such as "points 12".
pub fn parse_header(line: [u8]) -> Degree {
  ["points", digits] = line.words().list() else fail SyntaxError.no_header
  number = digits.parse_digits(10) else fail SyntaxError.no_header
  Degree.of(number) else fail SyntaxError.no_header
}

// The number that each word of a line spells. Any other word counts as 0, which is no point.
spec fn numbers_on(line: [u8]) -> [Int] {
  line.word_list().map(word => word.parse_digits(10) else 0)
}

// Reads a line such as "2 3 1".
pub fn parse_permutation(line: [u8], degree: Degree) -> Permutation {
  claim succeeds == lists_each_point_once(numbers_on(line), degree)
  claim if succeeds {
    every at, image in numbers_on(line) { result[at] + 1 == image }
  }

  images = line.words().map(word => word.parse_digits(10) else fail SyntaxError.not_a_point)
  prove images == numbers_on(line)
  from_images(images, degree)
}
