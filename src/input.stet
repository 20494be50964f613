// The lines of a generators file and a targets file.
import masks
import ./permutation {
  Degree, Permutation, Point, from_images, has_every_point, identity, lists_each_point_once,
  max_points,
}

pub table SyntaxError | message: Str {
  no_header           | "expected \"points N\", with N from 1 to 16"
  not_a_point         | "expected point numbers, with spaces between them"
}

// Returns what a line says without its comment, or none if it says nothing.
pub fn content(line: [u8]) -> [u8]? {
  text = line[..line.find_or_end('#')].trim()
  if text.is_empty() { none } else { text }
}

// Reads a line such as "points 12".
pub fn parse_header(line: [u8]) -> Degree {
  ["points", digits] = line.words().list() else fail SyntaxError.no_header
  number = digits.parse_digits(10) else fail SyntaxError.no_header
  Degree.of(number) else fail SyntaxError.no_header
}

// The number that each word of a line spells. Any other word counts as 0, which is no point.
spec fn numbers_on(line: [u8]) -> [Int] {
  line.word_list().map(word => word.parse_digits(10) else 0)
}

// Reads a line such as "2 3 1".
pub fn parse_permutation(line: [u8], degree: Degree) -> Permutation {
  claim succeeds == lists_each_point_once(numbers_on(line), degree)
  claim if succeeds {
    every at, image in numbers_on(line) { result[at] + 1 == image }
  }

  images = line.words().map(word => word.parse_digits(10) else fail SyntaxError.not_a_point)
  prove images == numbers_on(line)
  from_images(images, degree)
}

// A *tidy* line is a valid one with single spaces, a line feed and nothing else.
pub fn tidy_size(degree: Degree) -> Size { 2 * degree + max(degree - 9, 0) }

// The fast path loads this many bytes, which is more than a tidy line has.
pub const lookahead = 68

// The fast path, for text that begins with a tidy line. It returns none for any other line, and
// near the end of the text. Which numbers have two digits is unpredictable, so it doesn't branch on
// that.
pub simd fn parse_tidy(text: [u8], degree: Degree) -> Permutation? {
  claim if result is some(permutation) { has_every_point(permutation) }
  tested claim if result is some(permutation) {
    text.find('\n') == tidy_size(degree) - 1
      and parse_permutation(text[..tidy_size(degree)], degree) == permutation
  }

  if text.size < lookahead { return none }

  // Each lane gets the four bytes at the start of one number.
  var starts = (masks.bitmask_x64(at => text[at] == ' ') <<% 1) | 1, words = [u32(0); max_points]
  for at in 0..max_points {
    words[at] = text.load_le32(starts.trailing_zeros())
    starts = masks.clear_first_set_bit(starts)
  }

  var permutation = identity, wrong_bits: u32 = 0
  for at in 0..max_points {
    point = guess_point(words[at])
    ending: u8 = if at == degree - 1 { '\n' } else { ' ' }
    wrong_bits |= if at < degree { misspelled_bits(words[at], point, ending) } else { 0 }
    permutation[at] = if at < degree { point } else { identity[at] }
  }

  if wrong_bits == 0 and has_every_point(permutation) { permutation } else { none }
}

// If the bytes begin with a point's number, returns that point. Otherwise it may return any.
inline fn guess_point(word: u32) -> Point {
  // This bit is set in a digit, and not in a space or line feed.
  is_two_digits = word & 0x10_00 != 0
  number = if is_two_digits { (word >> 8) + 10 } else { word }
  u8((number -% 1) & 15)
}

// Zero just when the little-endian bytes begin with this point's number, and then `ending`.
inline fn misspelled_bits(word: u32, point: Point, ending: u8) -> u32 {
  if point < 9 {
    (word & 0xffff) ^ (0x31 + u32(point)) ^ (u32(ending) << 8)  // "1" to "9"
  } else {
    (word & 0xff_ffff) ^ (0x30_31 + (u32(point - 9) << 8)) ^ (u32(ending) << 16)  // "10" to "16"
  }
}
