import random
import ./samples
import ./syntax { BadLine }

fn read_all(text: [u8], degree: Degree) -> List<Permutation> {
  var reader = TargetReader(degree)
  reader.read(text)
  expect reader.line_feeds == text.count(byte => byte == '\n')
  reader.targets().list()
}

fn bad_line(text: [u8], degree: Degree) -> BadLine? {
  _ = read_all(text, degree) catch line { return line }
  none
}

test "comments and long numbers don't change the targets" (seed: u64, degree: Degree) {
  targets = samples.shuffles(seed, degree, 9)
  text = samples.untidy_text(seed, targets, degree)
  expect read_all(text.replace("\r", "# 1 2 # é"), degree) == targets
  expect read_all(text.replace(" 0", " 000"), degree) == targets
}

expect read_all("1 2\n\n# 3\n2 2\n1\n", 2) fails BadLine { number: 4, .. }

test "a line is rejected just when it repeats a point, and its first repeat is named" (seed: u64) {
  var rng = random.new(seed)
  for degree in 2..=16 {
    // These are all the points, with up to three slips.
    var points = samples.shuffles(seed, degree, 1)[0][..degree].map(point => point + 1)
    for _ in 0..rng.below(4) { points[rng.below(degree)] = u8(1 + rng.below(degree)) }
    repeat = List.filled_by(degree, at => at).find_where(at => points[..at].has(points[at]))

    numbers = points.map(point => Int(point).zero_pad(1 + rng.below(2)))
    var cycles = "", rest = numbers[..]
    while not rest.is_empty() {
      size = if rest.size < 5 { rest.size } else { 2 + rng.below(rest.size - 3) }
      cycles.add("({rest[..size].join(",")})")
      rest = rest[size..]
    }

    expected = repeat.map(at => BadLine { number: 1, message: "point {points[at]} is repeated" })
    for line in [numbers.join(" "), cycles] { expect bad_line(line, degree) == expected }
  }
}

test "an accepted text has the same targets if each carriage return ends a line" {
  // This tries every text of five such bytes.
  bytes = "12 #\r\n".bytes
  for number in 0..bytes.size.pow(5) {
    text = List.filled_by(5, at => bytes[number / bytes.size.pow(at) % bytes.size])
    targets = read_all(text, 2) catch _ { continue }
    expect read_all(text.replace("\r", "\n"), 2) == targets
  }
}

const breaks: List<Text> = ["\u{b}", "\u{c}", "\u{85}", "\u{2028}", "\u{2029}"]

test "a comment is rejected just when it holds a break" {
  // This tries every comment of three bytes that are in a break, or are nearly so.
  bytes: List<u8> = [
    9, 11, 12, 14, 0x80, 0x81, 0x85, 0xa6, 0xa8, 0xa9, 0xaa, 0xc2, 0xc3, 0xe2, 0xe3,
  ]
  for number in 0..bytes.size.pow(3) {
    comment = List.filled_by(3, at => bytes[number / bytes.size.pow(at) % bytes.size])
    has_break = breaks.any(each_break => comment.contains(each_break))
    expect (bad_line(concat(["2 1 #", comment]), 2) is not none) == has_break
  }
}

test "a break is seen in any line's comment, wherever it falls" {
  (start, character, end) = (each("", "2 1", "(1,2)"), each(breaks), each("", "2 1\r\n1 2\n"))
  for indent in 0..=130 {
    expect bad_line("1 2 # one\n{start}#{" ".repeat(indent)}{character}{end}", 2)?.number == 2
  }
}

test "of a line that hides another and one that's bad in another way, the first is named" {
  hiding = each("1\r2", "2 1 #\u{c}")
  (first, second) = each((hiding, "2 2"), ("2 2", hiding))
  expect bad_line("1 2\n{first}\n{second}\n", 2)?.number == 2
}
