// Why the stages of the batch reader, taken together, read every line.
part of tidy

// Where the line feeds are in this part of the text.
spec fn feeds(text: [u8], from: Int, to: Int) -> [Int] {
  decreases to - from
  claim every at in result { from <= at < to and text.get(at) == '\n' }

  if from >= to { return [] }
  later = feeds(text, from + 1, to)
  if text.get(from) == '\n' { [from] + later } else { later }
}

proof fn feeds_join(text: [u8], from: Int, middle: Int, to: Int) {
  require from <= middle <= to
  decreases middle - from
  claim feeds(text, from, to) == feeds(text, from, middle) + feeds(text, middle, to)

  if from < middle { feeds_join(text, from + 1, middle, to) }
}

proof fn skip_to(text: [u8], from: Int, next: Int, to: Int) {
  require from <= next <= to, every at in from..next { text.get(at) != '\n' }
  decreases next - from
  claim feeds(text, from, to) == feeds(text, next, to)

  if from < next { skip_to(text, from + 1, next, to) }
}

// The positions of a mask's bits, counting from `at`.
spec fn bits_of(mask: u64, at: Int) -> [Int] {
  decreases mask

  if mask == 0 { return [] }
  [at + masks.first_set_bit(mask)] + bits_of(masks.clear_first_set_bit(mask), at)
}

proof fn clearing_takes_one(mask: u64) {
  require mask != 0
  claim masks.clear_first_set_bit(mask).count_ones() + 1 == mask.count_ones() by bits
}

proof fn bits_are_counted(mask: u64, at: Int) {
  decreases mask
  claim bits_of(mask, at).size == mask.count_ones()

  if mask != 0 {
    clearing_takes_one(mask)
    bits_are_counted(masks.clear_first_set_bit(mask), at)
  }
}

proof fn bits_are_feeds(text: [u8], at: Int, mask: u64, from: Int) {
  require 0 <= from <= 64
  require every k in 0..64 { has_bit(mask, k) == (k >= from and text.get(at + k) == '\n') }
  decreases 64 - from
  claim bits_of(mask, at) == feeds(text, at + from, at + 64)

  first = masks.first_set_bit(mask)

  skip_to(text, at + from, at + first, at + 64)
  if mask != 0 {
    bits_are_feeds(text, at, masks.clear_first_set_bit(mask), first + 1)
  }
}

spec fn start_of(ends: [u32], number: Int) -> Int {
  require 0 <= number <= ends.size

  if number == 0 { 0 } else { ends[number - 1] + 1 }
}

// How many of the first few lines start with "r".
spec fn front_count(text: [u8], ends: [u32], size: Int) -> Int {
  require 0 <= size <= ends.size
  claim 0 <= result <= size

  if size == 0 { return 0 }
  front_count(text, ends, size - 1) + Int(text.get(start_of(ends, size - 1)) == 'r')
}

// Where the line with this number is, once they're sorted.
spec fn place_of(text: [u8], ends: [u32], number: Int) -> Int {
  require 0 <= number < ends.size
  claim 0 <= result < ends.size

  in_front = front_count(text, ends, number)
  if text.get(start_of(ends, number)) == 'r' {
    in_front
  } else {
    ends.size - 1 - (number - in_front)
  }
}

spec fn is_placed(text: [u8], ends: [u32], lines: [Line], number: Int) -> Bool {
  require 0 <= number < ends.size, lines.size == ends.size

  line = lines[place_of(text, ends, number)]
  line.start == start_of(ends, number) and line.end == ends[number]
}

spec fn lists(ends: [u32], positions: [Int]) -> Bool {
  ends.size == positions.size and every at, end in ends { end == positions[at] }
}

// The text is cut into its lines at these ends.
spec fn is_cut(text: [u8], ends: [u32], first: Int) -> Bool {
  require 0 <= first <= ends.size

  if start_of(ends, first) > text.size { return false }
  lines = lines_in(text[start_of(ends, first)..])
  lines.size == ends.size - first and every number in first..ends.size {
    start_of(ends, number) <= ends[number] < text.size
      and lines[number - first] == text[start_of(ends, number)..ends[number] + 1]
  }
}

proof fn feeds_cut(text: [u8], padded: [u8], ends: [u32], first: Int) {
  require text.ends_with("\n"), text.is_prefix_of(padded), 0 <= first <= ends.size
  require start_of(ends, first) <= text.size
  require lists(ends[first..], feeds(padded, start_of(ends, first), text.size))
  decreases ends.size - first
  claim is_cut(text, ends, first)

  start = start_of(ends, first)
  if start < text.size {
    rest = text[start..]
    end = start + rest.find_or_end('\n')
    skip_to(padded, start, end, text.size)

    feeds_cut(text, padded, ends, first + 1)
  }
}

// The text has this verdict, these labels and this ending at `start`.
spec fn has_labels(text: [u8], start: Int, verdict: [u8], labels: [u8], ending: [u8]) -> Bool {
  1 <= labels.size <= point_count
    and spelled("", labels).size == images_size(labels.size)
    and appears_at(text, verdict + spelled("", labels) + ending, start)
}

spec fn has_target(
  text: [u8],
  line: Line,
  verdict: [u8],
  target: Images,
  degree: Int,
  ending: [u8],
) -> Bool {
  moves_only(target, degree)
    and has_labels(text, line.start, verdict, labels_of(target, degree), ending)
}

spec fn row(numbers: [u8], at: Int, size: Int) -> [u8] {
  require 0 <= at, 0 <= size, 16 * at + size <= numbers.size

  numbers[16 * at..16 * at + size]
}

spec fn all_listed(
  text: [u8],
  lines: [Line],
  verdict: [u8],
  numbers: [u8],
  degree: Degree,
  ending: [u8],
) -> Bool {
  numbers.size >= 16 * lines.size and every at, line in lines {
    has_labels(text, line.start, verdict, row(numbers, at, degree), ending)
  }
}

// The line ends with the names of this recipe.
spec fn has_names(text: [u8], line: Line, degree: Degree, recipe: [u8]) -> Bool {
  start = line.start + "reachable =".size + images_size(degree)
  start <= line.end <= text.size and text[start..line.end] == spelled("e", kept(recipe, 0))
}

proof fn padding_names_nothing(text: [u8], numbers: [u8], count: Int) {
  require is_reading(text, "e", numbers, count), count <= 16
  claim text == spelled("e", kept(numbers[..16], 0))

  packing.keep_more(numbers, 0, count, 16)
}

proof fn readings_join(text: [u8], split: Int, numbers: [u8], first: Int, second: Int) {
  require 0 <= split <= text.size, 0 <= first <= numbers.size
  require text[..split] == spelled("e", numbers[..first]), not numbers[..first].has(0)
  require is_reading(text[split..], "e", numbers[first..], second)
  claim is_reading(text, "e", numbers, first + second)
}

spec fn is_line(text: [u8], bounds: Line, line: [u8]) -> Bool {
  bounds.start <= bounds.end < text.size
    and text[bounds.end] == '\n'
    and line == text[bounds.start..bounds.end + 1]
    and not line[..line.size - 1].has('\n')
}

proof fn unreachable_is_whole(
  text: [u8],
  bounds: Line,
  line: [u8],
  degree: Degree,
  target: Images,
) {
  require is_line(text, bounds, line), has_target(text, bounds, "unreachable", target, degree, "\n")
  claim calls_unreachable(line, degree, target)

  spelling.spelled_words("", labels_of(target, degree))
}

proof fn every_line_is_read(
  tidy: TidyLines,
  text: [u8],
  degree: Degree,
  ends: [u32],
  lines: [Line],
) {
  spec front = tidy.reachable.size

  require text.is_prefix_of(tidy.text),
    is_cut(text, ends, 0),
    every end in ends { tidy.text.get(end) == '\n' }
  require lines.size == ends.size,
    front + tidy.unreachable.size == lines.size,
    tidy.recipes.size == front
  require every number in 0..ends.size { is_placed(tidy.text, ends, lines, number) }
  require every at, target in tidy.reachable {
    has_target(tidy.text, lines[at], "reachable", target, degree, " =")
  }

  require every at, recipe in tidy.recipes { has_names(tidy.text, lines[at], degree, recipe) }
  require every at, target in tidy.unreachable {
    has_target(tidy.text, lines[front + at], "unreachable", target, degree, "\n")
  }

  require ends.is_prefix_of(tidy.line_ends)

  claim tidy.holds_all(lines_in(text), degree)

  prove every number, line in lines_in(text) {
    tidy.target_on(number) is some(target) and tidy.holds(line, degree, target)
  } by {
    at = place_of(tidy.text, ends, number)
    if at >= front {
      unreachable_is_whole(tidy.text, lines[at], line, degree, tidy.unreachable[at - front])
    }
  }
}
