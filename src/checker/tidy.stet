// Reads a batch of *tidy* lines about targets. Those have single spaces, a line feed, and a recipe
// of at most sixteen entries, none of them inverted. `certify` writes them so without `--words`.
// With it, recipes name generators, and their batches are left for the plain parser.
part proofs/tidy

import masks
import ./arrangement { point_count, unmoved }
import ./lookup { Images, ShortRecipe }
import ./proofs/packing { kept }
import ./spelling { calls_reachable, calls_unreachable, labels_of, moves_only, spelled }
import ./statement { lines_in }
import ./window { images_size, is_reading, read_labels, read_names, window_size }

// The lists are reused from one batch to the next.
pub type TidyLines {
  pub readonly reachable: List<Images> = [],
  pub readonly recipes: List<ShortRecipe> = [],
  pub unreachable: List<Images> = [],

  text: List<u8> = [],  // A copy, with room to read past its end.
  line_ends: List<u32> = [],
  lines: List<Line> = [],

  // Sixteen for each line. They're written in overlapping parts, which are slow to load at once.
  numbers: List<u8> = [],
}

// Where a line's first byte and its line feed are.
data Line { start: u32, end: u32 }

// Reading a line never looks further than this.
const line_room = 4 * window_size

type Degree = Int where 1 <= it <= point_count

pub fn TidyLines.new() -> TidyLines { TidyLines {} }

// The target is one of these, and the line is its spelling, with its recipe if it has one.
pub spec fn TidyLines.holds(self, line: [u8], degree: Int, target: Images) -> Bool {
  (any at, listed in @reachable {
    listed == target and at < @recipes.size and calls_reachable(line, degree, target, @recipes[at])
  }) or (@unreachable.has(target) and calls_unreachable(line, degree, target))
}

// The target that was read from the line with this number, counting from 0.
pub spec fn TidyLines.target_on(self, number: Int) -> Images? {
  sorted = @reachable + @unreachable
  if not (0 <= number < sorted.size <= @line_ends.size) { return none }
  sorted[place_of(@text, @line_ends[..sorted.size], number)]
}

pub spec fn TidyLines.holds_all(self, lines: [[u8]], degree: Int) -> Bool {
  every number, line in lines {
    @target_on(number) is some(target) and @holds(line, degree, target)
  }
}

pub spec fn reachable_count(lines: [[u8]]) -> Int { lines.count(line => line.first() == 'r') }

// Returns false if any line isn't tidy. It doesn't test whether a line repeats a point.
pub fn TidyLines.read(edit self, text: [u8], degree: Degree) -> Bool {
  // No line is skipped or misread, and none is made up.
  claim if result { @holds_all(lines_in(text), degree) }
  claim if result { @reachable.size == reachable_count(lines_in(text)) }
  claim if result { @reachable.size + @unreachable.size == lines_in(text).size }

  if not text.ends_with("\n") or text.size > u32.max_value() - line_room { return false }
  (count, front) = @find_lines(text)
  spec (ends, lines) = (@line_ends[..count], @lines[..count])
  @numbers.grow_to(16 * count + 2 * window_size, 0)
  resize(edit @reachable, front, unmoved.images)
  resize(edit @recipes, front, [0; 16])
  resize(edit @unreachable, count - front, unmoved.images)

  are_tidy = read_unreachable(@text, @lines[front..count], degree, edit @numbers, edit @unreachable)
    and read_reachable(@text, @lines[..front], degree, edit @numbers, edit @reachable)
    and read_recipes(@text, @lines[..front], degree, edit @numbers, edit @recipes)
  proof if are_tidy { every_line_is_read(self, text, degree, ends, lines) }
  are_tidy
}

// The targets of the batch that has just been read, in the order of its lines.
pub fn TidyLines.targets(self) -> List<Images> {
  claim result.size == @reachable.size + @unreachable.size
  claim every number, target in result { @target_on(number) == target }

  sorted = @reachable + @unreachable
  var targets = List.filled(sorted.size, unmoved.images), count: Size = 0, start: u32 = 0
  ends = @line_ends[..sorted.size]
  for at, end in ends {
    invariant count == front_count(@text, ends, at), start == start_of(ends, at)

    is_in_front = @text[start] == 'r'
    targets[at] = sorted[if is_in_front { count } else { sorted.size - 1 - (at - count) }]
    count += Int(is_in_front)
    start = end + 1
  }

  targets
}

// Copies the text, and sorts its lines. Returns how many there are, and how many start with "r".
fn TidyLines.find_lines(edit self, text: [u8]) -> (Size, Size) {
  proved require text.ends_with("\n")
  claim text.is_prefix_of(@text), result.1 == reachable_count(lines_in(text))
  claim result.1 <= result.0 <= min(@line_ends.size, @lines.size)
  claim is_cut(text, @line_ends[..result.0], 0)
  claim every end in @line_ends[..result.0] { @text.get(end) == '\n' }
  claim every line in @lines[..result.1] { @text.get(line.end) == '\n' }
  claim every number in 0..result.0 {
    is_placed(@text, @line_ends[..result.0], @lines[..result.0], number)
  }

  @text.clear()
  @text.extend(text)
  @text.grow_by(line_room, 0)

  count = find_line_ends(@text, text.size.ceil_div(window_size), edit @line_ends)
  proof {
    searched = text.size.ceil_div(window_size) * window_size
    feeds_join(@text, 0, text.size, searched)
    skip_to(@text, text.size, searched, searched)
    feeds_cut(text, @text, @line_ends[..count], 0)
  }

  @lines.grow_to(count, Line { start: 0, end: 0 })
  (count, sort_lines(@text, @line_ends[..count], edit @lines[..count]))
}

fn resize<T: Copy>(edit items: List<T>, size: Size, filler: T) {
  from filler

  items.truncate(size)
  items.grow_to(size, filler)
}

// Lists where the line feeds are in the first few windows, and returns their number.
simd fn find_line_ends(text: [u8], window_count: Size, edit ends: List<u32>) -> Size {
  require window_count * window_size <= min(text.size, u32.max_value() - window_size)
  claim result <= ends.size and lists(ends[..result], feeds(text, 0, window_count * window_size))

  var count: Size = 0
  for block in 0..window_count {
    at = block * window_size
    if ends.size < count + window_size { ends.grow_by(ends.size + window_size, 0) }
    found = masks.bitmask_x64(k => text[at + k] == '\n')
    proof bits_are_feeds(text, at, found, 0)
    proof feeds_join(text, 0, at, at + window_size)
    count += list_bits(found, at, edit ends[count..][..window_size])
  }

  count
}

// Writes the positions of a mask's bits, counting from `at`, and returns how many there are.
inline fn list_bits(mask: u64, at: Int, edit out: [u32]) -> Int {
  require out.size == window_size, 0 <= at <= u32.max_value() - window_size
  spec all = bits_of(mask, at)
  claim 0 <= result <= window_size and lists(out[..result], all)

  var found = mask
  count = mask.count_ones()
  proof bits_are_counted(mask, at)

  // Two are always written, to save an unpredictable branch.
  for k in 0..2 {
    invariant bits_of(found, at) == all[min(k, count)..],
      every done in 0..min(k, count) { out[done] == all[done] }

    out[k] = u32(at + take_first(edit found))
  }

  for k in 2..count {
    invariant bits_of(found, at) == all[min(k, count)..],
      every done in 0..min(k, count) { out[done] == all[done] }

    out[k] = u32(at + take_first(edit found))
  }

  count
}

inline fn take_first(edit mask: u64) -> Int {
  masks.first_set_bit(replace(edit mask, masks.clear_first_set_bit(mask)))
}

// Puts the lines that start with "r" at the front, and returns their number. To save a branch, each
// line is written at both ends of the gap, and one of them keeps it.
fn sort_lines(text: [u8], ends: [u32], edit lines: [Line]) -> Size {
  require lines.size == ends.size
  claim result == front_count(text, ends, ends.size)
  claim every number in 0..ends.size { is_placed(text, ends, lines, number) }
  claim every line in lines[..result] { ends.has(line.end) }

  var count: Size = 0, start: u32 = 0
  for at, end in ends {
    invariant count == front_count(text, ends, at), start == start_of(ends, at)
    invariant every number in 0..at {
      is_placed(text, ends, lines, number)
        and not (count <= place_of(text, ends, number) < lines.size - (at - count))
    }

    lines[count] = Line { start, end }
    lines[lines.size - 1 - (at - count)] = Line { start, end }
    count += Int(text[start] == 'r')
    start = end + 1
  }

  count
}

fn read_reachable(
  text: [u8],
  lines: [Line],
  degree: Degree,
  edit numbers: [u8],
  edit targets: [Images],
) -> Bool {
  require targets.size == lines.size
  claim if result {
    every at, target in targets {
      has_target(text, lines[at], "reachable", target, degree, " =")
    }
  }

  list_reachable(text, lines, degree, edit numbers) and to_images(numbers, degree, edit targets)
}

fn read_unreachable(
  text: [u8],
  lines: [Line],
  degree: Degree,
  edit numbers: [u8],
  edit targets: [Images],
) -> Bool {
  require targets.size == lines.size
  claim if result {
    every at, target in targets {
      has_target(text, lines[at], "unreachable", target, degree, "\n")
    }
  }

  list_unreachable(text, lines, degree, edit numbers) and to_images(numbers, degree, edit targets)
}

simd fn list_reachable(text: [u8], lines: [Line], degree: Degree, edit numbers: [u8]) -> Bool {
  claim if result { all_listed(text, lines, "reachable", numbers, degree, " =") }

  list_labels(text, lines, "reachable", degree, " =", edit numbers)
}

simd fn list_unreachable(text: [u8], lines: [Line], degree: Degree, edit numbers: [u8]) -> Bool {
  claim if result {
    all_listed(text, lines, "unreachable", numbers, degree, "\n")
  }

  list_labels(text, lines, "unreachable", degree, "\n", edit numbers)
}

// Returns whether each line starts with the verdict, `degree` numbers, and the ending.
inline fn list_labels(
  text: [u8],
  lines: [Line],
  verdict: [u8],
  degree: Degree,
  ending: [u8],
  edit numbers: [u8],
) -> Bool {
  require numbers.size >= 16 * lines.size + window_size
  proved require ending.first() is some(' ' | '\n')
  claim if result { all_listed(text, lines, verdict, numbers, degree, ending) }

  for at, bounds in lines {
    if not list_line(text, bounds.start, verdict, degree, ending, edit numbers[16 * at..]) {
      return false
    }
  }

  true
}

inline fn list_line(
  text: [u8],
  start: u32,
  verdict: [u8],
  degree: Degree,
  ending: [u8],
  edit out: [u8],
) -> Bool {
  require out.size >= window_size
  proved require ending.first() is some(' ' | '\n')
  claim if result { has_labels(text, start, verdict, out[..degree], ending) }

  size = images_size(degree)
  line = text[start..Int(start) + line_room]
  line[..verdict.size] == verdict
    and line[verdict.size + size..][..ending.size] == ending
    and read_labels(line[verdict.size..], size, edit out) == degree
}

// Takes the first `degree` of each sixteen numbers. Returns whether all were from 1 to 16.
simd fn to_images(numbers: [u8], degree: Degree, edit targets: [Images]) -> Bool {
  require numbers.size >= 16 * targets.size
  claim if result {
    every at, target in targets {
      moves_only(target, degree) and labels_of(target, degree) == row(numbers, at, degree)
    }
  }

  var highest = [u8(0); 16]
  for at in 0..targets.size {
    invariant every done in 0..at {
      every k in 0..16 {
        highest[k] >= point_count
          or targets[done][k] + 1 == if k < degree { Int(numbers[16 * done + k]) } else { k + 1 }
      }
    }

    var images = [u8(0); 16]
    for k in 0..16 { images[k] = numbers[16 * at + k] }
    for k in 0..16 {
      images[k] = if u8(k) < u8(degree) { images[k] -% 1 } else { u8(k) }
    }

    for k in 0..16 { highest[k] = max(highest[k], images[k]) }
    for k in 0..16 { targets[at][k] = images[k] & 15 }
  }

  highest.all(image => image < point_count)
}

// Returns whether each line has only names after its "=".
simd fn read_recipes(
  text: [u8],
  lines: [Line],
  degree: Degree,
  edit numbers: [u8],
  edit recipes: [ShortRecipe],
) -> Bool {
  require numbers.size >= 16 * lines.size + 2 * window_size, recipes.size == lines.size
  proved require every line in lines { text.get(line.end) == '\n' }
  claim if result {
    every at, recipe in recipes { has_names(text, lines[at], degree, recipe) }
  }

  for at, bounds in lines {
    invariant every done in 0..at { has_names(text, lines[done], degree, row(numbers, done, 16)) }

    if not read_recipe(text, bounds, degree, edit numbers[16 * at..][..2 * window_size]) {
      return false
    }
  }

  for at in 0..recipes.size { recipes[at].copy_from(numbers[16 * at..][..16]) }

  true
}

inline fn read_recipe(text: [u8], bounds: Line, degree: Degree, edit out: [u8]) -> Bool {
  require out.size == 2 * window_size
  proved require text.get(bounds.end) == '\n'
  claim if result { has_names(text, bounds, degree, out[..16]) }

  from = "reachable =".size + images_size(degree)
  names = text[bounds.start..Int(bounds.start) + line_room][from..]
  size = Int(bounds.end) - bounds.start - from
  found = if 0 <= size < window_size {
    read_names(names, size, edit out)
  } else {
    read_long(names, size, edit out)
  }

  proof if found is some(count) and count <= 16 { padding_names_nothing(names[..size], out, count) }

  found is some(0..=16)
}

// Reads names that take two windows.
simd fn read_long(text: [u8], size: Int, edit out: [u8]) -> Size? {
  proved require (text.get(size) else '\n') == '\n'
  claim if result is some(count) {
    0 <= size <= text.size and is_reading(text[..size], "e", out, count)
  }

  split = try text[..window_size].find_last(' ')
  if size - split >= window_size { return none }
  first = try read_names(text, split, edit out)
  second = try read_names(text[split..], size - split, edit out[first..])
  proof readings_join(text[..size], split, out, first, second)
  first + second
}
