// Reads a batch of *tidy* lines about targets, which is how `certify` writes them: with single
// spaces, a line feed, and a recipe of at most sixteen entries, none of them inverted.
import masks
import ./arrangement { point_count, unmoved }
import ./lookup { Images, ShortRecipe }
import ./window { images_size, read_labels, read_names, window_size }

// The lists are reused from one batch to the next.
pub type TidyLines {
  pub readonly reachable: List<Images> = [],
  pub readonly recipes: List<ShortRecipe> = [],
  pub unreachable: List<Images> = [],

  text: List<u8> = [],  // A copy, with room to read past its end.
  line_ends: List<u32> = [],
  lines: List<Line> = [],

  // Sixteen for each line. They're written in overlapping parts, which are slow to load at once.
  numbers: List<u8> = [],
}

// Where a line's first byte and its line feed are.
data Line { start: u32, end: u32 }

// Reading a line never looks further than this.
const line_room = 4 * window_size

type Degree = Int where 1 <= it <= point_count

pub fn TidyLines.new() -> TidyLines { TidyLines {} }

// Returns false if any line isn't tidy. It doesn't test whether a line repeats a point.
pub fn TidyLines.read(edit self, text: [u8], degree: Degree) -> Bool {
  if not text.ends_with("\n") or text.size > u32.max_value() - line_room { return false }
  @text.clear()
  @text.extend(text)
  @text.grow_by(line_room, 0)

  count = find_line_ends(@text[..text.size.round_up(window_size)], edit @line_ends)
  @lines.grow_to(count, Line { start: 0, end: 0 })
  @numbers.grow_to(16 * count + 2 * window_size, 0)
  reachable_count = sort_lines(@text, @line_ends[..count], edit @lines[..count])
  resize(edit @reachable, reachable_count, unmoved.images)
  resize(edit @recipes, reachable_count, [0; 16])
  resize(edit @unreachable, count - reachable_count, unmoved.images)

  list_unreachable(@text, @lines[reachable_count..count], degree, edit @numbers)
    and to_images(@numbers, degree, edit @unreachable)
    and list_reachable(@text, @lines[..reachable_count], degree, edit @numbers)
    and to_images(@numbers, degree, edit @reachable)
    and read_recipes(@text, @lines[..reachable_count], degree, edit @numbers, edit @recipes)
}

fn resize<T: Copy>(edit items: List<T>, size: Size, filler: T) {
  from filler

  items.truncate(size)
  items.grow_to(size, filler)
}

// Lists where the line feeds are, and returns their number.
simd fn find_line_ends(text: [u8], edit ends: List<u32>) -> Size {
  require text.size <= u32.max_value() - window_size

  var count: Size = 0
  for block in 0..text.size / window_size {
    at = block * window_size
    if ends.size < count + window_size { ends.grow_by(ends.size + window_size, 0) }
    edit out = ends[count..][..window_size]
    var found = masks.bitmask_x64(k => text[at + k] == '\n')
    found_count = found.count_ones()

    // Two are always written, to save an unpredictable branch.
    for k in 0..2 { out[k] = u32(at + take_first(edit found)) }
    for k in 2..found_count { out[k] = u32(at + take_first(edit found)) }
    count += found_count
  }

  count
}

inline fn take_first(edit mask: u64) -> Int {
  masks.first_set_bit(replace(edit mask, masks.clear_first_set_bit(mask)))
}

// Puts the lines that start with "r" at the front, and returns their number. To save a branch, each
// line is written at both ends of the gap, and one of them keeps it.
fn sort_lines(text: [u8], ends: [u32], edit lines: [Line]) -> Size {
  require lines.size == ends.size

  var count: Size = 0, start: u32 = 0
  for at, end in ends {
    lines[count] = Line { start, end }
    lines[lines.size - 1 - (at - count)] = Line { start, end }
    count += Int(text[start] == 'r')
    start = end + 1
  }

  count
}

simd fn list_reachable(text: [u8], lines: [Line], degree: Degree, edit numbers: [u8]) -> Bool {
  list_labels(text, lines, "reachable ", degree, " =", edit numbers)
}

simd fn list_unreachable(text: [u8], lines: [Line], degree: Degree, edit numbers: [u8]) -> Bool {
  list_labels(text, lines, "unreachable ", degree, "\n", edit numbers)
}

// Returns whether each line starts with the verdict, `degree` numbers, and the ending.
inline fn list_labels(
  text: [u8],
  lines: [Line],
  verdict: [u8],
  degree: Degree,
  ending: [u8],
  edit numbers: [u8],
) -> Bool {
  require numbers.size >= 16 * lines.size + window_size

  size = images_size(degree)
  for at, bounds in lines {
    line = text[bounds.start..Int(bounds.start) + line_room]
    is_tidy = line[..verdict.size] == verdict
      and line[verdict.size - 1 + size..][..ending.size] == ending
      and read_labels(line[verdict.size - 1..], size, edit numbers[16 * at..]) == degree
    if not is_tidy { return false }
  }

  true
}

// Takes the first `degree` of each sixteen numbers. Returns whether all were from 1 to 16.
simd fn to_images(numbers: [u8], degree: Degree, edit targets: [Images]) -> Bool {
  require numbers.size >= 16 * targets.size

  var highest = [u8(0); 16]
  for at in 0..targets.size {
    var images = [u8(0); 16]
    for k in 0..16 { images[k] = numbers[16 * at + k] }
    for k in 0..16 {
      images[k] = if u8(k) < u8(degree) { images[k] -% 1 } else { u8(k) }
    }

    for k in 0..16 { highest[k] = max(highest[k], images[k]) }
    for k in 0..16 { targets[at][k] = images[k] & 15 }
  }

  highest.all(image => image < point_count)
}

// Returns whether each line has only names after its "=".
simd fn read_recipes(
  text: [u8],
  lines: [Line],
  degree: Degree,
  edit numbers: [u8],
  edit recipes: [ShortRecipe],
) -> Bool {
  require numbers.size >= 16 * lines.size + 2 * window_size, recipes.size == lines.size

  from = "reachable =".size + images_size(degree)
  for at, bounds in lines {
    names = text[bounds.start..Int(bounds.start) + line_room][from..]
    size = Int(bounds.end) - bounds.start - from
    edit out = numbers[16 * at..][..2 * window_size]
    count = if 0 <= size < window_size {
      read_names(names, size, edit out)
    } else {
      read_long(names, size, edit out)
    }

    if count is not some(0..=16) { return false }
  }

  for at in 0..recipes.size { recipes[at].copy_from(numbers[16 * at..][..16]) }
  true
}

// Reads names that take two windows.
simd fn read_long(text: [u8], size: Int, edit out: [u8]) -> Size? {
  split = try text[..window_size].find_last(' ')
  if size - split >= window_size { return none }
  count = try read_names(text, split, edit out)
  count + try read_names(text[split..], size - split, edit out[count..])
}
