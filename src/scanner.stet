// Reads many lines of targets at once, with vector code.
//
// One pass finds the numbers, and marks those that begin a line. The next packs them together, and
// the last cuts them into permutations. None branches on where a number or a line ends, so any
// spacing is read equally fast.
import masks
import ./input
import ./permutation { Degree, Permutation, Point, has_every_point, identity, max_points }

// It's kept from one text to the next, so that its lists are reused.
pub type Scanner {
  slots: List<u8> = [],
  numbers: List<u8> = [],
  permutations: List<Permutation> = [],
  count: Size = 0,
}

pub fn Scanner.new() -> Scanner { Scanner {} }

// The targets that the latest scan found.
pub fn Scanner.targets(self) -> [Permutation] { @permutations[..@count] }

// Reads whole lines, and returns how many line feeds they have. Returns none unless each line is
// blank or a permutation, with no comment and no number of more than two digits.
pub fn Scanner.scan(edit self, text: [u8], degree: Degree) -> Int? {
  tested claim if result is some(line_feeds) {
    line_feeds == text.count(byte => byte == '\n')
      and plain_targets(text, degree) == @targets().list()
      and every target in @targets() { has_every_point(target) }
  }

  @numbers.grow_to(text.size / 2 + 2 * block_size, 0)
  @slots.grow_to(@numbers.size, 0)
  progress = fill_slots(text, edit @slots)
  number_count = pack_slots(@slots[..text.size.round_up(block_size) / 2], edit @numbers)
  if progress.strays != 0 or number_count % degree != 0 { return none }

  // The last target is repeated, to fill its block.
  @count = number_count / degree
  padded_count = @count.round_up(per_block)
  for line in @count..padded_count {
    @numbers.copy_items(number_count - degree, line * degree, degree)
  }

  @permutations.grow_to(padded_count, identity)
  is_valid = cut_permutations(@numbers, degree, edit @permutations[..padded_count])
  if is_valid { progress.line_feeds } else { none }
}

// What the plain reader makes of the lines, or none if it rejects one.
fn plain_targets(text: [u8], degree: Degree) -> List<Permutation>? {
  lines = text.split('\n').filter_map(line => input.content(line))
  lines.map(line => input.parse_permutation(line, degree)) catch _ { none }
}

const block_size = 64
const zeros = [u8(0); block_size]

// Added to the first number of a line. No number of two digits is this large.
const line_mark: u8 = 128

// An empty slot. It has every bit set, so `&` picks a pair's number.
const no_number: u8 = 255

// What the first pass carries from one block of text to the next.
data Progress {
  line_feeds: Int = 0,
  strays: u64 = 0,       // Not zero once there's been an unexpected byte, or a third digit.
  last_digits: u64 = 0,  // A bit for each digit in the last block.
  new_line: u64 = 1,     // 1 if the line has had no digit yet.
}

// Two numbers can't start side by side, so each pair of bytes needs only one slot.
simd fn fill_slots(text: [u8], edit slots: [u8]) -> Progress {
  var progress = Progress {}, at: Size = 0
  while at + block_size < text.size {
    progress.add_block(text[at..][..block_size + 1], edit slots[at / 2..][..block_size / 2])
    at += block_size
  }

  var last = [u8(' '); block_size + 1]
  last[..text.size - at].copy_from(text[at..])
  progress.add_block(last, edit slots[at / 2..][..block_size / 2])
  progress
}

// Each blank byte is at the index of its low four bits.
const blanks: [u8; 16] = [' ', 0, 0, 0, 0, 0, 0, 0, 0, '\t', '\n', 0, 0, '\r', 0, 0]
const tens: [u8; 16] = [0, 10, 20, 30, 40, 50, 60, 70, 80, 90, 0, 0, 0, 0, 0, 0]

// Fills a block's slots. The text has one more byte, where the block's last number may end.
inline fn Progress.add_block(edit self, text: [u8], edit slots: [u8]) {
  require text.size == block_size + 1, slots.size == block_size / 2

  // Any byte but a digit wraps to 10 or more.
  var here = zeros, next = zeros
  for k in 0..block_size { (here[k], next[k]) = (text[k] -% '0', text[k + 1] -% '0') }
  digits = masks.bitmask_x64(k => here[k] < 10)
  after_digits = (digits <<% 1) | (@last_digits >> 63)
  third_digits = digits & after_digits & ((digits <<% 2) | (@last_digits >> 62))
  spaces = masks.bitmask_x64(k => blanks[Int(text[k] & 15)] == text[k])
  line_feeds = masks.bitmask_x64(k => text[k] == '\n')
  @strays |= ~(digits | spaces) | third_digits
  @last_digits = digits
  @line_feeds += line_feeds.count_ones()

  // The sum carries each line feed's bit along the blanks, as far as the next digit.
  carried = ~digits +% (line_feeds | @new_line)
  @new_line = u64(Int(carried < ~digits))

  starts = digits & ~after_digits
  var values = zeros
  for k in 0..block_size {
    number = if next[k] < 10 { tens[Int(here[k] & 15)] +% next[k] } else { here[k] }
    marked = if (carried >> k) & 1 == 1 { number +% line_mark } else { number }
    values[k] = if (starts >> k) & 1 == 1 { marked } else { no_number }
  }

  for k in 0..block_size / 2 { slots[k] = values[2 * k] & values[2 * k + 1] }
}

// For each mask of eight bits, the positions of those that are set.
const set_bits = all_set_bits()

fn all_set_bits() -> [[u8; 16]; 256] {
  var rows = [[u8(0); 16]; 256]
  for mask in 0..256 {
    for at, bit in identity.filter(bit => (mask >> bit) & 1 == 1) { rows[mask][at] = bit }
  }

  rows
}

// Copies the slots that hold numbers, and returns how many do. It may write past them.
simd fn pack_slots(slots: [u8], edit numbers: [u8]) -> Size {
  var count: Size = 0
  for group in 0..slots.size / 32 {
    from = slots[32 * group..][..32]
    filled = ~masks.bitmask_x32(k => from[k] == no_number)
    edit out = numbers[count..count + 48]
    var size = 0
    for part in 0..4 {
      mask = u8.wrap(filled >> (8 * part))
      var eight = [u8(0); 16], packed = [u8(0); 16]
      for k in 0..16 { eight[k] = from[8 * part + k % 8] }
      for k in 0..16 { packed[k] = eight[Int(set_bits[Int(mask)][k] & 15)] }
      for k in 0..16 { out[size + k] = packed[k] }
      size += mask.count_ones()
    }

    count += size
  }

  count
}

const per_block = block_size / max_points

// A point's bit, in the low and the high byte of a set of points.
const low_bits: [u8; 16] = [1, 2, 4, 8, 16, 32, 64, 128, 0, 0, 0, 0, 0, 0, 0, 0]
const high_bits: [u8; 16] = [0, 0, 0, 0, 0, 0, 0, 0, 1, 2, 4, 8, 16, 32, 64, 128]

// Makes each permutation from the next `degree` numbers. Returns whether those always had each
// point once, with a line's mark on just the first.
simd fn cut_permutations(numbers: [u8], degree: Degree, edit permutations: [Permutation]) -> Bool {
  var lowest = zeros, listed = zeros, fixed = zeros
  for k in 0..block_size {
    point = u8(k % max_points)
    lowest[k] = if point == 0 { line_mark + 1 } else { 1 }
    listed[k] = if point < u8(degree) { 255 } else { 0 }
    fixed[k] = point & ~listed[k]
  }

  var highest = zeros, always_seen = [u8(255); block_size]
  for block in 0..permutations.size / per_block {
    lines = numbers[block * per_block * degree..][..block_size]
    var images = zeros, low = zeros, high = zeros, seen = zeros, points = [Point(0); block_size]
    for k in 0..16 { images[k] = lines[k] }
    for k in 0..16 { images[16 + k] = lines[degree + k] }
    for k in 0..16 { images[32 + k] = lines[2 * degree + k] }
    for k in 0..16 { images[48 + k] = lines[3 * degree + k] }
    for k in 0..block_size {
      // A 0, or a first number with no mark, wraps to more than any point.
      image = ((images[k] -% lowest[k]) & listed[k]) | fixed[k]
      highest[k] = max(highest[k], image)
      points[k] = image & 15
      (low[k], high[k]) = (low_bits[Int(image & 15)], high_bits[Int(image & 15)])
    }

    edit out = permutations[block * per_block..][..per_block]
    for line in 0..per_block {
      for k in 0..16 { out[line][k] = points[16 * line + k] }
    }

    // Half of a permutation's lanes gather the low byte of its set, and half the high byte.
    for k in 0..block_size {
      seen[k] = if k & 8 == 0 { low[k] | low[k ^ 8] } else { high[k] | high[k ^ 8] }
    }

    seen = merged(merged(merged(seen, 4), 2), 1)
    for k in 0..block_size { always_seen[k] &= seen[k] }
  }

  masks.bitmask_x64(k => highest[k] >= max_points or always_seen[k] != 255) == 0
}

inline fn merged(sets: [u8; block_size], distance: Int) -> [u8; block_size] {
  var unions = sets
  for k in 0..block_size { unions[k] = sets[k] | sets[k ^ distance] }
  unions
}
