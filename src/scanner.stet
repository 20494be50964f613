// Reads many lines of targets at once, with vector code.
//
// One pass finds the numbers, and marks those that begin a line. The next packs them together, and
// the last cuts them into permutations. None branches on where a number or a line ends, so any
// spacing is read equally fast.
part proofs/cutting

import masks
import ./input
import ./permutation {
  Degree, Permutation, Point, has_every_point, identity, is_permutation_of, max_points,
}

// It's kept from one text to the next, so that its lists are reused.
pub type Scanner {
  slots: List<u8> = [],
  numbers: List<u8> = [],
  permutations: List<Permutation> = [],
  count: Size = 0,
}

pub fn Scanner.new() -> Scanner { Scanner {} }

// The targets that the latest scan found.
pub fn Scanner.targets(self) -> [Permutation] { @permutations[..@count] }

// Reads whole lines, and returns how many line feeds they have. Returns none unless each line is
// blank or a permutation, with no comment and no number of more than two digits.
pub fn Scanner.scan(edit self, text: [u8], degree: Degree) -> Int? {
  claim if result is not none {
    @count <= @permutations.size
      and every target in @targets() { is_permutation_of(target, degree) }
  }

  tested claim if result is some(line_feeds) {
    line_feeds == text.count(byte => byte == '\n')
      and plain_targets(text, degree) == @targets().list()
  }

  @numbers.grow_to(text.size / 2 + 2 * block_size, 0)
  @slots.grow_to(@numbers.size, 0)
  progress = fill_slots(text, edit @slots)
  number_count = pack_slots(@slots[..text.size.round_up(block_size) / 2], edit @numbers)
  if progress.strays != 0 or number_count % degree != 0 { return none }

  // The last target is repeated, to fill its block.
  @count = number_count / degree
  padded_count = @count.round_up(per_block)
  for line in @count..padded_count {
    @numbers.copy_items(number_count - degree, line * degree, degree)
  }

  @permutations.grow_to(padded_count, identity)
  is_valid = cut_permutations(@numbers, degree, edit @permutations[..padded_count])
  if is_valid { progress.line_feeds } else { none }
}

// What the plain reader makes of the lines, or none if it rejects one.
fn plain_targets(text: [u8], degree: Degree) -> List<Permutation>? {
  lines = text.split('\n').filter_map(line => input.content(line))
  lines.map(line => input.parse_permutation(line, degree)) catch _ { none }
}

const block_size = 64
const zeros = [u8(0); block_size]

// Added to the first number of a line. No number of two digits is this large.
const line_mark: u8 = 128

// An empty slot. It has every bit set, so `&` picks a pair's number.
const no_number: u8 = 255

// What the first pass carries from one block of text to the next.
data Progress {
  line_feeds: Int = 0,
  strays: u64 = 0,       // Not zero once there's been an unexpected byte, or a third digit.
  last_digits: u64 = 0,  // A bit for each digit in the last block.
  new_line: u64 = 1,     // 1 if the line has had no digit yet.
}

// Two numbers can't start side by side, so each pair of bytes needs only one slot.
simd fn fill_slots(text: [u8], edit slots: [u8]) -> Progress {
  var progress = Progress {}, at: Size = 0
  while at + block_size < text.size {
    progress.add_block(text[at..][..block_size + 1], edit slots[at / 2..][..block_size / 2])
    at += block_size
  }

  var last = [u8(' '); block_size + 1]
  last[..text.size - at].copy_from(text[at..])
  progress.add_block(last, edit slots[at / 2..][..block_size / 2])
  progress
}

// Each blank byte is at the index of its low four bits.
const blanks: [u8; 16] = [' ', 0, 0, 0, 0, 0, 0, 0, 0, '\t', '\n', 0, 0, '\r', 0, 0]
const tens: [u8; 16] = [0, 10, 20, 30, 40, 50, 60, 70, 80, 90, 0, 0, 0, 0, 0, 0]

// Fills a block's slots. The text has one more byte, where the block's last number may end.
inline fn Progress.add_block(edit self, text: [u8], edit slots: [u8]) {
  require text.size == block_size + 1, slots.size == block_size / 2

  // Any byte but a digit wraps to 10 or more.
  var here = zeros, next = zeros
  for k in 0..block_size { (here[k], next[k]) = (text[k] -% '0', text[k + 1] -% '0') }
  digits = masks.bitmask_x64(k => here[k] < 10)
  after_digits = (digits <<% 1) | (@last_digits >> 63)
  third_digits = digits & after_digits & ((digits <<% 2) | (@last_digits >> 62))
  spaces = masks.bitmask_x64(k => blanks[Int(text[k] & 15)] == text[k])
  line_feeds = masks.bitmask_x64(k => text[k] == '\n')
  @strays |= ~(digits | spaces) | third_digits
  @last_digits = digits
  @line_feeds += line_feeds.count_ones()

  // The sum carries each line feed's bit along the blanks, as far as the next digit.
  carried = ~digits +% (line_feeds | @new_line)
  @new_line = u64(Int(carried < ~digits))

  starts = digits & ~after_digits
  var values = zeros
  for k in 0..block_size {
    number = if next[k] < 10 { tens[Int(here[k] & 15)] +% next[k] } else { here[k] }
    marked = if (carried >> k) & 1 == 1 { number +% line_mark } else { number }
    values[k] = if (starts >> k) & 1 == 1 { marked } else { no_number }
  }

  for k in 0..block_size / 2 { slots[k] = values[2 * k] & values[2 * k + 1] }
}

// For each mask of eight bits, the positions of those that are set.
const set_bits = all_set_bits()

fn all_set_bits() -> [[u8; 16]; 256] {
  var rows = [[u8(0); 16]; 256]
  for mask in 0..256 {
    for at, bit in identity.filter(bit => (mask >> bit) & 1 == 1) { rows[mask][at] = bit }
  }

  rows
}

// Copies the slots that hold numbers, and returns how many do. It may write past them.
simd fn pack_slots(slots: [u8], edit numbers: [u8]) -> Size {
  var count: Size = 0
  for group in 0..slots.size / 32 {
    from = slots[32 * group..][..32]
    filled = ~masks.bitmask_x32(k => from[k] == no_number)
    edit out = numbers[count..count + 48]
    var size = 0
    for part in 0..4 {
      mask = u8.wrap(filled >> (8 * part))
      var eight = [u8(0); 16], packed = [u8(0); 16]
      for k in 0..16 { eight[k] = from[8 * part + k % 8] }
      for k in 0..16 { packed[k] = eight[Int(set_bits[Int(mask)][k] & 15)] }
      for k in 0..16 { out[size + k] = packed[k] }
      size += mask.count_ones()
    }

    count += size
  }

  count
}

const per_block = block_size / max_points

// A point's bit, in the low and the high byte of a set of points.
const low_bits: [u8; 16] = [1, 2, 4, 8, 16, 32, 64, 128, 0, 0, 0, 0, 0, 0, 0, 0]
const high_bits: [u8; 16] = [0, 0, 0, 0, 0, 0, 0, 0, 1, 2, 4, 8, 16, 32, 64, 128]

// What turns each lane's number into an image, or fixes its point if that's past the degree.
data Lanes { lowest: [u8; block_size], listed: [u8; block_size], fixed: [u8; block_size] }

inline fn Lanes.new(degree: Degree) -> Lanes {
  claim result.suit(degree)

  var lowest = zeros, listed = zeros, fixed = zeros
  for k in 0..block_size {
    point = u8(k % max_points)
    lowest[k] = if point == 0 { line_mark + 1 } else { 1 }
    listed[k] = if point < u8(degree) { 255 } else { 0 }
    fixed[k] = point & ~listed[k]
  }

  Lanes { lowest, listed, fixed }
}

// What each lane has met so far, which is tested once at the end.
data Doubts { highest: [u8; block_size] = zeros, always_seen: [u8; block_size] = [255; block_size] }

// Makes each permutation from the next `degree` numbers. Returns whether those always had each
// point once, with a line's mark on just the first.
simd fn cut_permutations(numbers: [u8], degree: Degree, edit permutations: [Permutation]) -> Bool {
  proved require permutations.size % per_block == 0
  claim if result {
    every line, target in permutations { is_cut_from(numbers, line * degree, degree, target) }
  }

  lanes = Lanes(degree)
  var doubts = Doubts {}
  for block in 0..permutations.size / per_block {
    invariant if doubts.are_none() {
      every line in 0..block * per_block {
        is_cut_from(numbers, line * degree, degree, permutations[line])
      }
    }

    first = block * per_block
    lanes.cut_block(
      numbers,
      first * degree,
      degree,
      edit permutations[first..][..per_block],
      edit doubts,
    )
    proof if doubts.are_none() {
      prove every line in first..first + per_block {
        is_cut_from(numbers, line * degree, degree, permutations[line])
      } by {
        prove is_cut_from(
          numbers,
          first * degree + (line - first) * degree,
          degree,
          permutations[first..][..per_block][line - first],
        )
      }
    }
  }

  masks.bitmask_x64(k => doubts.highest[k] >= max_points or doubts.always_seen[k] != 255) == 0
}

inline fn Lanes.cut_block(
  self,
  numbers: [u8],
  start: Int,
  degree: Degree,
  edit out: [Permutation],
  edit doubts: Doubts,
) {
  require out.size == per_block
  proved require @suit(degree)
  claim if doubts.are_none() { (old doubts).are_none() }
  claim if doubts.are_none() {
    every line, target in out { is_cut_from(numbers, start + line * degree, degree, target) }
  }

  labels = spread_lines(numbers[start..][..block_size], degree)
  images = @to_images(labels)
  var points = [Point(0); block_size]
  for k in 0..block_size { doubts.highest[k] = max(doubts.highest[k], images[k]) }
  for k in 0..block_size { points[k] = images[k] & 15 }
  store_lines(points, edit out)
  seen = points_seen(points)
  for k in 0..block_size { doubts.always_seen[k] &= seen[k] }
  proof if doubts.are_none() {
    prove every k in 0..block_size {
      seen[k] == 255 and (old doubts).always_seen[k] == 255 and points[k] == images[k]
    }

    prove every line, target in out {
      is_cut_from(numbers, start + line * degree, degree, target)
    } by {
      full_sets_have_every_point(seen, points, line, target)
      prove every k in 0..16 {
        target[k] == image_from(numbers, start + line * degree, degree, k)
      } by {
        lane = 16 * line + k
        lane_has_image(
          self,
          numbers,
          start + line * degree,
          degree,
          lane,
          k,
          labels[lane],
          target[k],
        )
      }
    }
  }
}

inline fn Lanes.to_images(self, labels: [u8; block_size]) -> [u8; block_size] {
  claim every k in 0..block_size { result[k] == @image(k, labels[k]) }

  var images = zeros
  for k in 0..block_size { images[k] = @image(k, labels[k]) }
  images
}

// A 0, or a first number with no mark, wraps to more than any point.
inline fn Lanes.image(self, k: masks.Lane64, label: u8) -> u8 {
  ((label -% @lowest[k]) & @listed[k]) | @fixed[k]
}

// Gives each of four lines sixteen lanes.
inline fn spread_lines(numbers: [u8], degree: Degree) -> [u8; block_size] {
  require numbers.size == block_size
  claim every line in 0..per_block {
    every k in 0..16 { result[16 * line + k] == numbers[line * degree + k] }
  }

  var labels = zeros
  for k in 0..16 { labels[k] = numbers[k] }
  for k in 0..16 { labels[16 + k] = numbers[degree + k] }
  for k in 0..16 { labels[32 + k] = numbers[2 * degree + k] }
  for k in 0..16 { labels[48 + k] = numbers[3 * degree + k] }
  labels
}

inline fn store_lines(points: [Point; block_size], edit out: [Permutation]) {
  require out.size == per_block
  claim every line in 0..per_block {
    every k in 0..16 { out[line][k] == points[16 * line + k] }
  }

  for line in 0..per_block {
    for k in 0..16 { out[line][k] = points[16 * line + k] }
  }
}

// Half of a permutation's lanes gather the low byte of its set of points, and half the high byte.
inline fn points_seen(points: [Point; block_size]) -> [u8; block_size] {
  claim are_sightings(result, points)

  var low = zeros, high = zeros, seen = zeros
  for k in 0..block_size {
    (low[k], high[k]) = (low_bits[Int(points[k])], high_bits[Int(points[k])])
  }

  for k in 0..block_size {
    seen[k] = if k & 8 == 0 { low[k] | low[k ^ 8] } else { high[k] | high[k ^ 8] }
  }

  prove every k in 0..block_size {
    every bit in 0..8 {
      if has_bit(seen[k], bit) { is_sighted(points, k / 8, bit) }
    }
  } by {
    prove 0 <= k ^ 8 < block_size and (k ^ 8) / 16 == k / 16 and k & 8 == 8 * (k / 8 % 2) by bits
    bits_name_points(points[k], points[k ^ 8], bit)
  }

  merged(merged(merged(seen, 4), 2), 1)
}

inline fn merged(sets: [u8; block_size], distance: Int) -> [u8; block_size] {
  require 0 <= distance < 8
  claim every points: [Point; block_size] {
    if are_sightings(sets, points) { are_sightings(result, points) }
  }

  var unions = sets
  for k in 0..block_size { unions[k] = sets[k] | sets[k ^ distance] }
  prove every k in 0..block_size {
    0 <= k ^ distance < block_size and (k ^ distance) / 8 == k / 8
  } by bits

  prove every k in 0..block_size {
    every bit in 0..8 {
      has_bit(unions[k], bit) == (has_bit(sets[k], bit) or has_bit(sets[k ^ distance], bit))
    }
  }

  unions
}
