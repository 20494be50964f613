// Reads many lines of targets at once, with vector code.
//
// One pass finds the numbers, and marks those that begin a line. The next packs them together, and
// the last cuts them into permutations. None branches on where a number or a line ends, so any
// spacing is read equally fast.
part proofs/scanning, proofs/cutting, proofs/rows

import masks
import ./checker/proofs/packing { kept, rank }
import ./checker/proofs/words { has_stray_return }
import ./hidden_lines { finds_stray_return, has_break }
import ./input { are_listings, rows_in }
import ./permutation {
  Degree, Permutation, Point, has_every_point, identity, is_listing, is_permutation_of, max_points,
  row_of,
}
import ./syntax { numbers_on }

// It's kept from one text to the next, so that its lists are reused.
pub type Scanner {
  slots: List<u8> = [],
  numbers: List<u8> = [],
  permutations: List<Permutation> = [],
  count: Size = 0,
} where count <= permutations.size

pub fn Scanner.new() -> Scanner { Scanner {} }

// The targets that the latest scan found.
pub fn Scanner.targets(self) -> [Permutation] { @permutations[..@count] }

// Reads whole lines, and returns how many line feeds they have. Returns none unless each line is
// blank or a list of images, with no comment, stray return or number of more than two digits.
pub fn Scanner.scan(edit self, text: [u8], degree: Degree) -> Int? {
  claim if result is not none {
    every target in @targets() { is_permutation_of(target, degree) }
  }

  claim if result is some(total) { total == text.count(byte => byte == '\n') }
  claim if result is not none { are_listings(rows_in(text, degree), degree, @targets()) }
  claim if result is not none { not has_stray_return(text) }
  claim if result is not none { not has_break(text) }

  (number_count, line_feeds) = try @find_numbers(text)
  if number_count % degree != 0 or finds_stray_return(text) { return none }

  // The last target is repeated, to fill its block.
  count = number_count / degree
  padded_count = count.round_up(per_block)
  for line in count..padded_count {
    @numbers.copy_items(number_count - degree, line * degree, degree)
  }

  @permutations.grow_to(padded_count, identity)
  @count = count
  is_valid = cut_permutations(@numbers, degree, edit @permutations[..padded_count])
  proof if is_valid { cuts_are_the_rows(text, @numbers, degree, @targets()) }
  if is_valid { line_feeds } else { none }
}

// Makes the first two passes, and returns how many numbers and line feeds they found.
fn Scanner.find_numbers(edit self, text: [u8]) -> (Size, Int)? {
  claim if result is some((count, line_feeds)) {
    count <= @numbers.size
      and @numbers[..count] == values_from(text, 0)
      and line_feeds == text.count(byte => byte == '\n')
      and every at in 0..text.size { is_expected(text, at) }
  }

  @numbers.grow_to(text.size / 2 + 2 * block_size, 0)
  @slots.grow_to(@numbers.size, 0)
  progress = fill_slots(text, edit @slots)
  if progress.strays != 0 { return none }
  slots = @slots[..text.size.round_up(block_size) / 2]
  proof slots_have_the_values(text, slots, 0)
  (pack_slots(slots, edit @numbers), progress.line_feeds)
}

const block_size = 64
const zeros = [u8(0); block_size]

// Added to the first number of a line. No number of two digits is this large.
const line_mark: u8 = 128

// An empty slot. It has every bit set, so `&` picks a pair's number.
const no_number: u8 = 255

// What the first pass carries from one block of text to the next.
data Progress {
  line_feeds: Int = 0,
  strays: u64 = 0,       // Not zero once there's been an unexpected byte, or a third digit.
  last_digits: u64 = 0,  // A bit for each digit in the last block.
  new_line: u64 = 1,     // 1 if the line has had no digit yet.
}

// Two numbers can't start side by side, so each pair of bytes needs only one slot.
simd fn fill_slots(text: [u8], edit slots: [u8]) -> Progress {
  spec slot_count = text.size.round_up(block_size) / 2
  claim slot_count <= slots.size
    and every slot in 0..slot_count { slots[slot] == slot_at(text, slot) }
  claim result.line_feeds == text.count(byte => byte == '\n')
  claim if result.strays == 0 {
    every position in 0..text.size { is_expected(text, position) }
  }

  var progress = Progress {}, at: Size = 0
  while at + block_size < text.size {
    invariant progress.is_at(text, at), at % block_size == 0, at == 0 or at < text.size
    invariant at / 2 <= slots.size
      and every slot in 0..at / 2 { slots[slot] == slot_at(text, slot) }

    progress.add_block(text[at..][..block_size + 1], proof_only(text), at, edit slots)
    at += block_size
  }

  var last = [u8(' '); block_size + 1]
  last[..text.size - at].copy_from(text[at..])
  progress.add_block(last, proof_only(text), at, edit slots)
  progress
}

// Each blank byte is at the index of its low four bits.
const blanks: [u8; 16] = [' ', 0, 0, 0, 0, 0, 0, 0, 0, '\t', '\n', 0, 0, '\r', 0, 0]
const tens: [u8; 16] = [0, 10, 20, 30, 40, 50, 60, 70, 80, 90, 0, 0, 0, 0, 0, 0]

// Fills the slots for the text's block at `at`. It has one more byte, where its last number may
// end.
inline fn Progress.add_block(
  edit self,
  block: [u8],
  text: ProofOnly<List<u8>>,
  at: Size,
  edit slots: [u8],
) {
  require block.size == block_size + 1, at / 2 + block_size / 2 <= slots.size
  proved require @is_at(text, at), is_block_at(block, text, at), at % 2 == 0
  claim @is_at(text, at + block_size)
  claim every slot in 0..at / 2 + block_size / 2 {
    slots[slot] == if slot < at / 2 { (old slots)[slot] } else { slot_at(text, slot) }
  }

  values = @read_block(block, text, at)
  edit out = slots[at / 2..][..block_size / 2]
  for k in 0..block_size / 2 { out[k] = values[2 * k] & values[2 * k + 1] }
}

// Returns the number that starts at each byte.
inline fn Progress.read_block(
  edit self,
  block: [u8],
  text: ProofOnly<List<u8>>,
  at: Size,
) -> [u8; block_size] {
  require block.size == block_size + 1
  proved require @is_at(text, at), is_block_at(block, text, at)
  claim @is_at(text, at + block_size)
  claim every k in 0..block_size { result[k] == value_at(text, at + k) }

  // Any byte but a digit wraps to 10 or more.
  var here = zeros, next = zeros
  for k in 0..block_size { (here[k], next[k]) = (block[k] -% '0', block[k + 1] -% '0') }
  digits = masks.bitmask_x64(k => here[k] < 10)
  proof shifts_look_back(self, text, at, digits)
  one_back = (digits <<% 1) | (@last_digits >> 63)
  two_back = (digits <<% 2) | (@last_digits >> 62)
  spaces = masks.bitmask_x64(k => blanks[Int(block[k] & 15)] == block[k])
  line_feeds = masks.bitmask_x64(k => block[k] == '\n')
  @strays |= ~(digits | spaces) | (digits & one_back & two_back)
  proof if @strays == 0 {
    no_strays(block, text, at, digits, one_back, two_back, spaces)
  }

  @last_digits = digits
  proof mask_counts_feeds(text, at, block_size, line_feeds)
  @line_feeds += line_feeds.count_ones()

  // The sum carries each line feed's bit along the blanks, as far as the next digit.
  proof carries_find_firsts(text, at, digits, line_feeds, @new_line)
  carried = ~digits +% (line_feeds | @new_line)
  @new_line = u64(Int(carried < ~digits))

  starts = digits & ~one_back
  var values = zeros
  for k in 0..block_size {
    invariant every done in 0..k { values[done] == value_at(text, at + done) }

    proof lane_has_value(block, text, at, k, starts, carried)
    values[k] = lane_value(here[k], next[k], (starts >> k) & 1 == 1, (carried >> k) & 1 == 1)
  }

  values
}

inline fn lane_value(here: u8, next: u8, starts_number: Bool, starts_line: Bool) -> u8 {
  number = if next < 10 { tens[Int(here & 15)] +% next } else { here }
  marked = if starts_line { number +% line_mark } else { number }
  if starts_number { marked } else { no_number }
}

// For each mask of eight bits, the positions of those that are set.
const set_bits = all_set_bits()

fn all_set_bits() -> [[u8; 16]; 256] {
  var rows = [[u8(0); 16]; 256]
  for mask in 0..256 {
    for at, bit in identity.filter(bit => (mask >> bit) & 1 == 1) { rows[mask][at] = bit }
  }

  rows
}

// Room for a block's 32 slots, and for the overhang of a 16-byte store.
const pack_room = 32 + 16

// Copies the slots that hold numbers, and returns how many do. It may write past them.
simd fn pack_slots(slots: [u8], edit numbers: [u8]) -> Size {
  proved require slots.size % 32 == 0
  claim result <= numbers.size and numbers[..result] == kept(slots, no_number)

  var count: Size = 0
  for block in 0..slots.size / 32 {
    count += pack_block(slots[32 * block..32 * block + 32], edit numbers[count..count + pack_room])
  }

  count
}

inline fn pack_block(slots: [u8], edit out: [u8]) -> Size {
  require slots.size == 32, out.size == pack_room
  claim result <= 32 and out[..result] == kept(slots, no_number)

  filled = ~masks.bitmask_x32(k => slots[k] == no_number)
  var size = 0
  for part in 0..4 {
    invariant 0 <= size <= 8 * part

    mask = u8.wrap(filled >> (8 * part))
    packed = pack_eight(slots[8 * part..8 * part + 8], mask)
    for k in 0..16 { out[size + k] = packed[k] }
    size += mask.count_ones()
  }

  size
}

inline fn pack_eight(slots: [u8], filled: u8) -> [u8; 16] {
  require slots.size == 8
  proved require every k in 0..8 { has_bit(filled, k) == (slots[k] != no_number) }
  claim filled.count_ones() <= 8 and result[..filled.count_ones()] == kept(slots, no_number)

  var eight = [u8(0); 16], packed = [u8(0); 16]
  for k in 0..16 { eight[k] = slots[k % 8] }
  for k in 0..16 { packed[k] = eight[Int(set_bits[Int(filled)][k] & 15)] }
  proof {
    set_bits_are_right(filled)
    packing.shuffle_keeps(slots, no_number, filled, packed, 8)
  }

  packed
}

const per_block = block_size / max_points

// A point's bit, in the low and the high byte of a set of points.
const low_bits: [u8; 16] = [1, 2, 4, 8, 16, 32, 64, 128, 0, 0, 0, 0, 0, 0, 0, 0]
const high_bits: [u8; 16] = [0, 0, 0, 0, 0, 0, 0, 0, 1, 2, 4, 8, 16, 32, 64, 128]

// What turns each lane's number into an image, or fixes its point if that's past the degree.
data Lanes { lowest: [u8; block_size], listed: [u8; block_size], fixed: [u8; block_size] }

inline fn Lanes.new(degree: Degree) -> Lanes {
  claim result.suit(degree)

  var lowest = zeros, listed = zeros, fixed = zeros
  for k in 0..block_size {
    point = u8(k % max_points)
    lowest[k] = if point == 0 { line_mark + 1 } else { 1 }
    listed[k] = if point < u8(degree) { 255 } else { 0 }
    fixed[k] = point & ~listed[k]
  }

  Lanes { lowest, listed, fixed }
}

// What each lane has met so far, which is tested once at the end.
data Doubts { highest: [u8; block_size] = zeros, always_seen: [u8; block_size] = [255; block_size] }

// Makes each permutation from the next `degree` numbers. Returns whether those always had each
// point once, with a line's mark on just the first.
simd fn cut_permutations(numbers: [u8], degree: Degree, edit permutations: [Permutation]) -> Bool {
  proved require permutations.size % per_block == 0
  claim if result {
    every line, target in permutations { is_cut_from(numbers, line * degree, degree, target) }
  }

  lanes = Lanes(degree)
  var doubts = Doubts {}
  for block in 0..permutations.size / per_block {
    invariant if doubts.are_none() {
      every line in 0..block * per_block {
        is_cut_from(numbers, line * degree, degree, permutations[line])
      }
    }

    first = block * per_block
    lanes.cut_block(
      numbers,
      first * degree,
      degree,
      edit permutations[first..][..per_block],
      edit doubts,
    )
  }

  masks.bitmask_x64(k => doubts.highest[k] >= max_points or doubts.always_seen[k] != 255) == 0
}

inline fn Lanes.cut_block(
  self,
  numbers: [u8],
  start: Int,
  degree: Degree,
  edit out: [Permutation],
  edit doubts: Doubts,
) {
  require out.size == per_block
  proved require @suit(degree)
  claim if doubts.are_none() { (old doubts).are_none() }
  claim if doubts.are_none() {
    every line, target in out { is_cut_from(numbers, start + line * degree, degree, target) }
  }

  labels = spread_lines(numbers[start..][..block_size], degree)
  images = @to_images(labels)
  var points = [Point(0); block_size]
  for k in 0..block_size { doubts.highest[k] = max(doubts.highest[k], images[k]) }
  for k in 0..block_size { points[k] = images[k] & 15 }
  store_lines(points, edit out)
  seen = points_seen(points)
  for k in 0..block_size { doubts.always_seen[k] &= seen[k] }
  proof if doubts.are_none() {
    prove every k in 0..block_size {
      seen[k] == 255 and (old doubts).always_seen[k] == 255 and points[k] == images[k]
    }

    prove every line, target in out {
      is_cut_from(numbers, start + line * degree, degree, target)
    } by {
      full_sets_have_every_point(seen, points, line, target)
      prove every k in 0..16 {
        target[k] == image_from(numbers, start + line * degree, degree, k)
      } by {
        lane = 16 * line + k
        lane_has_image(
          self,
          numbers,
          start + line * degree,
          degree,
          lane,
          k,
          labels[lane],
          target[k],
        )
      }
    }
  }
}

inline fn Lanes.to_images(self, labels: [u8; block_size]) -> [u8; block_size] {
  claim every k in 0..block_size { result[k] == @image(k, labels[k]) }

  var images = zeros
  for k in 0..block_size { images[k] = @image(k, labels[k]) }
  images
}

// A 0, or a first number with no mark, wraps to more than any point.
inline fn Lanes.image(self, k: masks.Lane64, label: u8) -> u8 {
  ((label -% @lowest[k]) & @listed[k]) | @fixed[k]
}

// Gives each of four lines sixteen lanes.
inline fn spread_lines(numbers: [u8], degree: Degree) -> [u8; block_size] {
  require numbers.size == block_size
  claim every line in 0..per_block {
    every k in 0..16 { result[16 * line + k] == numbers[line * degree + k] }
  }

  var labels = zeros
  for k in 0..16 { labels[k] = numbers[k] }
  for k in 0..16 { labels[16 + k] = numbers[degree + k] }
  for k in 0..16 { labels[32 + k] = numbers[2 * degree + k] }
  for k in 0..16 { labels[48 + k] = numbers[3 * degree + k] }
  labels
}

inline fn store_lines(points: [Point; block_size], edit out: [Permutation]) {
  require out.size == per_block
  claim every line in 0..per_block {
    every k in 0..16 { out[line][k] == points[16 * line + k] }
  }

  for line in 0..per_block {
    for k in 0..16 { out[line][k] = points[16 * line + k] }
  }
}

// Half of a permutation's lanes gather the low byte of its set of points, and half the high byte.
inline fn points_seen(points: [Point; block_size]) -> [u8; block_size] {
  claim are_sightings(result, points)

  var low = zeros, high = zeros, seen = zeros
  for k in 0..block_size {
    (low[k], high[k]) = (low_bits[Int(points[k])], high_bits[Int(points[k])])
  }

  for k in 0..block_size {
    seen[k] = if k & 8 == 0 { low[k] | low[k ^ 8] } else { high[k] | high[k ^ 8] }
  }

  prove every k in 0..block_size {
    every bit in 0..8 {
      if has_bit(seen[k], bit) { is_sighted(points, k / 8, bit) }
    }
  } by {
    prove 0 <= k ^ 8 < block_size and (k ^ 8) / 16 == k / 16 and k & 8 == 8 * (k / 8 % 2) by bits
    bits_name_points(points[k], points[k ^ 8], bit)
  }

  merged(merged(merged(seen, 4), 2), 1)
}

inline fn merged(sets: [u8; block_size], distance: Int) -> [u8; block_size] {
  require 0 <= distance < 8
  claim every points: [Point; block_size] {
    if are_sightings(sets, points) { are_sightings(result, points) }
  }

  var unions = sets
  for k in 0..block_size { unions[k] = sets[k] | sets[k ^ distance] }
  prove every k in 0..block_size {
    0 <= k ^ distance < block_size and (k ^ distance) / 8 == k / 8
  } by bits

  prove every k in 0..block_size {
    every bit in 0..8 {
      has_bit(unions[k], bit) == (has_bit(sets[k], bit) or has_bit(sets[k ^ distance], bit))
    }
  }

  unions
}
