// Reads the numbers in a *window* of text, with no branch on where they end. Each mask has a bit
// for each byte of the window.
part proofs/window

import masks
import ./arrangement { point_count, unmoved }
import ./proofs/packing { kept, rank }
import ./spelling { spelled, word_for }

pub const window_size = 64

// Every list of images takes this many bytes, with a space before each number.
pub inline fn images_size(degree: Int) -> Int {
  require 1 <= degree <= point_count

  2 * degree + max(degree - 9, 0)
}

// Reads the first `size` bytes, if they're like " 12 3": numbers from 1 to 19, each after a space.
// Writes the numbers, and returns how many there are. The next byte has to be no digit.
pub inline fn read_labels(text: [u8], size: Int, edit out: [u8]) -> Size? {
  require text.size >= window_size + 2, 0 <= size <= 48, out.size >= window_size
  proved require text.get(size) is not some('0'..='9')
  claim if result is some(count) { is_reading(text[..size], "", out, count) }

  inside = (u64(1) << size) - 1
  spaces = masks.bitmask_x64(k => text[k] == ' ') & inside
  starts = spaces & masks.bitmask_x64(k => text[k + 1] -% '1' < 9)
  wide = starts & masks.bitmask_x64(k => (text[k + 1] == '1') & (digit(text[k + 2]) < 10))

  // The words don't overlap, so these products have a bit for each byte of each word.
  if starts *% 0b011 +% wide *% 0b100 != inside { return none }

  var values = [u8(0); window_size]
  for k in 0..window_size {
    value = label_at(text, k)
    values[k] = if (starts >> k) & 1 == 1 { value } else { 0 }
  }

  proof labels_tile(text, size, starts, wide, values)
  proof tiles_spell(text, size, "", values, 0, 48)
  pack(values, 3, edit out)
}

inline fn label_at(text: [u8], k: Int) -> u8 {
  require 0 <= k < window_size, text.size >= window_size + 2

  if digit(text[k + 2]) < 10 { digit(text[k + 2]) +% 10 } else { digit(text[k + 1]) }
}

// The same for names, as in " e112 e3", whose numbers are from 1 to 199.
pub inline fn read_names(text: [u8], size: Int, edit out: [u8]) -> Size? {
  require text.size >= window_size + 4, 0 <= size < window_size, out.size >= window_size
  proved require text.get(size) is not some('0'..='9')
  claim if result is some(count) { is_reading(text[..size], "e", out, count) }

  inside = (u64(1) << size) - 1
  starts = inside
    & masks.bitmask_x64(k => (text[k] == ' ') & (text[k + 1] == 'e') & (text[k + 2] -% '1' < 9))
  wide = starts & masks.bitmask_x64(k => digit(text[k + 3]) < 10)
  widest = wide & masks.bitmask_x64(k => (text[k + 2] == '1') & (digit(text[k + 4]) < 10))
  if starts *% 0b00111 +% wide *% 0b01000 +% widest *% 0b10000 != inside { return none }

  var values = [u8(0); window_size]
  for k in 0..window_size {
    value = name_at(text, k)
    values[k] = if (starts >> k) & 1 == 1 { value } else { 0 }
  }

  proof names_tile(text, size, starts, wide, widest, values)
  proof tiles_spell(text, size, "e", values, 0, window_size)
  pack(values, 4, edit out)
}

inline fn name_at(text: [u8], k: Int) -> u8 {
  require 0 <= k < window_size, text.size >= window_size + 4

  (first, second, third) = (digit(text[k + 2]), digit(text[k + 3]), digit(text[k + 4]))
  long = if third < 10 {
    hundred_and_tens[Int(second & 15)] +% third
  } else {
    tens[Int(first & 15)] +% second
  }

  if second < 10 { long } else { first }
}

// The text spells the first `count` numbers, and zeros follow those as far as the sixteenth.
pub spec fn is_reading(text: [u8], prefix: [u8], numbers: [u8], count: Int) -> Bool {
  0 <= count <= numbers.size
    and numbers.size >= 16
    and text == spelled(prefix, numbers[..count])
    and not numbers[..count].has(0)
    and every k in count..16 { numbers[k] == 0 }
}

// Any byte but a digit wraps to 10 or more.
inline fn digit(byte: u8) -> u8 { byte -% '0' }

const tens: [u8; 16] = [0, 10, 20, 30, 40, 50, 60, 70, 80, 90, 0, 0, 0, 0, 0, 0]

const hundred_and_tens: [u8; 16] = [
  100, 110, 120, 130, 140, 150, 160, 170, 180, 190, 0, 0, 0, 0, 0, 0,
]

// For each choice among eight pairs of bytes: where those pairs start, and then 1s.
const picks = all_picks()

fn all_picks() -> [[u8; 16]; 256] {
  var rows = [[u8(1); 16]; 256]
  for mask in 0..256 {
    for at, pair in unmoved.images.filter(bit => (mask >> bit) & 1 == 1) {
      rows[mask][at] = 2 * pair
    }
  }

  rows
}

// Writes the values that aren't 0, from the window's first few quarters, and returns how many there
// are. Zeros follow them, as far as the sixteenth byte. No two such values may be neighbors.
inline fn pack(values: [u8; window_size], quarters: Int, edit out: [u8]) -> Size {
  require 1 <= quarters <= 4, out.size >= window_size
  proved require is_sparse(values)
  claim result <= 32 and out[..result] == kept(values[..16 * quarters], 0)
  claim every k in result..16 { out[k] == 0 }

  (merged, filled) = merge_pairs(values)
  packed = shuffle_quarters(merged, filled, quarters)
  var count: Size = 0
  for quarter in 0..quarters {
    invariant count <= 8 * quarter

    proof quarter_is_packed(values, merged, filled, packed, quarter)
    for k in 0..16 { out[count + k] = packed[16 * quarter + k] }
    count += u8.wrap(filled >> (8 * quarter)).count_ones()
  }

  count
}

// Each pair's value goes in its first byte, and the second becomes 0. The mask has a bit for each
// pair that has a value.
inline fn merge_pairs(values: [u8; window_size]) -> ([u8; window_size], u32) {
  claim is_merged(values, result.0, result.1)

  var pairs = [u16(0); 32], merged = [u8(0); window_size]
  for k in 0..32 {
    pairs[k] = u16(values[2 * k]) | (u16(values[2 * k + 1]) << 8)
  }

  filled = masks.bitmask_x32(k => pairs[k] != 0)
  for k in 0..32 { pairs[k] = (pairs[k] | (pairs[k] >> 8)) & 255 }
  for k in 0..window_size { merged[k] = u8.wrap(pairs[k / 2] >> (8 * (k % 2))) }
  (merged, filled)
}

inline fn shuffle_quarters(
  merged: [u8; window_size],
  filled: u32,
  quarters: Int,
) -> [u8; window_size] {
  require 1 <= quarters <= 4
  claim every quarter in 0..quarters { is_shuffled(merged, filled, result, quarter) }

  var sources = [u8(0); window_size], packed = [u8(0); window_size]
  for quarter in 0..quarters {
    for k in 0..16 {
      sources[16 * quarter + k] = picks[Int(u8.wrap(filled >> (8 * quarter)))][k]
    }
  }

  for k in 0..window_size { packed[k] = merged[(k & 48) + Int(sources[k] & 15)] }
  packed
}
