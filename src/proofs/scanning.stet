// Why the scanner's first two passes find each number of the text, in order.
part of scanner

// The text is taken to have spaces all around it.
spec fn byte_at(text: [u8], at: Int) -> u8 { text.get(at) else ' ' }

spec fn is_digit_at(text: [u8], at: Int) -> Bool { '0' <= byte_at(text, at) <= '9' }

// The byte is blank, or is the first or second digit of a number.
spec fn is_expected(text: [u8], at: Int) -> Bool {
  byte_at(text, at) is ' ' | '\t' | '\n' | '\r'
    or (is_digit_at(text, at) and not (is_digit_at(text, at - 1) and is_digit_at(text, at - 2)))
}

// The line has had no digit before this byte.
spec fn is_first(text: [u8], at: Int) -> Bool {
  if at <= 0 { return true }
  byte_at(text, at - 1) == '\n' or (not is_digit_at(text, at - 1) and is_first(text, at - 1))
}

spec fn number_at(text: [u8], at: Int) -> Int {
  require is_digit_at(text, at)
  claim 0 <= result <= 99

  first = Int(byte_at(text, at)) - '0'
  if is_digit_at(text, at + 1) { 10 * first + byte_at(text, at + 1) - '0' } else { first }
}

// The number that starts at this byte, with its mark.
spec fn value_at(text: [u8], at: Int) -> u8 {
  if not is_digit_at(text, at) or is_digit_at(text, at - 1) { return no_number }
  u8(number_at(text, at) + if is_first(text, at) { line_mark } else { 0 })
}

spec fn values_from(text: [u8], at: Int) -> [u8] {
  decreases text.size - at

  if at >= text.size { return [] }
  later = values_from(text, at + 1)
  if value_at(text, at) == no_number { later } else { [value_at(text, at)] + later }
}

spec fn slot_at(text: [u8], slot: Int) -> u8 {
  opaque

  value_at(text, 2 * slot) & value_at(text, 2 * slot + 1)
}

proof fn slots_have_the_values(text: [u8], slots: [u8], first: Int) {
  require 0 <= first <= slots.size, text.size <= 2 * slots.size
  require every slot, value in slots { value == slot_at(text, slot) }
  decreases slots.size - first
  claim kept(slots[first..], no_number) == values_from(text, 2 * first)

  if first < slots.size {
    slots_have_the_values(text, slots, first + 1)
    (left, right) = (value_at(text, 2 * first), value_at(text, 2 * first + 1))
    prove (left == no_number and slots[first] == right)
      or (right == no_number and slots[first] == left)
  }
}

spec fn feeds_before(text: [u8], at: Int) -> Int {
  if at <= 0 {
    0
  } else {
    feeds_before(text, at - 1) + Int(byte_at(text, at - 1) == '\n')
  }
}

proof fn shifting_drops_a_bit(mask: u64) {
  claim mask.count_ones() == (mask >> 1).count_ones() + Int(has_bit(mask, 0)) by bits
  claim every k in 0..64 { has_bit(mask >> 1, k) == has_bit(mask, k + 1) } by bits
}

proof fn mask_counts_feeds(text: [u8], at: Int, size: Int, mask: u64) {
  require 0 <= at, 0 <= size <= 64
  require every k in 0..64 {
    has_bit(mask, k) == (k < size and byte_at(text, at + k) == '\n')
  }

  decreases size
  claim feeds_before(text, at + size) == feeds_before(text, at) + mask.count_ones()

  if size > 0 {
    shifting_drops_a_bit(mask)
    mask_counts_feeds(text, at + 1, size - 1, mask >> 1)
  }
}

// This is the state once the first pass has read `at` bytes.
spec fn Progress.is_at(self, text: [u8], at: Int) -> Bool {
  at >= 0
    and @line_feeds == feeds_before(text, at)
    and (@strays != 0 or every earlier in 0..at { is_expected(text, earlier) })
    and has_bit(@last_digits, 63) == is_digit_at(text, at - 1)
    and has_bit(@last_digits, 62) == is_digit_at(text, at - 2)
    and @new_line == Int(is_first(text, at))
}

spec fn is_block_at(block: [u8], text: [u8], at: Int) -> Bool {
  block.size == block_size + 1 and every k, byte in block { byte == byte_at(text, at + k) }
}

spec fn marks_digits(digits: u64, text: [u8], at: Int) -> Bool {
  every k in 0..64 { has_bit(digits, k) == is_digit_at(text, at + k) }
}

proof fn shifts_look_back(before: Progress, text: [u8], at: Int, digits: u64) {
  require before.is_at(text, at), marks_digits(digits, text, at)

  spec (one, two) =
    ((digits <<% 1) | (before.last_digits >> 63), (digits <<% 2) | (before.last_digits >> 62))
  claim marks_digits(one, text, at - 1), marks_digits(two, text, at - 2)
}

proof fn no_strays(block: [u8], text: [u8], at: Int, digits: u64, one: u64, two: u64, spaces: u64) {
  require is_block_at(block, text, at), marks_digits(digits, text, at)
  require marks_digits(one, text, at - 1), marks_digits(two, text, at - 2)
  require every k in 0..64 { has_bit(spaces, k) == (blanks[block[k] & 15] == block[k]) }
  require ~(digits | spaces) | (digits & one & two) == 0
  claim every position in at..at + block_size { is_expected(text, position) }
}

proof fn carries_find_firsts(text: [u8], at: Int, digits: u64, feeds: u64, new_line: u64) {
  require 0 <= at, marks_digits(digits, text, at), new_line == Int(is_first(text, at))
  require every k in 0..64 { has_bit(feeds, k) == (byte_at(text, at + k) == '\n') }

  spec sum = ~digits +% (feeds | new_line)
  claim every k in 0..64 {
    if has_bit(digits, k) { has_bit(sum, k) == is_first(text, at + k) }
  }

  claim (sum < ~digits) == is_first(text, at + 64)

  firsts = (sum ^ ~digits ^ (feeds | new_line)) | new_line
  how_carries_run(digits, feeds, new_line, sum, firsts)
  prove every k in 0..64 { has_bit(firsts, k) == is_first(text, at + k) }
}

proof fn how_carries_run(digits: u64, feeds: u64, new_line: u64, sum: u64, firsts: u64) {
  require new_line <= 1, every k in 0..64 { not (has_bit(digits, k) and has_bit(feeds, k)) }
  require sum == ~digits +% (feeds | new_line),
    firsts == (sum ^ ~digits ^ (feeds | new_line)) | new_line
  claim has_bit(firsts, 0) == (new_line == 1) by bits
  claim every k in 1..64 {
    has_bit(firsts, k)
      == (has_bit(feeds, k - 1) or (not has_bit(digits, k - 1) and has_bit(firsts, k - 1)))
  } by bits

  claim (sum < ~digits)
    == (has_bit(feeds, 63) or (not has_bit(digits, 63) and has_bit(firsts, 63))) by bits
  claim every k in 0..64 {
    if has_bit(digits, k) { has_bit(sum, k) == has_bit(firsts, k) }
  } by bits
}

proof fn lane_has_value(block: [u8], text: [u8], at: Int, k: Int, starts: u64, carried: u64) {
  require is_block_at(block, text, at), 0 <= k < block_size
  require has_bit(starts, k) == (is_digit_at(text, at + k) and not is_digit_at(text, at + k - 1))
  require not is_digit_at(text, at + k) or has_bit(carried, k) == is_first(text, at + k)
  claim lane_value(block[k] -% '0', block[k + 1] -% '0', has_bit(starts, k), has_bit(carried, k))
    == value_at(text, at + k)
}

proof fn set_bits_are_right(mask: u8) {
  claim every bit in 0..8 {
    if has_bit(mask, bit) { set_bits[mask].get(rank(mask, bit)) == bit }
  }
}
