// Vector code drops a list's empty items eight at a time, with a shuffle that's chosen by a mask of
// the others. This module has only lemmas, which say why that works.

pub spec fn kept(items: [u8], empty: u8) -> [u8] { items.filter(item => item != empty) }

// How many of the mask's lower bits are set.
pub spec fn rank(mask: u8, bit: Int) -> Int {
  require 0 <= bit <= 8

  (mask & u8.wrap((1 << bit) - 1)).count_ones()
}

pub proof fn rank_counts_bits(mask: u8) {
  claim rank(mask, 0) == 0, rank(mask, 8) == mask.count_ones(), mask.count_ones() <= 8
  claim every bit in 0..8 {
    rank(mask, bit + 1) == rank(mask, bit) + Int(has_bit(mask, bit)) and rank(mask, bit) <= bit
  } by bits
}

pub proof fn shuffle_keeps(items: [u8], empty: u8, mask: u8, shuffled: [u8], size: Int) {
  require items.size == 8, shuffled.size == 16, 0 <= size <= 8
  require every bit in 0..8 { has_bit(mask, bit) == (items[bit] != empty) }
  require every bit in 0..8 {
    if has_bit(mask, bit) { shuffled.get(rank(mask, bit)) == items[bit] }
  }

  decreases size
  claim rank(mask, size) <= 8 and shuffled[..rank(mask, size)] == kept(items[..size], empty)

  rank_counts_bits(mask)
  if size > 0 { shuffle_keeps(items, empty, mask, shuffled, size - 1) }
}

pub proof fn keep_more(items: [u8], empty: u8, from: Int, to: Int) {
  require 0 <= from <= to <= items.size
  claim kept(items[..to], empty) == kept(items[..from], empty) + kept(items[from..to], empty)
}

// Each pair of items has been merged into one slot, and one of the two was empty.
pub spec fn merges_pairs(slots: [u8], items: [u8], empty: u8) -> Bool {
  items.size == 2 * slots.size and every at, slot in slots {
    (items[2 * at] == slot and items[2 * at + 1] == empty)
      or (items[2 * at] == empty and items[2 * at + 1] == slot)
  }
}

pub proof fn merging_keeps(slots: [u8], items: [u8], empty: u8, size: Int) {
  require merges_pairs(slots, items, empty), 0 <= size <= slots.size
  decreases size
  claim kept(slots[..size], empty) == kept(items[..2 * size], empty)

  if size > 0 {
    last = size - 1
    merging_keeps(slots, items, empty, last)
  }
}
