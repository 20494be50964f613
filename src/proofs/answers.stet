// Why the table of four lines writes a line for each bit.
part of answers

spec fn line_of(is_reachable: Bool) -> [u8] {
  if is_reachable { "reachable\n" } else { "unreachable\n" }
}

// The lines for the first few bits.
spec fn lines_before(masks: [u32], size: Int) -> [u8] {
  if size <= 0 {
    []
  } else {
    lines_before(masks, size - 1) + line_of(bit_at(masks, size - 1))
  }
}

proof fn lines_are_the_answers(masks: [u32], size: Int) {
  claim lines_before(masks, size) == answer_lines(range_list(0, size).map(at => bit_at(masks, at)))

  if size > 0 { lines_are_the_answers(masks, size - 1) }
}

proof fn table_is_right(bits: u32) {
  require bits < 16

  spec (text, size) = (four_lines[bits].0, four_lines[bits].1)
  claim size <= text.size
    and text[..size]
      == line_of(has_bit(bits, 0))
        + line_of(has_bit(bits, 1))
        + line_of(has_bit(bits, 2))
        + line_of(has_bit(bits, 3))

  cases bits
}

proof fn four_more_lines(masks: [u32], number: Int, part: Int) {
  require 0 <= number < masks.size, 0 <= part < 8

  spec bits = (masks[number] >> (4 * part)) & 15
  spec (text, size) = (four_lines[bits].0, four_lines[bits].1)
  spec at = 32 * number + 4 * part
  claim size <= text.size and lines_before(masks, at + 4) == lines_before(masks, at) + text[..size]

  table_is_right(bits)
  prove every k in 0..4 { has_bit(bits, k) == bit_at(masks, at + k) }
}
