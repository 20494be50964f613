// Whether each target is reachable, held as one bit until it can be printed.
part proofs/answers

import ./output { Output }

// Each mask holds 32 answers. The bits past `size` are zero.
pub type Answers { masks: List<u32> = [], size: Size = 0 }
  claim @masks.size == @size.ceil_div(32)
  claim every at in @size..32 * @masks.size { not bit_at(@masks, at) }

spec fn bit_at(masks: [u32], at: Int) -> Bool { has_bit(masks.get(at / 32) else 0, at % 32) }

pub spec fn Answers.list(self) -> [Bool] { range_list(0, @size).map(at => bit_at(@masks, at)) }

pub spec fn bits_in(mask: u32, count: Int) -> [Bool] {
  range_list(0, count).map(bit => has_bit(mask, bit))
}

pub fn Answers.new() -> Answers {
  claim result.list() == []

  Answers {}
}

// Adds the lowest `count` of these bits.
pub fn Answers.add(edit self, bits: u32, count: Int) {
  require 1 <= count <= 32
  claim @list() == (old self).list() + bits_in(bits, count)

  used = @size % 32
  (low, high) = shifted(bits, count, used)
  if used == 0 { @masks.push(0) }
  @masks[@size / 32] |= low
  if used + count > 32 { @masks.push(high) }

  // The new bits follow the old ones, and zeros follow those.
  prove every at in @size..32 * @masks.size {
    bit_at(@masks, at) == (at < @size + count and has_bit(bits, at - @size))
  }

  @size += count
}

// Moves the lowest `count` bits up, into two masks.
inline fn shifted(bits: u32, count: Int, distance: Int) -> (u32, u32) {
  require 1 <= count <= 32, 0 <= distance < 32
  claim every k in 0..32 {
    has_bit(result.0, k) == (k - distance < count and has_bit(bits, k - distance))
  } by bits

  claim every k in 0..32 {
    has_bit(result.1, k) == (32 + k - distance < count and has_bit(bits, 32 + k - distance))
  } by bits

  wide = (u64(bits) & ((u64(1) << count) - 1)) <<% distance
  (u32.wrap(wide), u32(wide >> 32))
}

pub spec fn answer_lines(answers: [Bool]) -> [u8] {
  answers.flat_map(is_reachable => if is_reachable {
    "reachable\n".bytes
  } else {
    "unreachable\n".bytes
  })
}

fn line_for(bit: u32) -> Str {
  if bit == 1 { "reachable\n" } else { "unreachable\n" }
}

const longest_line = 12

// The lines for each four bits, padded to the same size.
const four_lines = List.filled_by(16, bits => {
  var text = [u8(0); 4 * longest_line]
  lines = List.filled_by(4, at => line_for(u32(bits >> at) & 1)).join("")
  text[..lines.size].copy_from(lines)
  (text, u8(lines.size))
})

// Writes a line for each answer.
pub fn Answers.write(self, edit output: Output) {
  claim output.bytes() == (old output).bytes() + answer_lines(@list())

  whole = @size / 32
  output.write(@size * longest_line, (edit out) => write_masks(@masks, whole, edit out))
  for bit in 0..@size % 32 {
    invariant output.bytes() == (old output).bytes() + lines_before(@masks, 32 * whole + bit)

    output.add(line_for((@masks[whole] >> bit) & 1))
  }

  proof lines_are_the_answers(@masks, @size)
}

// Writes the lines for the first few masks.
simd fn write_masks(masks: [u32], count: Size, edit out: [u8]) -> Size {
  claim result <= out.size and out[..result] == lines_before(masks, 32 * count)

  var at: Size = 0
  for number, mask in masks[..count] {
    for part in 0..8 {
      invariant at <= out.size and out[..at] == lines_before(masks, 32 * number + 4 * part)

      (text, size) = four_lines[Int((mask >> (4 * part)) & 15)]
      proof four_more_lines(masks, number, part)
      out[at..][..text.size].copy_from(text)
      at += size
    }
  }

  at
}
