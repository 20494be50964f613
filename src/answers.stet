// Whether each target is reachable, held as one bit until it can be printed.
import ./output { Output }

// The bits past `size` are zero.
pub type Answers { words: List<u32> = [], size: Size = 0 }

pub fn Answers.new() -> Answers { Answers {} }

// Adds the lowest `count` of these bits.
pub fn Answers.add(edit self, bits: u32, count: Int) {
  require 1 <= count <= 32

  used = @size % 32
  shifted = (u64(bits) & ((u64(1) << count) - 1)) <<% used
  if used == 0 { @words.push(0) }
  @words[@size / 32] |= u32.wrap(shifted)
  if used + count > 32 { @words.push(u32(shifted >> 32)) }
  @size += count
}

fn line_for(bit: u32) -> Str {
  if bit == 1 { "reachable\n" } else { "unreachable\n" }
}

const longest_line = 12

// The lines for each four bits, padded to the same size.
const four_lines = List.filled_by(16, bits => {
  var text = [u8(0); 4 * longest_line]
  lines = List.filled_by(4, at => line_for(u32(bits >> at) & 1)).join("")
  text[..lines.size].copy_from(lines)
  (text, u8(lines.size))
})

// Writes a line for each answer.
pub fn Answers.write(self, edit output: Output) {
  output.write(@size * longest_line, (edit out) => write_words(@words[..@size / 32], edit out))
  for bit in 0..@size % 32 { output.add(line_for((@words[@size / 32] >> bit) & 1)) }
}

simd fn write_words(words: [u32], edit out: [u8]) -> Size {
  var at: Size = 0
  for word in words {
    for shift in 0..32 by 4 {
      (text, size) = four_lines[Int((word >> shift) & 15)]
      out[at..][..text.size].copy_from(text)
      at += size
    }
  }

  at
}
