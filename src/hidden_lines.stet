// A line *hides* another if a viewer may show it as two: it goes on after a CR, or its comment has
// a break. Such a line is rejected, since it wouldn't be read as it looks.
part proofs/hidden_lines

import cpu/simd512
import ./checker/proofs/words { has_stray_return }
import ./syntax { SyntaxError }

pub spec fn hides_a_line(line: [u8]) -> Bool {
  has_stray_return(line) or has_break_in_comment(line)
}

pub fn fail_if_hiding(line: [u8]) {
  claim never panics
  claim fails == hides_a_line(line)

  if finds_stray_return(line) { fail SyntaxError.stray_return }
  comment_at = line.find_or_end('#')
  if comment_at < line.size and finds_break(line[comment_at..]) {
    fail SyntaxError.break_in_comment
  }
}

// A quick test of many lines at once. It's also true of a harmless form feed outside a comment.
pub fn may_hide_a_line(text: [u8]) -> Bool {
  claim result or every line in text.parts('\n') { not hides_a_line(line) }

  proof break_in_comment_is_in_text(text)
  finds_stray_return(text) or finds_break(text)
}

pub simd fn finds_stray_return(text: [u8]) -> Bool {
  claim result == has_stray_return(text)

  var found = false
  for at in 0..text.size - 1 {
    found |= (text[at] == '\r') & (text[at + 1] != '\r') & (text[at + 1] != '\n')
  }

  found
}

// A *break* is a character, besides LF and CR, that some viewers show as the end of a line.
spec fn starts_with_break(text: [u8]) -> Bool {
  text.starts_with("\u{b}")
    or text.starts_with("\u{c}")
    or text.starts_with("\u{85}")
    or text.starts_with("\u{2028}")
    or text.starts_with("\u{2029}")
}

pub spec fn has_break(text: [u8]) -> Bool {
  any at in 0..text.size { starts_with_break(text[at..]) }
}

// What follows the break would look like a line of its own, and yet be skipped.
pub spec fn has_break_in_comment(line: [u8]) -> Bool { has_break(line[line.find_or_end('#')..]) }

simd fn finds_break(text: [u8]) -> Bool {
  claim result == has_break(text)

  simd512.enable()
  var found = false
  tail = max(text.size - 2, 0)
  for at in 0..tail { found |= begins_break(text[at], text[at + 1], text[at + 2]) }

  for at in tail..text.size {
    invariant found == any done in 0..at { starts_with_break(text[done..]) }

    found |= begins_break(text[at], text.get(at + 1) else 0, 0)
  }

  found
}

inline fn begins_break(first: u8, second: u8, third: u8) -> Bool {
  (first == 0x0b)
    | (first == 0x0c)
    | ((first == 0xc2) & (second == 0x85))
    | ((first == 0xe2) & (second == 0x80) & ((third == 0xa8) | (third == 0xa9)))
}
