// Why a search of a whole text covers each of its lines.
part of hidden_lines

pub proof fn stray_return_is_on_a_line(text: [u8]) {
  decreases text.size
  claim has_stray_return(text) == any line in text.parts('\n') { has_stray_return(line) }

  end = text.find_or_end('\n')
  if end < text.size {
    (first, rest) = (text[..end], text[end + 1..])
    stray_return_is_on_a_line(rest)

    // A return that ends the first line isn't stray, with its line feed or without.
    prove has_stray_return(text) == (has_stray_return(first) or has_stray_return(rest))
  }
}

pub proof fn break_in_comment_is_in_text(text: [u8]) {
  decreases text.size
  claim has_break(text) or every line in text.parts('\n') { not has_break_in_comment(line) }

  end = text.find_or_end('\n')
  break_in_part_is_in_text(text, text[..end].find_or_end('#'), end)
  if end < text.size { break_in_comment_is_in_text(text[end + 1..]) }
}

proof fn break_in_part_is_in_text(text: [u8], start: Int, end: Int) {
  require 0 <= start <= end <= text.size
  claim if has_break(text[start..end]) { has_break(text) }
}
