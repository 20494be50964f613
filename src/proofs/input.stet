// How a text's rows follow from those of its parts.
part of input

pub proof fn list_is_its_row(line: [u8], degree: Degree) {
  spec said = line[..line.find_or_end('#')]
  claim if not said.has('(') { row_on(line, degree) == numbers_on(said) }

  words.trimming_keeps_words(said)
}

pub proof fn first_row(text: [u8], degree: Degree) {
  spec end = text.find_or_end('\n')
  spec row = row_on(text[..end], degree)
  claim rows_in(text, degree)
    == (if row.is_empty() { [] } else { [row] })
      + if end < text.size { rows_in(text[end + 1..], degree) } else { [] }
}

pub proof fn comment_says_nothing(before: [u8], comment: [u8], after: [u8], degree: Degree) {
  require comment.first() == '#', not comment.has('\n'), after.is_empty() or after[0] == '\n'
  decreases before.size
  claim rows_in(before + comment + after, degree) == rows_in(before + after, degree)

  (long, short) = (before + comment + after, before + after)
  end = before.find_or_end('\n')
  first_row(long, degree)
  first_row(short, degree)
  prove short.find_or_end('\n') == end
  if end < before.size {
    comment_says_nothing(before[end + 1..], comment, after, degree)
  } else {
    line = before + comment
    prove long.find_or_end('\n') == line.size, long[..line.size] == line, short[..end] == before
  }
}

pub proof fn stray_return_is_on_a_line(text: [u8]) {
  decreases text.size
  claim has_stray_return(text) == any line in text.parts('\n') { has_stray_return(line) }

  end = text.find_or_end('\n')
  if end < text.size {
    (first, rest) = (text[..end], text[end + 1..])
    stray_return_is_on_a_line(rest)

    // A return that ends the first line isn't stray, with its line feed or without.
    prove has_stray_return(text) == (has_stray_return(first) or has_stray_return(rest))
  }
}

pub proof fn break_in_comment_is_in_text(text: [u8]) {
  decreases text.size
  claim has_break(text) or every line in text.parts('\n') { not has_break_in_comment(line) }

  end = text.find_or_end('\n')
  break_in_part_is_in_text(text, text[..end].find_or_end('#'), end)
  if end < text.size { break_in_comment_is_in_text(text[end + 1..]) }
}

proof fn break_in_part_is_in_text(text: [u8], start: Int, end: Int) {
  require 0 <= start <= end <= text.size
  claim if has_break(text[start..end]) { has_break(text) }
}
