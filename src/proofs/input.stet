// How a text's rows follow from those of its parts.
part of input

pub proof fn list_is_its_row(line: [u8], degree: Degree) {
  spec said = line[..line.find_or_end('#')]
  claim if not said.has('(') { row_on(line, degree) == numbers_on(said) }

  words.trimming_keeps_words(said)
}

pub proof fn first_row(text: [u8], degree: Degree) {
  spec end = text.find_or_end('\n')
  spec row = row_on(text[..end], degree)
  claim rows_in(text, degree)
    == (if row.is_empty() { [] } else { [row] })
      + if end < text.size { rows_in(text[end + 1..], degree) } else { [] }
}

proof fn comment_says_nothing(before: [u8], comment: [u8], after: [u8], degree: Degree) {
  require comment.first() == '#', not comment.has('\n'), after.is_empty() or after[0] == '\n'
  decreases before.size
  claim rows_in(before + comment + after, degree) == rows_in(before + after, degree)

  (long, short) = (before + comment + after, before + after)
  end = before.find_or_end('\n')
  first_row(long, degree)
  first_row(short, degree)
  prove short.find_or_end('\n') == end
  if end < before.size {
    comment_says_nothing(before[end + 1..], comment, after, degree)
  } else {
    line = before + comment
    prove long.find_or_end('\n') == line.size, long[..line.size] == line, short[..end] == before
  }
}
