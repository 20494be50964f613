// How a text's rows follow from those of its parts.
part of input

pub proof fn first_row(text: [u8]) {
  spec end = text.find_or_end('\n')
  spec row = row_on(text[..end])
  claim rows_in(text)
    == (if row.is_empty() { [] } else { [row] })
      + if end < text.size { rows_in(text[end + 1..]) } else { [] }

  unfold text.parts('\n')
}
