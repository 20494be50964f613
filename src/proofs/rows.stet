// Why the scanner's marked numbers are the rows that the plain reader finds.
part of scanner

spec fn marked(row: [Int], starts_line: Bool) -> [u8] {
  claim result.size == row.size

  range_list(0, row.size)
    .map(at => u8.wrap(row[at] + if at == 0 and starts_line { line_mark } else { 0 }))
}

spec fn all_marked(rows: [[Int]]) -> [u8] {
  if rows.is_empty() { [] } else { marked(rows[0], true) + all_marked(rows[1..]) }
}

spec fn is_small(row: [Int]) -> Bool {
  every number in row { 0 <= number < line_mark }
}

spec fn are_small(rows: [[Int]]) -> Bool {
  every row in rows { row.size > 0 and is_small(row) }
}

spec fn is_all_expected(text: [u8]) -> Bool {
  every at in 0..text.size { is_expected(text, at) }
}

proof fn first_number(text: [u8], at: Int, next: Int, end: Int) {
  require 0 <= at < next <= end <= text.size, is_digit_at(text, at)
  require next == at + 1 + Int(is_digit_at(text, at + 1)), next == end or words.is_blank(text[next])
  claim numbers_on(text[at..end]) == [number_at(text, at)] + numbers_on(text[next..end])
}

// The rest of a line, from anywhere but inside a number.
proof fn line_has_values(text: [u8], at: Int, end: Int) {
  require is_all_expected(text), 0 <= at <= end <= text.size, not is_digit_at(text, end)
  require every position in at..end { text[position] != '\n' }
  require not (is_digit_at(text, at - 1) and is_digit_at(text, at))
  decreases end - at

  spec row = numbers_on(text[at..end])
  claim is_small(row),
    values_from(text, at) == marked(row, is_first(text, at)) + values_from(text, end)

  if at == end { return }
  if is_digit_at(text, at) {
    next = at + 1 + Int(is_digit_at(text, at + 1))
    first_number(text, at, next, end)
    line_has_values(text, next, end)
  } else {
    line_has_values(text, at + 1, end)
  }
}

proof fn lines_have_values(text: [u8], start: Int, degree: Degree) {
  require is_all_expected(text), 0 <= start <= text.size, start == 0 or text[start - 1] == '\n'
  decreases text.size - start

  spec rows = rows_in(text[start..], degree)
  claim are_small(rows), values_from(text, start) == all_marked(rows)

  rest = text[start..]
  end = start + rest.find_or_end('\n')
  prove every at in start..end { text[at] != '\n' and text[at] != '#' and text[at] != '(' }

  line_has_values(text, start, end)
  input.list_is_its_row(text[start..end], degree)
  input.first_row(rest, degree)
  if end < text.size { lines_have_values(text, end + 1, degree) }
}

proof fn marks_find_first_row(rows: [[Int]]) {
  require are_small(rows), rows.size > 0

  spec (values, size) = (all_marked(rows), rows[0].size)
  claim 0 < size <= values.size and values[size..] == all_marked(rows[1..])
  claim size == values.size or values[size] >= line_mark
  claim every at in 0..size {
    values[at] == rows[0][at] + if at == 0 { line_mark } else { 0 }
  }
}

// The marks say where each row begins, so there's only one way to cut the numbers.
proof fn marks_decide_rows(a: [[Int]], b: [[Int]]) {
  require are_small(a), are_small(b), all_marked(a) == all_marked(b)
  claim a == b

  if a.size > 0 { marks_find_first_row(a) }
  if b.size > 0 { marks_find_first_row(b) }
  if a.size > 0 and b.size > 0 { marks_decide_rows(a[1..], b[1..]) }
}

proof fn cuts_have_values(numbers: [u8], degree: Degree, targets: [Permutation], first: Int) {
  require 0 <= first <= targets.size, targets.size * degree <= numbers.size
  require every line, target in targets { is_cut_from(numbers, line * degree, degree, target) }
  decreases targets.size - first
  claim numbers[first * degree..targets.size * degree]
    == all_marked(targets[first..].map(target => row_of(target, degree)))

  if first < targets.size { cuts_have_values(numbers, degree, targets, first + 1) }
}

proof fn cuts_are_the_rows(text: [u8], numbers: [u8], degree: Degree, targets: [Permutation]) {
  require is_all_expected(text), targets.size * degree <= numbers.size
  require numbers[..targets.size * degree] == values_from(text, 0)
  require every line, target in targets { is_cut_from(numbers, line * degree, degree, target) }
  claim are_listings(rows_in(text, degree), degree, targets)

  lines_have_values(text, 0, degree)
  cuts_have_values(numbers, degree, targets, 0)
  marks_decide_rows(rows_in(text, degree), targets.map(target => row_of(target, degree)))
  prove every at, target in targets { is_listing(rows_in(text, degree)[at], degree, target) } by {
    permutation.row_is_read_back(target, degree)
  }
}
