// Turns the text of a targets file into batches of permutations.
import ./checker/proofs/words { has_stray_return }
import ./input { are_listings, rows_in, rows_on }
import ./permutation { Degree, Permutation, lists_each_point_once }
import ./syntax { on_line }
import ./scanner { Scanner }

pub type TargetReader {
  degree: Degree,
  scanner: Scanner,
  unscanned: List<Permutation>? = none,  // The latest targets, if the scanner gave up on them.
  pub readonly line_feeds: Int = 0,
}

pub fn TargetReader.new(degree: Degree) -> TargetReader {
  TargetReader { degree, scanner: Scanner() }
}

spec fn has_only_permutations(text: [u8], degree: Degree) -> Bool {
  not has_stray_return(text)
    and (every line in text.parts('\n') { not input.has_break_in_comment(line) })
    and every row in rows_in(text, degree) { lists_each_point_once(row, degree) }
}

// The targets on the lines that were read last.
pub fn TargetReader.targets(self) -> [Permutation] {
  if @unscanned is some(targets) { targets } else { @scanner.targets() }
}

// Reads some whole lines. Only the plain reader rejects a line.
pub fn TargetReader.read(edit self, text: [u8]) {
  // The text is rejected just when a line repeats or omits a point, or has anything else.
  claim succeeds == has_only_permutations(text, @degree)
  claim if succeeds { are_listings(rows_in(text, @degree), @degree, @targets()) }
  claim if succeeds {
    @line_feeds == old @line_feeds + text.count(byte => byte == '\n')
  }

  // A comment could hide a stray return or a break, so those are ruled out before comments are
  // dropped.
  var scanned = @scanner.scan(text, @degree)
  is_clean = scanned is not none or not (input.finds_stray_return(text) or input.finds_break(text))
  proof input.break_in_comment_is_in_text(text)
  if scanned is none and is_clean {
    scanned = @scanner.scan(without_comments(text, proof_only(@degree)), @degree)
  }

  if scanned is some(line_feeds) {
    @line_feeds += line_feeds
    @unscanned = none
    return
  }

  @unscanned = @read_plainly(text, is_clean)
  @line_feeds += text.count(byte => byte == '\n')
}

fn without_comments(text: [u8], degree: ProofOnly<Degree>) -> List<u8> {
  claim rows_in(result, degree) == rows_in(text, degree)
  claim result.count(byte => byte == '\n') == text.count(byte => byte == '\n')

  var kept = List<u8>(), rest = text
  kept.reserve(text.size)
  while rest.find('#') is some(start) {
    end = start + rest[start..].find_or_end('\n')
    prove kept + rest == kept + rest[..start] + rest[start..end] + rest[end..]
    prove rest[start..end].count(byte => byte == '\n') == 0
    proof input.comment_says_nothing(kept + rest[..start], rest[start..end], rest[end..], degree)
    kept.extend(rest[..start])
    rest = rest[end..]
  }

  kept.extend(rest)
  kept
}

fn TargetReader.read_plainly(self, text: [u8], is_clean: Bool) -> List<Permutation> {
  proved require if is_clean { not has_stray_return(text) and not input.has_break(text) }
  claim succeeds == has_only_permutations(text, @degree)
  claim if succeeds { are_listings(rows_in(text, @degree), @degree, result) }

  var targets = List<Permutation>()
  lines = text.split('\n').list()
  proof input.stray_return_is_on_a_line(text)
  proof input.break_in_comment_is_in_text(text)
  for at, line in lines {
    invariant are_listings(rows_on(lines[..at], @degree), @degree, targets)

    number = @line_feeds + at + 1
    content = on_line(number, () => input.content(line, is_clean)) else continue
    targets.push(on_line(number, () => input.parse_permutation(content, @degree)))
  }

  targets
}
