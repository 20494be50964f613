// Turns the text of a targets file into batches of permutations.
import ./checker/proofs/words { has_stray_return }
import ./hidden_lines { fail_if_hiding, has_break_in_comment, hides_a_line, may_hide_a_line }
import ./input { are_listings, rows_in, rows_on }
import ./permutation { Degree, Permutation, lists_each_point_once }
import ./scanner { Scanner }
import ./syntax { on_line }

pub type TargetReader {
  degree: Degree,
  scanner: Scanner,
  unscanned: List<Permutation>? = none,  // The latest targets, if the scanner gave up on them.
  pub readonly line_feeds: Int = 0,
}

pub fn TargetReader.new(degree: Degree) -> TargetReader {
  TargetReader { degree, scanner: Scanner() }
}

spec fn has_only_permutations(text: [u8], degree: Degree) -> Bool {
  not has_stray_return(text)
    and (every line in text.parts('\n') { not has_break_in_comment(line) })
    and every row in rows_in(text, degree) { lists_each_point_once(row, degree) }
}

// The targets on the lines that were read last.
pub fn TargetReader.targets(self) -> [Permutation] {
  if @unscanned is some(targets) { targets } else { @scanner.targets() }
}

// Reads some whole lines, in the fastest way that can take all of them.
pub fn TargetReader.read(edit self, text: [u8]) {
  // The text is rejected just when a line repeats or omits a point, or has anything else.
  claim succeeds == has_only_permutations(text, @degree)
  claim if succeeds { are_listings(rows_in(text, @degree), @degree, @targets()) }
  claim if succeeds {
    @line_feeds == old @line_feeds + text.count(byte => byte == '\n')
  }

  proof hidden_lines.stray_return_is_on_a_line(text)

  // Bare lists go straight through the scanner.
  if @try_scanner(text) { return }

  // So do lists with comments, once it's safe to drop those.
  is_suspect = may_hide_a_line(text)
  if not is_suspect and @try_scanner(input.without_comments(text, proof_only(@degree))) { return }

  // Anything else, such as cycles or a bad line, is parsed a line at a time.
  lines = text.split('\n').list()
  if is_suspect { @fail_if_any_hiding(lines) }
  @unscanned = @parse_lines(lines)
  @line_feeds += text.count(byte => byte == '\n')
}

// Returns whether the scanner could read the text. It never rejects a line.
fn TargetReader.try_scanner(edit self, text: [u8]) -> Bool {
  claim if result {
    has_only_permutations(text, @degree)
      and are_listings(rows_in(text, @degree), @degree, @targets())
      and @line_feeds == old @line_feeds + text.count(byte => byte == '\n')
  } else {
    @line_feeds == old @line_feeds
  }

  line_feeds = @scanner.scan(text, @degree) else return false
  proof hidden_lines.break_in_comment_is_in_text(text)
  @line_feeds += line_feeds
  @unscanned = none
  true
}

fn TargetReader.fail_if_any_hiding(self, lines: [[u8]]) {
  claim fails == any line in lines { hides_a_line(line) }

  for at, line in lines {
    on_line(@line_feeds + at + 1, () => fail_if_hiding(line)) catch hiding {
      _ = @parse_lines(lines[..at])  // If an earlier line is bad too, that's the one to name.
      fail hiding
    }
  }
}

fn TargetReader.parse_lines(self, lines: [[u8]]) -> List<Permutation> {
  proved require every line in lines { not hides_a_line(line) }
  spec rows = rows_on(lines, @degree)
  claim succeeds == every row in rows { lists_each_point_once(row, @degree) }
  claim if succeeds { are_listings(rows, @degree, result) }

  var targets = List<Permutation>()
  for at, line in lines {
    invariant are_listings(rows_on(lines[..at], @degree), @degree, targets)

    content = input.content(line) else continue
    targets.push(on_line(@line_feeds + at + 1, () => input.parse_permutation(content, @degree)))
  }

  targets
}
