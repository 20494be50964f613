// What the readers of lists, cycles and comments share: how numbers are spelled, and how a line is
// rejected.
import ./permutation { Flaw }

// The number that each word of a line spells. Any other word counts as 0, which is no point.
pub spec fn numbers_on(line: [u8]) -> [Int] {
  line.word_list().map(word => word.parse_digits(10) else 0)
}

// A line that rejects its file. The first line that its reader was given is number 1.
pub data BadLine { number: Int, message: Text }

pub table SyntaxError | message: Str {
  no_header           | "expected \"points N\", with N from 1 to 16"
  not_a_point         | "expected point numbers, with spaces between them"
  not_cycles          | "expected cycles such as (1,2)(3,4), or () alone"
  short_cycle         | "a cycle needs at least two points"
  stray_return        | "lines have to end with LF or CR LF, and not with CR alone"
  break_in_comment    | "a comment can't hold a vertical tab, a form feed, U+0085, U+2028 or U+2029"
}

// Calls `parse`, and blames any failure on the line with this number.
pub fn on_line<R>(number: Int, parse: fn() -> R fails SyntaxError | Flaw) -> R {
  parse() catch e {
    message: Text = match e {
      SyntaxError(error) => error.message
      Flaw(flaw) => flaw.message()
    }

    fail BadLine { number, message }
  }
}
