// Turns the text of a targets file into batches of permutations.
import ./input
import ./permutation { Degree, Flaw, Permutation }
import ./scanner { Scanner }

// A line that rejects its file. The first line that its reader was given is number 1.
pub data BadLine { number: Int, message: Text }

pub type TargetReader { degree: Degree, scanner: Scanner, pub readonly line_feeds: Int = 0 }

pub fn TargetReader.new(degree: Degree) -> TargetReader {
  TargetReader { degree, scanner: Scanner() }
}

// Passes the targets on some whole lines to `handle`. Only the plain reader rejects a line.
pub fn TargetReader.read(edit self, text: [u8], handle: fn([Permutation])) {
  scanned = @scanner.scan(text, @degree) else @scanner.scan(without_comments(text), @degree)
  if scanned is some(line_feeds) {
    handle(@scanner.targets())
    @line_feeds += line_feeds
  } else {
    handle(@read_plainly(text))
    @line_feeds += text.count(byte => byte == '\n')
  }
}

fn without_comments(text: [u8]) -> List<u8> {
  var kept = List<u8>(), rest = text
  while rest.find('#') is some(start) {
    kept.extend(rest[..start])
    rest = rest[start + rest[start..].find_or_end('\n')..]
  }

  kept.extend(rest)
  kept
}

fn TargetReader.read_plainly(self, text: [u8]) -> List<Permutation> {
  var targets = List<Permutation>(), number = @line_feeds
  for line in text.split('\n') {
    number += 1
    content = input.content(line) else continue
    target = input.parse_permutation(content, @degree) catch e {
      message: Text = match e {
        input.SyntaxError(error) => error.message
        Flaw(flaw) => flaw.message()
      }

      fail BadLine { number, message }
    }

    targets.push(target)
  }

  targets
}
