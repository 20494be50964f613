// Turns the text of a targets file into batches of permutations.
import io
import ./input { BadLine }
import ./permutation { Degree, Permutation }
import ./pieces { Input }
import ./scanner { Scanner }

// What one core made of its piece. A bad line's number counts from the start of the piece.
type Outcome<R> = read(R, line_feeds: Int) | rejected(BadLine)

const byte_order_mark = "\u{feff}"

// Reads all the targets, on all cores. Each piece of the input has its batches added to a new
// part, and the parts are passed to `add_part` in order.
pub inline fn fold<R: Copy + Owned, S: Owned, E: Copy>(
  source: Input,
  take reader: io.Reader,
  span_size: Size,
  degree: Degree,
  new_part: concurrent fn() -> R,
  add_batch: concurrent fn(edit R, [Permutation]),
  take initial: S,
  add_part: concurrent fn(edit S, take R) fails E,
) -> S {
  _ = reader.fill(byte_order_mark.size)
  if reader.buffered().starts_with(byte_order_mark) { reader.skip(byte_order_mark.size) }

  (total, _) = source.fold(
    reader,
    span_size,
    (initial, 0),
    (take piece) => {
      var lines = TargetReader(degree), part = new_part()
      source.each_batch(
        piece,
        text => lines.read(text, batch => add_batch(edit part, batch)),
      ) catch BadLine(line) {
        return Outcome<R>.rejected(line)
      }

      Outcome<R>.read(part, lines.line_feeds)
    },
    (edit so_far, take outcome) => match take outcome {
      :read(part, line_feeds) => {
        add_part(edit so_far.0, part)
        so_far.1 += line_feeds
      }
      :rejected(line) => fail BadLine { ..line, number: so_far.1 + line.number }
    },
  )

  total
}

// The same, but it returns all the parts.
pub inline fn gather<R: Copy + Owned>(
  source: Input,
  take reader: io.Reader,
  degree: Degree,
  new_part: concurrent fn() -> R,
  add_batch: concurrent fn(edit R, [Permutation]),
) -> List<R> {
  fold(
    source,
    reader,
    pieces.long_span,
    degree,
    new_part,
    add_batch,
    List<R>(),
    (edit parts, take part) => parts.push(copy part),  // A copy has no spare capacity.
  )
}

pub type TargetReader { degree: Degree, scanner: Scanner, pub readonly line_feeds: Int = 0 }

pub fn TargetReader.new(degree: Degree) -> TargetReader {
  TargetReader { degree, scanner: Scanner() }
}

// Passes the targets on some whole lines to `handle`. Only the plain reader rejects a line.
pub fn TargetReader.read(edit self, text: [u8], handle: fn([Permutation])) {
  scanned = @scanner.scan(text, @degree) else @scanner.scan(without_comments(text), @degree)
  if scanned is some(line_feeds) {
    handle(@scanner.targets())
    @line_feeds += line_feeds
  } else {
    handle(@read_plainly(text))
    @line_feeds += text.count(byte => byte == '\n')
  }
}

fn without_comments(text: [u8]) -> List<u8> {
  var kept = List<u8>(), rest = text
  while rest.find('#') is some(start) {
    kept.extend(rest[..start])
    rest = rest[start + rest[start..].find_or_end('\n')..]
  }

  kept.extend(rest)
  kept
}

fn TargetReader.read_plainly(self, text: [u8]) -> List<Permutation> {
  var targets = List<Permutation>(), number = @line_feeds
  for line in text.split('\n') {
    number += 1
    content = input.content(line) else continue
    targets.push(input.on_line(number, () => input.parse_permutation(content, @degree)))
  }

  targets
}
