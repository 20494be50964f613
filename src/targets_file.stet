// Reads a targets file on all cores. Each piece of the file is made into a *part*, such as its
// answers or its packed targets, one batch of targets at a time.
import cli
import io
import ./failure { Failure }
import ./permutation { Degree, Permutation }
import ./pieces { Input }
import ./reading
import ./syntax { BadLine }
import ./target_reader { TargetReader }

pub type TargetsFile { source: Input, degree: Degree }

pub fn TargetsFile.open(file: cli.FileOrDash, degree: Degree) -> TargetsFile {
  TargetsFile { source: reading.open(file.path()), degree }
}

// Returns none for a pipe or a terminal, which can be read only once.
pub fn TargetsFile.size(self) -> Int? {
  stat = @source.stat() catch e { fail Failure.read_failed("{e}") }
  stat?.size
}

// What one core made of its piece. A bad line's number counts from the start of the piece.
type Outcome<R> = read(R, line_feeds: Int) | rejected(BadLine)

// Reads all the targets, and passes the parts to `add_part` in order.
pub inline fn TargetsFile.fold<R: Copy + Owned, S: Copy + Owned>(
  self,
  span_size: Size,
  new_part: concurrent fn() -> R,
  add_batch: concurrent fn(edit R, [Permutation]),
  take initial: S,
  add_part: concurrent fn(edit S, take R) fails Failure,
) -> S {
  (total, _) = reading.with_reader(@source, (take reader) => {
    skip_byte_order_mark(edit reader)
    @source.fold(
      reader,
      span_size,
      initial: (initial, 0),
      work: (take piece) => {
        var lines = TargetReader(@degree), part = new_part()
        @source.each_batch(piece, text => {
          lines.read(text)
          add_batch(edit part, lines.targets())
        }) catch BadLine(line) {
          return Outcome<R>.rejected(line)
        }

        Outcome<R>.read(part, lines.line_feeds)
      },
      add: (edit so_far, take outcome) => match take outcome {
        :read(part, line_feeds) => {
          add_part(edit so_far.0, part)
          so_far.1 += line_feeds
        }
        :rejected(line) => fail BadLine { ..line, number: so_far.1 + line.number }
      },
    )
  })

  total
}

// Reads all the targets, and returns the parts in order.
pub inline fn TargetsFile.gather<R: Copy + Owned>(
  self,
  new_part: concurrent fn() -> R,
  add_batch: concurrent fn(edit R, [Permutation]),
) -> List<R> {
  @fold(
    pieces.long_span,
    new_part,
    add_batch,
    initial: List<R>(),
    add_part: (edit parts, take part) => parts.push(copy part),  // A copy has no spare capacity.
  )
}

// Reads all the targets just to look for a bad line.
pub fn TargetsFile.validate(self) {
  _ = @gather(new_part: () => (), add_batch: (edit _, _) => {})
}

const byte_order_mark = "\u{feff}"

fn skip_byte_order_mark(edit reader: io.Reader) {
  _ = reader.fill(byte_order_mark.size)
  if reader.buffered().starts_with(byte_order_mark) { reader.skip(byte_order_mark.size) }
}
