// Feeds a certificate to the checker: the chain on one core, and then the targets on all of them.
import io
import ./checker/checker { Checker }
import ./checker/target_checker { Stretch }
import ./checker/tidy { TidyLines }
import ./input { BadLine }
import ./pieces { Input }

type Progress { checker: Checker, line_count: Int = 0 }

fn Progress.read(edit self, line: [u8]) {
  @checker.read(line) catch e { fail BadLine { number: @line_count + 1, message: e.message } }
  @line_count += 1
}

fn Progress.add(edit self, take stretch: Stretch) {
  tally = stretch.tally
  @checker.add(tally) catch e { fail BadLine { number: @line_count + 1, message: e.message } }
  @line_count += tally.reachable + tally.unreachable
  for line in stretch.rest.split_inclusive('\n') { @read(line) }
}

// Returns a checker that has accepted every line.
pub fn read_certificate(source: Input, take reader: io.Reader, span_size: Size) -> Checker {
  var progress = Progress { checker: Checker() }
  while reader.read_line() is some(line) {
    progress.read(line)
    targets = progress.checker.for_targets() else continue
    return source.fold(reader, span_size, progress, (take piece) => {
      var stretch = Stretch(), scratch = TidyLines()
      source.each_batch(piece, text => targets.read(text, edit stretch, edit scratch))
      stretch
    }, Progress.add).checker
  }

  progress.checker
}
