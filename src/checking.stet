// Feeds a certificate to the checker: the chain on one core, and then the targets on all of them.
import io
import ./checker/arrangement { Point, unmoved }
import ./checker/checker { Checker }
import ./checker/comparison { TargetList }
import ./checker/lookup { Images }
import ./checker/statement { lines_in, meanings }
import ./checker/target_checker { Stretch, TargetChecker }
import ./checker/tidy { TidyLines }
import ./permutation { Permutation }
import ./pieces { Input, Piece }
import ./syntax { BadLine }

// The checker has its own type for a point.
pub simd fn as_images(permutations: [Permutation]) -> List<Images> {
  claim result.size == permutations.size
  claim every at, images in result { images == permutations[at] }

  var converted = List.filled(permutations.size, unmoved.images)
  for at, images in permutations {
    for k in 0..16 { converted[at][k] = Point(images[k]) }
  }

  converted
}

type Progress { checker: Checker, line_count: Int = 0 }

fn Progress.read(edit self, line: [u8]) {
  @checker.read(line) catch e { fail BadLine { number: @line_count + 1, message: e.message } }
  @line_count += 1
}

fn Progress.add(edit self, take stretch: Stretch) {
  spec degree = (old stretch).checker.degree
  spec rest = lines_in((old stretch).rest)
  spec belongs = (old @checker).relies_on((old stretch).checker)
  claim if (old @checker).is_sound() and belongs {
    @checker.is_sound() and @checker.relies_on(stretch.checker)
  }

  claim @checker.expected() == (old @checker).expected()

  // No line of the stretch is passed over, so one that's refused rejects the certificate.
  claim if succeeds and belongs {
    @checker.said == old @checker.said + meanings(stretch.accepted, degree) + meanings(rest, degree)
  }

  @checker.add(stretch) catch e { fail BadLine { number: @line_count + 1, message: e.message } }
  @line_count += stretch.tally.reachable + stretch.tally.unreachable
  proof target_checker.lines_are_the_parts(stretch.rest)
  for line in stretch.rest.split_inclusive('\n') { @read(line) }
}

// Returns a checker that has accepted every line.
pub fn read_certificate(
  source: Input,
  take reader: io.Reader,
  span_size: Size,
  take expected: TargetList?,
) -> Checker {
  claim if succeeds { result.is_sound() and result.expected() == old expected }

  var progress = Progress { checker: Checker(expected) }
  while reader.read_line() is some(line) {
    progress.read(line)
    targets = progress.checker.for_targets() else continue
    return read_targets(source, reader, span_size, progress, targets).checker
  }

  progress.checker
}

// The second half of the first claim is what each step of the fold needs from the one before it.
fn read_targets(
  source: Input,
  take reader: io.Reader,
  span_size: Size,
  take progress: Progress,
  targets: TargetChecker,
) -> Progress {
  proved require progress.checker.is_sound(), progress.checker.relies_on(targets)
  claim if succeeds {
    result.checker.is_sound() and result.checker.relies_on(targets)
  }

  claim if succeeds {
    result.checker.expected() == (old progress).checker.expected()
  }

  source.fold(
    reader,
    span_size,
    progress,
    (take piece) => read_piece(source, piece, targets),
    Progress.add,
  )
}

fn read_piece(source: Input, piece: Piece, targets: TargetChecker) -> Stretch {
  claim if succeeds { result.checker == targets }

  var stretch = targets.new_stretch(), scratch = TidyLines()
  source.each_batch(piece, text => targets.read(text, edit stretch, edit scratch))
  stretch
}
