// `check` replays a certificate, and compares it with any generators and targets that it's given.
import cli
import ../checker/checker { Checker, Summary }
import ../checker/comparison { Difference, TargetList }
import ../checking
import ../failure { Failure }
import ../generators_file { Problem }
import ../permutation { Degree }
import ../pieces
import ../printing { print_bytes }
import ../reading
import ../targets_file { TargetsFile }

pub fn check_certificate(file: cli.FileOrDash, problem: Problem?, targets: cli.FileOrDash?) {
  require targets is none or problem is not none

  checker = if problem is some(mine) and targets is some(given) {
    replay(file, comparing_span(mine.degree), read_expected(given, mine.degree))
  } else {
    replay(file, pieces.long_span, expected: none)
  }

  summary = checker.finish() catch e { fail rejection(file, e.message) }
  if problem is some(mine) and difference_from(mine, checker) is some(found) {
    fail rejection(file, found.message())
  }

  print_bytes(
    report(summary, generators_match: problem is not none, targets_match: targets is not none)
  )
}

// A piece's targets are held until its turn comes, so this keeps them to about 8,000.
fn comparing_span(degree: Degree) -> Size { 16 * 1024 * degree }

fn read_expected(file: cli.FileOrDash, degree: Degree) -> TargetList {
  TargetsFile.open(file, degree).fold(
    comparing_span(degree),
    new_part: TargetList.new,
    add_batch: (edit part, batch) => part.extend(checking.as_images(batch)),
    initial: TargetList(),
    add_part: (edit whole, take part) => whole.append(part),
  )
}

// Returns a checker that has accepted every line of the certificate.
fn replay(file: cli.FileOrDash, span_size: Size, take expected: TargetList?) -> Checker {
  source = reading.open(file.path())
  reading.with_reader(source, (take reader) => {
    checking.read_certificate(source, reader, span_size, expected.take())
  })
}

fn difference_from(problem: Problem, checker: Checker) -> Difference? {
  checker.difference(problem.degree, checking.as_images(problem.generators))
}

fn rejection(file: cli.FileOrDash, reason: Str) -> Failure { :rejected("{file.text()}: {reason}") }

fn report(summary: Summary, generators_match: Bool, targets_match: Bool) -> Text {
  var text = """
    valid certificate
    points: {summary.degree}
    generators: {summary.generators}
    arrangements: {summary.arrangements}
    reachable targets: {summary.reachable}
    unreachable targets: {summary.unreachable}
    """
  if generators_match { text.add("\ngenerators match") }
  if targets_match { text.add("\ntargets match") }
  text + "\n"
}
