// The command line. Only this module prints, and it reads files through pieces.stet.
import cli
import io
import system
import ./answers { Answers }
import ./certificate { Certified }
import ./checker/comparison { TargetList }
import ./checking
import ./finder { Finder }
import ./failure { Failure }
import ./generators_file { read_problem }
import ./reading { open, with_reader }
import ./output { Output, Spares }
import ./printing { print, print_and_reuse, print_bytes, print_line_for_each, print_lines }
import ./packed { Packed }
import ./permutation { Degree, Permutation }
import ./pieces
import ./sieve { Sieve }
import ./targets_file { TargetsFile }
import ./verdicts { VerdictWriter }

// Decides which rearrangements of up to sixteen points some starting permutations can produce.
type Command =
  | count(generators: cli.File)  // print how many arrangements are reachable
  | test(generators: cli.File, targets: cli.FileOrDash)  // say whether each target is reachable
  | certify(generators: cli.File, targets: cli.FileOrDash, Certify)  // print a certificate of both
  | words(generators: cli.File, targets: cli.FileOrDash)  // give each reachable target a word
  | check(Check)  // replay a certificate with the plain checker

data Certify {
  words: Bool,  // write each target's recipe as a word in the generators
}

data Check {
  certificate: cli.FileOrDash,
  generators: cli.File?,     // the certificate has to list just these generators, in order
  targets: cli.FileOrDash?,  // and just these targets, in order
}
  where targets is none or generators is not none, "--targets needs --generators",
    not (certificate.file() is none and targets is some(given) and given.file() is none),
    "the certificate and the targets can't both be standard input"

Command is cli.Cli
Certify is cli.Cli

Check is cli.Cli {
  certificate as "CERTIFICATE", generators as "--generators FILE", targets as "--targets FILE"
}

// All that a command reads, each with its name in messages. Standard input has no path.
fn Command.inputs(self) -> List<(Text, Path?)> {
  match self {
    :count(generators) => [("generators", generators.path())]
    :test(generators, file) | :certify(generators, file, _) | :words(generators, file) => [
      ("generators", generators.path()),
      ("targets", file.path()),
    ]
    :check(options) => {
      var inputs: List<(Text, Path?)> = [("certificate", options.certificate.path())]
      if options.generators is some(file) { inputs.push(("generators", file.path())) }
      if options.targets is some(file) { inputs.push(("targets", file.path())) }
      inputs
    }
  }
}

// Names two inputs that are the same pipe. The one that's read first would take the other's lines.
fn Command.shared_pipe(self) -> (Text, Text)? {
  inputs = @inputs()
  for at, (second, path) in inputs {
    for (first, earlier) in inputs[..at] {
      if pieces.are_one_pipe(earlier, path) { return (first, second) }
    }
  }

  none
}

fn read_group(file: cli.File) -> Certified {
  problem = read_problem(file)
  Certified(problem.degree, problem.generators)
}

fn print_count(group: Certified) { print_bytes("{group.count}\n") }

// Every target is read before any answer is printed, so a rejected file prints nothing.
fn print_answers(group: Certified, file: cli.FileOrDash) {
  sieve = Sieve(group)
  parts = TargetsFile.open(file, group.degree)
    .gather(Answers.new, (edit answers, batch) => sieve.test_batch(batch, edit answers))

  var output = Output()
  print(
    add => for answers in parts {
      output.clear()
      answers.write(edit output)
      add(output.bytes())
    }
  )
}

// Call this only once the targets have been read, so that a rejected file prints nothing.
fn print_certificate(group: Certified, print_verdicts: fn() fails Failure) {
  print_bytes(group.head)
  print_verdicts()
  print_bytes(certificate.last_line)
}

fn certify(group: Certified, file: cli.FileOrDash) {
  targets = TargetsFile.open(file, group.degree)
  writer = VerdictWriter(group)
  if targets.size() is some(size) and size > pieces.short_span {
    // A large file is read twice, to look for a bad line and then to answer, so no target is kept.
    targets.validate()
    print_certificate(group, () => print_while_reading(targets, writer))
  } else {
    parts = targets.gather(Packed.new, Packed.extend)
    print_certificate(group, () => {
      print_lines(parts, (edit lines, batch) => writer.write(batch, edit lines))
    })
  }
}

fn print_while_reading(targets: TargetsFile, writer: VerdictWriter) {
  targets.fold(
    pieces.short_span,
    new_part: () => Spares.take_one(),
    add_batch: (edit lines, batch) => writer.write(batch, edit lines),
    initial: (),
    add_part: (edit _, take lines) => print_and_reuse(lines),
  )
}

// Reads every target before the search for words starts, so a rejected file costs little. A line
// can be far longer than its target, so the parts are small.
fn prepare_words(generators: cli.File, file: cli.FileOrDash) -> (Finder, List<Packed>) {
  problem = read_problem(generators)
  parts = TargetsFile.open(file, problem.degree).fold(
    pieces.short_span,
    new_part: Packed.new,
    add_batch: Packed.extend,
    initial: List<Packed>(),
    add_part: (edit all, take part) => all.append(part.split()),
  )

  (Finder(problem.degree, problem.generators), parts)
}

fn print_words(generators: cli.File, file: cli.FileOrDash) {
  (finder, parts) = prepare_words(generators, file)
  print_line_for_each(parts, target => finder.answer_line(target))
}

fn certify_words(generators: cli.File, file: cli.FileOrDash) {
  (finder, parts) = prepare_words(generators, file)
  print_certificate(finder.group, () => {
    print_line_for_each(parts, target => finder.certificate_line(target))
  })
}

// A piece's targets are held until its turn comes, so this keeps them to about 8,000.
fn comparing_span(degree: Degree) -> Size { 16 * 1024 * degree }

fn read_expected(file: cli.FileOrDash, degree: Degree) -> TargetList {
  TargetsFile.open(file, degree).fold(
    comparing_span(degree),
    new_part: TargetList.new,
    add_batch: (edit part, batch) => part.extend(checking.as_images(batch)),
    initial: TargetList(),
    add_part: (edit whole, take part) => whole.append(part),
  )
}

fn check_certificate(options: Check) {
  problem = options.generators.map(read_problem)
  var expected: TargetList? = none, span_size: Size = pieces.long_span
  if problem is some(mine) and options.targets is some(given) {
    expected = read_expected(given, mine.degree)
    span_size = comparing_span(mine.degree)
  }

  file = options.certificate
  source = open(file.path())
  checker = with_reader(
    source,
    (take reader) => checking.read_certificate(source, reader, span_size, expected.take()),
  )
  summary = checker.finish() catch e { fail Failure.rejected("{file.text()}: {e.message}") }
  if problem is some(mine)
      and checker.difference(mine.degree, checking.as_images(mine.generators)) is some(found) {
    fail Failure.rejected("{file.text()}: {found.message()}")
  }

  var report = """
    valid certificate
    points: {summary.degree}
    generators: {summary.generators}
    arrangements: {summary.arrangements}
    reachable targets: {summary.reachable}
    unreachable targets: {summary.unreachable}
    """
  if problem is not none { report.add("\ngenerators match") }
  if options.targets is not none { report.add("\ntargets match") }
  print(add => add("{report}\n"))
}

fn run(command: Command) {
  match command {
    :count(generators) => print_count(read_group(generators))
    :test(generators, file) => print_answers(read_group(generators), file)
    :words(generators, file) => print_words(generators, file)
    :certify(generators, file, options) if options.words => certify_words(generators, file)
    :certify(generators, file, _) => certify(read_group(generators), file)
    :check(options) => check_certificate(options)
  }
}

// Prints the message on standard error, with any control characters escaped, and returns the code.
fn report_error(exit_code: u8, message: Str) -> u8 {
  io.report(exit_code, "permproof: {system.unquoted_line(message)}")
}

fn main() -> u8 {
  command = cli.read<Command>("permproof", reject_repeats: true) catch e { return cli.report(e) }
  if command.shared_pipe() is some((first, second)) {
    return report_error(2, "the {first} and the {second} can't both be the same pipe")
  }

  run(command) catch failure {
    return match failure {
      :rejected(message) => report_error(1, message)
      :read_failed(message) => report_error(2, message)
      :write_failed(message) => report_error(3, message)
    }
  }

  0
}
