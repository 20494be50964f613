// The command line and the exit codes. Each command's work is in commands/.
import cli
import io
import system
import ./commands/certify { certify_with_entries, certify_with_words }
import ./commands/check { check_certificate }
import ./commands/count { print_count }
import ./commands/test { print_answers }
import ./commands/words { print_words }
import ./generators_file { read_certified, read_problem }
import ./pieces

// Decides which rearrangements of up to sixteen points some starting permutations can produce.
type Command =
  | count(generators: cli.File)  // print how many arrangements are reachable
  | test(generators: cli.File, targets: cli.FileOrDash)  // say whether each target is reachable
  | certify(generators: cli.File, targets: cli.FileOrDash, Certify)  // print a certificate of both
  | words(generators: cli.File, targets: cli.FileOrDash)  // give each reachable target a word
  | check(Check)  // replay a certificate with the plain checker

data Certify {
  words: Bool,  // write each target's recipe as a word in the generators
}

data Check {
  certificate: cli.FileOrDash,
  generators: cli.File?,     // the certificate has to list just these generators, in order
  targets: cli.FileOrDash?,  // and just these targets, in order
}
  where targets is none or generators is not none, "--targets needs --generators",
    not (certificate.file() is none and targets is some(given) and given.file() is none),
    "the certificate and the targets can't both be standard input"

Command is cli.Cli
Certify is cli.Cli

Check is cli.Cli {
  certificate as "CERTIFICATE", generators as "--generators FILE", targets as "--targets FILE"
}

// All that a command reads, each with its name in messages. Standard input has no path.
fn Command.inputs(self) -> List<(Text, Path?)> {
  match self {
    :count(generators) => [("generators", generators.path())]
    :test(generators, file) | :certify(generators, file, _) | :words(generators, file) => [
      ("generators", generators.path()),
      ("targets", file.path()),
    ]
    :check(options) => {
      var inputs: List<(Text, Path?)> = [("certificate", options.certificate.path())]
      if options.generators is some(file) { inputs.push(("generators", file.path())) }
      if options.targets is some(file) { inputs.push(("targets", file.path())) }
      inputs
    }
  }
}

// Names two inputs that are the same pipe. The one that's read first would take the other's lines.
fn Command.shared_pipe(self) -> (Text, Text)? {
  inputs = @inputs()
  for at, (second, path) in inputs {
    for (first, earlier) in inputs[..at] {
      if pieces.are_one_pipe(earlier, path) { return (first, second) }
    }
  }

  none
}

fn run(command: Command) {
  match command {
    :count(generators) => print_count(read_certified(generators))
    :test(generators, targets) => print_answers(read_certified(generators), targets)
    :words(generators, targets) => print_words(read_problem(generators), targets)
    :certify(generators, targets, options) if options.words =>
      certify_with_words(read_problem(generators), targets)
    :certify(generators, targets, _) => certify_with_entries(read_certified(generators), targets)
    :check(options) =>
      check_certificate(options.certificate, options.generators.map(read_problem), options.targets)
  }
}

// Prints the message on standard error, with any control characters escaped, and returns the code.
fn report_error(exit_code: u8, message: Str) -> u8 {
  io.report(exit_code, "permproof: {system.unquoted_line(message)}")
}

fn main() -> u8 {
  command = cli.read<Command>("permproof", reject_repeats: true) catch e { return cli.report(e) }
  if command.shared_pipe() is some((first, second)) {
    return report_error(2, "the {first} and the {second} can't both be the same pipe")
  }

  run(command) catch failure {
    return match failure {
      :rejected(message) => report_error(1, message)
      :read_failed(message) => report_error(2, message)
      :write_failed(message) => report_error(3, message)
    }
  }

  0
}
