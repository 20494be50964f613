// `certify` prints a certificate. A target's recipe names entries of the chain, or is a word.
import cli
import ../certificate { Certified }
import ../failure { Failure }
import ../generators_file { Problem }
import ../output { Spares }
import ../packed { Packed }
import ../pieces
import ../printing { print_and_reuse, print_bytes, print_line_for_each, print_lines }
import ../targets_file { TargetsFile }
import ../verdicts { VerdictWriter }
import ./words { prepare_words }

pub fn certify_with_entries(certified: Certified, file: cli.FileOrDash) {
  targets = TargetsFile.open(file, certified.degree)
  writer = VerdictWriter(certified)
  if targets.size() is some(size) and size > pieces.short_span {
    // A large file is read twice, to look for a bad line and then to answer, so no target is kept.
    targets.validate()
    print_certificate(certified, () => print_while_reading(targets, writer))
  } else {
    parts = targets.gather(Packed.new, Packed.extend)
    print_certificate(certified, () => {
      print_lines(parts, (edit lines, batch) => writer.write(batch, edit lines))
    })
  }
}

pub fn certify_with_words(problem: Problem, file: cli.FileOrDash) {
  (finder, parts) = prepare_words(problem, file)
  print_certificate(finder.certified, () => {
    print_line_for_each(parts, target => finder.certificate_line(target))
  })
}

// Call this only once the targets have been read, so that a rejected file prints nothing.
fn print_certificate(certified: Certified, print_verdicts: fn() fails Failure) {
  print_bytes(certified.head)
  print_verdicts()
  print_bytes(certificate.last_line)
}

fn print_while_reading(targets: TargetsFile, writer: VerdictWriter) {
  targets.fold(
    pieces.short_span,
    new_part: () => Spares.take_one(),
    add_batch: (edit lines, batch) => writer.write(batch, edit lines),
    initial: (),
    add_part: (edit _, take lines) => print_and_reuse(lines),
  )
}
