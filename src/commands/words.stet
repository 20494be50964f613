// `words` gives each reachable target a word in the generators.
import cli
import ../finder { Finder }
import ../generators_file { Problem }
import ../packed { Packed }
import ../pieces
import ../printing { print_line_for_each }
import ../targets_file { TargetsFile }

pub fn print_words(problem: Problem, file: cli.FileOrDash) {
  (finder, parts) = prepare_words(problem, file)
  print_line_for_each(parts, target => finder.answer_line(target))
}

// Reads every target before the search for words starts, so a rejected file costs little. A line
// can be far longer than its target, so the parts are small.
pub fn prepare_words(problem: Problem, file: cli.FileOrDash) -> (Finder, List<Packed>) {
  parts = TargetsFile.open(file, problem.degree).fold(
    pieces.short_span,
    new_part: Packed.new,
    add_batch: Packed.extend,
    initial: List<Packed>(),
    add_part: (edit all, take part) => all.append(part.split()),
  )

  (Finder(problem.degree, problem.generators), parts)
}
