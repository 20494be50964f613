// `test` says whether each target is reachable.
import cli
import ../answers { Answers }
import ../certificate { Certified }
import ../output { Output }
import ../printing { print }
import ../sieve { Sieve }
import ../targets_file { TargetsFile }

// Every target is read before any answer is printed, so a rejected file prints nothing.
pub fn print_answers(certified: Certified, file: cli.FileOrDash) {
  sieve = Sieve(certified)
  parts = TargetsFile.open(file, certified.degree)
    .gather(Answers.new, (edit answers, batch) => sieve.test_batch(batch, edit answers))

  var output = Output()
  print(
    add => for answers in parts {
      output.clear()
      answers.write(edit output)
      add(output.bytes())
    }
  )
}
