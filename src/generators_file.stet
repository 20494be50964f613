// Reads a generators file, which has a "points N" line and then the generators.
import cli
import ./certificate { Certified }
import ./failure { Failure }
import ./hidden_lines { fail_if_hiding }
import ./input
import ./permutation { Degree, Permutation }
import ./reading { open, with_reader }
import ./syntax { SyntaxError, on_line }

pub data Problem { degree: Degree, generators: List<Permutation> }

pub fn read_problem(file: cli.File) -> Problem {
  var problem: Problem? = none, number = 0
  with_reader(open(file.path()), (take reader) => reader.each_line(line => {
    number += 1
    on_line(number, () => fail_if_hiding(line))
    text = input.content(line) else return
    on_line(number, () => if edit problem is some(started) {
      started.generators.push(input.parse_permutation(text, started.degree))
    } else {
      problem = Problem { degree: input.parse_header(text), generators: [] }
    })
  }))

  problem else fail Failure.rejected("{file.text()}: {SyntaxError.no_header.message}")
}

// Reads the generators, and builds and checks their chain.
pub fn read_certified(file: cli.File) -> Certified {
  problem = read_problem(file)
  Certified(problem.degree, problem.generators)
}
