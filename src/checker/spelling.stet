// How a tidy line about a target is spelled, as `certify` writes it without `--words`. This module
// is only for claims and proofs.
part proofs/spelling

import ./arrangement { Arrangement, point_count }
import ./lookup { Images, entry_term }
import ./proofs/packing { kept }
import ./proofs/words
import ./statement {
  gives_verdict, meaning, says_reachable, spells_images, spells_recipe, spells_term,
}

pub spec fn word_for(prefix: [u8], number: u8) -> [u8] { prefix + decimal(number) }

// Each number after a space and the prefix, as in " e4 e1".
pub spec fn spelled(prefix: [u8], numbers: [u8]) -> [u8] {
  numbers.flat_map(number => " " + word_for(prefix, number))
}

// The first few images, counting from 1.
pub spec fn labels_of(target: Images, degree: Int) -> [u8] {
  require 0 <= degree <= point_count

  target[..degree].map(image => u8(image + 1))
}

pub spec fn reachable_line(labels: [u8], numbers: [u8]) -> [u8] {
  "reachable" + spelled("", labels) + " =" + spelled("e", numbers) + "\n"
}

pub spec fn unreachable_line(labels: [u8]) -> [u8] { "unreachable" + spelled("", labels) + "\n" }

pub spec fn moves_only(target: Images, degree: Int) -> Bool {
  1 <= degree <= point_count and every point in degree..point_count { target[point] == point }
}

pub spec fn calls_reachable(line: [u8], degree: Int, target: Images, recipe: [u8]) -> Bool {
  moves_only(target, degree) and line == reachable_line(labels_of(target, degree), kept(recipe, 0))
}

pub spec fn calls_unreachable(line: [u8], degree: Int, target: Images) -> Bool {
  moves_only(target, degree) and line == unreachable_line(labels_of(target, degree))
}

// The plain parser reads such lines as they're meant.
pub proof fn unreachable_reads_back(target: Arrangement, degree: Int) {
  require moves_only(target.images, degree)

  spec labels = labels_of(target.images, degree)
  claim meaning(unreachable_line(labels), degree) == :unreachable(target)

  verdict_reads_back("unreachable", target, degree, "\n")
}

pub proof fn reachable_reads_back(target: Arrangement, degree: Int, numbers: [u8]) {
  require moves_only(target.images, degree), numbers.size <= 16, not numbers.has(0)

  spec labels = labels_of(target.images, degree)
  spec line = reachable_line(labels, numbers)
  spec recipe = numbers.map(number => entry_term(number))
  claim meaning(line, degree) == :reachable(target, recipe)

  (left, right) = ("reachable" + spelled("", labels) + " ", spelled("e", numbers) + "\n")
  verdict_reads_back("reachable", target, degree, " ")
  recipe_reads_back(numbers)
  cut_join(left, '=', right)
  prove says_reachable(line, degree, target, recipe)
}
