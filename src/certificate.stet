// Writes certificates. README.md gives the format.
import ./chain { Chain, Factor }
import ./checker/arrangement { reaches_exactly }
import ./checker/checker { Checker }
import ./checker/spelling { labels_of, spelled }
import ./checker/tables { Group }
import ./permutation { Degree, Permutation }

// A chain that the plain checker has accepted, with the part of a certificate that describes it.
pub type Certified {
  pub readonly degree: Degree,
  pub readonly chain: Chain,
  pub readonly head: List<u8>,
  pub readonly count: Int,
  pub readonly checked: ProofOnly<Group>,  // The checker's own tables.
}
  claim @chain.matches(@checked)
  claim reaches_exactly(@checked.tables.generators, @count)

// Some sequence of the generators produces the target.
pub spec fn Certified.reaches(self, target: Permutation) -> Bool { @checked.reaches(target) }

// The search for a chain isn't proved, so no answer is taken from one that hasn't been checked.
pub fn Certified.new(degree: Degree, generators: [Permutation]) -> Certified {
  claim result.degree == degree and has_generators(result.checked, generators)

  chain = Chain(generators)
  head = describe(degree, generators, chain)
  var checker = Checker()
  for line in head.lines() {
    checker.read(line) catch e { panic("the chain failed its check: {e.message}") }
  }

  group = checker.group() else panic("the chain's description has no count")
  if not (checker.degree() == degree
      and has_generators(group, generators)
      and chain.matches(group)) {
    panic("the chain isn't the one that was checked")
  }

  Certified { degree, chain, head, count: group.count(), checked: proof_only(group) }
}

fn has_generators(group: Group, generators: [Permutation]) -> Bool {
  listed = group.tables.generators
  listed.size == generators.size
    and every at in 0..listed.size { listed[at].images == generators[at] }
}

fn describe(degree: Degree, generators: [Permutation], chain: Chain) -> List<u8> {
  var out = concat(["permproof certificate 1\npoints {degree}\n"])
  for position, generator in generators {
    out.extend("generator g{position + 1}:")
    add_images(edit out, generator, degree)
    out.push('\n')
  }

  out.extend("chain\n")
  for position, entry in chain.entries {
    out.extend("entry e{position + 1}:")
    add_images(edit out, entry.permutation, degree)
    out.extend(" =")
    for factor in entry.recipe { out.extend(factor_text(factor)) }
    out.push('\n')
  }

  out.extend("count {chain.count()}\n")
  out
}

pub fn factor_text(factor: Factor) -> Text {
  match factor {
    :generator(position) => " g{position + 1}"
    :entry(position) => " e{position + 1}"
    :inverse_entry(position) => " e{position + 1}'"
  }
}

pub fn add_images(edit out: List<u8>, permutation: Permutation, degree: Degree) {
  claim out == old out + spelled("", labels_of(permutation, degree))

  for image in permutation[..degree] { out.extend(" {image + 1}") }
}

pub const last_line = "end\n"
