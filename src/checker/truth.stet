// What it means for a certificate to be true. This module is only for claims and proofs, and says
// nothing of how a certificate is checked.
import ./arrangement { Arrangement, is_reachable, reaches_exactly }
import ./lookup { Images }
import ./statement { Statement }
import ./tables { product_of }

pub spec fn generators_in(said: [Statement?]) -> [Arrangement] {
  said.flat_map(line => if line is some(:generator(_, generator)) { [generator] } else { [] })
}

pub spec fn entries_in(said: [Statement?]) -> [Arrangement] {
  said.flat_map(line => if line is some(:entry(_, entry, _)) { [entry] } else { [] })
}

pub spec fn targets_in(said: [Statement?]) -> [Images] {
  said.flat_map(line => if line is some(:reachable(target, _) | :unreachable(target)) {
    [target.images]
  } else {
    []
  })
}

pub spec fn is_true(line: Statement?, generators: [Arrangement], entries: [Arrangement]) -> Bool {
  known = line else return false
  match known {
    :generator(name, generator) => name is :generator(at) and generators.get(at) == generator
    :entry(name, entry, recipe) => name is :entry(at)
      and entries.get(at) == entry
      and product_of(generators, entries[..at], recipe) == entry
    :count(count) => reaches_exactly(generators, count)
    :reachable(target, recipe) =>
      product_of(generators, entries, recipe) == target and is_reachable(generators, target)
    :unreachable(target) => not is_reachable(generators, target)
    :title | :points(_) | :chain | :end => true
  }
}

// Every line is true of the generators and the entries that the lines themselves list.
pub spec fn are_all_true(said: [Statement?]) -> Bool {
  every line in said { is_true(line, generators_in(said), entries_in(said)) }
}
