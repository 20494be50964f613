// Why the lines that have been accepted stay true as more are read.
part of checker

// The parts of a certificate, in order. A stage is in the section of the line that led to it.
spec fn section_of(line: Statement?) -> Int {
  known = line else return 0
  match known {
    :title => 1
    :points(_) | :generator(_, _) => 2
    :chain | :entry(_, _, _) => 3
    :count(_) | :reachable(_, _) | :unreachable(_) => 4
    :end => 5
  }
}

spec fn Stage.section(self) -> Int {
  match self {
    :before_title => 0
    :before_points => 1
    :in_generators(_) => 2
    :in_chain(_) => 3
    :in_targets(_) => 4
    :ended(_) => 5
  }
}

// What accepting a line does to a stage.
spec fn is_transition(before: Stage, line: Statement, after: Stage) -> Bool {
  starts_section = line is :title | :points(_) | :chain | :count(_) | :end
  after.section() == section_of(line)
    and after.section() == before.section() + Int(starts_section)
    and after.generators() == before.generators() + generators_in([line])
    and after.entries() == before.entries() + entries_in([line])
}

// The stage is where these lines lead.
spec fn Stage.follows(self, said: [Statement?], summary: Summary) -> Bool {
  @generators() == generators_in(said)
    and @entries() == entries_in(said)
    and (every line in said { section_of(line) <= @section() })
    and (@section() < 2 or said.has(some(:points(summary.degree))))
    and (every line in said {
      if line is some(:points(degree)) { degree == summary.degree }
    })
    and (@section() < 4 or said.has(some(:count(summary.arrangements))))
    and (self is :ended(_)) == has_ended(said)
}

proof fn transition_keeps_truth(
  said: [Statement?],
  summary: Summary,
  before: Stage,
  line: Statement,
  after: Stage,
) {
  require before.follows(said, summary), is_transition(before, line, after)
  require is_true(line, after.generators(), after.entries())

  spec longer = said + [some(line)]
  claim after.generators() == generators_in(longer), after.entries() == entries_in(longer)
  claim if are_all_true(said) { are_all_true(longer) }
}

proof fn verdicts_keep_truth(said: [Statement?], group: Group, more: [Statement?]) {
  spec tables = group.tables

  require are_all_true(said),
    tables.generators == generators_in(said),
    tables.entries == entries_in(said)
  require every line in more { is_true_verdict(group, line) }

  claim are_all_true(said + more)

  prove every line in more { is_true(line, tables.generators, tables.entries) } by {
    if line is some(:reachable(_, recipe)) { recipe_makes_reachable(tables, recipe) }
  }
}

proof fn verdicts_define_nothing(said: [Statement?]) {
  require every line in said { is_recipe(line) or is_refusal(line) }
  claim generators_in(said) == [], entries_in(said) == []
  claim said.count(line => is_recipe(line)) + said.count(line => is_refusal(line)) == said.size

  if said.last() is some(last) { verdicts_define_nothing(said[..said.size - 1]) }
}
