// The plain checker. It reads a certificate a line at a time, and keeps only the chain.
import ./arrangement { Arrangement, is_reachable, reaches_exactly }
import ./statement { Objection, Statement, parse }
import ./tables { Group, Tables, Term }
import ./target_checker { Tally, TargetChecker }

type Stage =
  | before_title
  | before_points
  | in_generators(List<Arrangement>)
  | in_chain(Tables)
  | in_targets(Group)
  | ended(List<Arrangement>)

// What a certificate has established.
pub data Summary {
  degree: Int = 0,
  generators: Int = 0,
  arrangements: Int = 0,
  reachable: Int = 0,
  unreachable: Int = 0,
}

pub type Checker { stage: Stage = :before_title, summary: Summary = Summary {} }

pub fn Checker.new() -> Checker { Checker {} }

pub fn Checker.read(edit self, line: [u8]) {
  next = parse(line, @summary.degree)
  @stage.accept(next)
  match next {
    :points(degree) => @summary.degree = degree
    :generator(_, _) => @summary.generators += 1
    :count(count) => @summary.arrangements = count
    :reachable(_, _) => @summary.reachable += 1
    :unreachable(_) => @summary.unreachable += 1
    :title | :chain | :entry(_, _, _) | :end => {}
  }
}

// Returns none unless lines about targets may come next.
pub fn Checker.for_targets(self) -> TargetChecker? {
  if @stage is :in_targets(group) { TargetChecker(group, @summary.degree) } else { none }
}

// Counts the next lines, which the checker from `for_targets` has accepted.
pub fn Checker.add(edit self, tally: Tally) {
  if tally != Tally {} and @stage is not :in_targets(_) { fail Objection.out_of_order }
  @summary.reachable += tally.reachable
  @summary.unreachable += tally.unreachable
}

pub fn Checker.finish(self) -> Summary {
  if @stage is not :ended(_) { fail Objection.cut_short }
  @summary
}

// The certificate's generators, once it has listed them all.
spec fn Stage.generators(self) -> List<Arrangement>? {
  match self {
    :before_title | :before_points | :in_generators(_) => none
    :in_chain(tables) => tables.generators
    :in_targets(group) => group.tables.generators
    :ended(generators) => generators
  }
}

spec fn is_true(line: Statement, known: List<Arrangement>?) -> Bool {
  match line {
    :count(count) => known is some(generators) and reaches_exactly(generators, count)
    :reachable(target, _) => known is some(generators) and is_reachable(generators, target)
    :unreachable(target) => known is some(generators) and not is_reachable(generators, target)
    :title | :points(_) | :generator(_, _) | :chain | :entry(_, _, _) | :end => true
  }
}

fn Stage.accept(edit self, line: Statement) {
  // Every line that's accepted is true, and all are about the same generators.
  claim if succeeds { is_true(line, @generators()) }
  claim if (old self).generators() is some(generators) { @generators() == generators }

  // Those generators are the ones that the certificate lists.
  claim if succeeds and line is :points(_) { self is :in_generators(listed) and listed.is_empty() }
  claim if succeeds and old self is :in_generators(listed) {
    if line is :generator(_, next) {
      self is :in_generators(longer) and longer == listed + [next]
    } else {
      @generators() == listed
    }
  }

  match line {
    :title if self is :before_title => self = :before_points
    :points(_) if self is :before_points => self = :in_generators([])
    :generator(name, generator) if edit self is :in_generators(generators) => {
      if name != :generator(generators.size) { fail Objection.out_of_order }
      generators.push(generator)
    }
    :chain if self is :in_generators(generators) => self = :in_chain(Tables(generators))
    :entry(name, entry, recipe) if edit self is :in_chain(tables) => {
      if name != :entry(tables.entries.size) { fail Objection.out_of_order }
      check_recipe(tables, recipe, entry)
      if not tables.add(entry) { fail Objection.needless_entry }
    }
    :count(count) if self is :in_chain(tables) => {
      group = Group.of(tables) else fail Objection.incomplete_chain
      if group.count() != count { fail Objection.wrong_count }
      self = :in_targets(group)
    }
    :reachable(target, recipe) if self is :in_targets(group) =>
      check_recipe(group.tables, recipe, target)
    :unreachable(target) if self is :in_targets(group) => {
      if group.contains(target) { fail Objection.is_reachable }
    }
    :end if self is :in_targets(group) => self = :ended(group.tables.generators)
    else => fail Objection.out_of_order
  }
}

fn check_recipe(tables: Tables, recipe: [Term], target: Arrangement) {
  claim succeeds == (tables.replay(recipe) == target)

  made = tables.replay(recipe) else fail Objection.undefined_name
  if made != target { fail Objection.wrong_recipe }
}
