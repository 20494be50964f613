// The plain checker. It reads a certificate a line at a time, or takes whole stretches of lines
// about targets that a TargetChecker has accepted. It keeps the generators, the chain and any
// targets that the user expects, but none of the certificate's own targets.
part proofs/checker

import ./arrangement { Arrangement, reaches_exactly }
import ./comparison { Comparison, Difference, TargetList, common_size, first_differ_at }
import ./lookup { Images }
import ./statement { Objection, Statement, is_recipe, is_refusal, meaning, meanings, parse }
import ./tables { Group, Tables, Term, product_of, recipe_makes_reachable }
import ./target_checker { Stretch, Tally, TargetChecker, is_true_verdict }
import ./truth { are_all_true, entries_in, generators_in, is_true, targets_in }

type Stage =
  | before_title
  | before_points
  | in_generators(List<Arrangement>)
  | in_chain(Tables)
  | in_targets(Group)
  | ended(Group)

// What a certificate has established.
pub data Summary {
  degree: Int = 0,
  generators: Int = 0,
  arrangements: Int = 0,
  reachable: Int = 0,
  unreachable: Int = 0,
}

spec fn Summary.counts(self, said: [Statement?]) -> Bool {
  @generators == generators_in(said).size
    and @reachable == said.count(line => is_recipe(line))
    and @unreachable == said.count(line => is_refusal(line))
}

pub type Checker {
  stage: Stage = :before_title,
  summary: Summary = Summary {},
  comparison: Comparison?,  // This is none if any targets will do.

  // What each line that it accepted means.
  pub readonly said: ProofOnly<List<Statement?>> = proof_only([]),
}
  claim @summary.counts(@said), @stage.follows(@said, @summary)
  claim if @comparison is some(comparison) { comparison.listed == targets_in(@said) }
  claim every method { @expected() == (old self).expected() }
  claim every method {
    every other: TargetChecker {
      if (old self).relies_on(other) { @relies_on(other) }
    }
  }

// It has accepted nothing false.
pub spec fn Checker.is_sound(self) -> Bool { are_all_true(@said) }

pub spec fn Checker.expected(self) -> TargetList? { @comparison?.expected }

pub fn Checker.new(take expected: TargetList? = none) -> Checker {
  claim result.said.is_empty(), result.is_sound(), result.expected() == old expected

  Checker { comparison: if take expected is some(targets) { Comparison(targets) } else { none } }
}

pub fn Checker.read(edit self, line: [u8]) {
  claim if succeeds {
    @said == old @said + [meaning(line, old @summary.degree)]
  } else {
    self == old self
  }

  claim if (old self).is_sound() { @is_sound() }

  next = parse(line, @summary.degree)
  proof unfold meaning(line, @summary.degree)
  @stage.accept(next)
  proof transition_keeps_truth(@said, @summary, old @stage, next, @stage)
  @said = proof_only(@said + [some(next)])
  if edit @comparison is some(comparison) and next.target() is some(target) {
    var alone = TargetList()
    alone.extend([target])
    comparison.add(alone)
  }

  match next {
    :points(degree) => @summary.degree = degree
    :generator(_, _) => @summary.generators += 1
    :count(count) => @summary.arrangements = count
    :reachable(_, _) => @summary.reachable += 1
    :unreachable(_) => @summary.unreachable += 1
    :title | :chain | :entry(_, _, _) | :end => {}
  }
}

// The number from the "points" line, or 0 before that.
pub fn Checker.degree(self) -> Int { @summary.degree }

// The complete tables, if lines about targets may come next.
pub fn Checker.group(self) -> read Group? {
  if @stage is :in_targets(group) { group } else { none }
}

// The other checker has this certificate's chain and its number of points.
pub spec fn Checker.relies_on(self, other: TargetChecker) -> Bool {
  @stage is :in_targets(group) | :ended(group)
    and other.lookup.group == group
    and other.degree == @summary.degree
}

// Returns none unless lines about targets may come next.
pub fn Checker.for_targets(self) -> TargetChecker? {
  claim if result is some(other) { @relies_on(other) }

  if @stage is :in_targets(group) {
    TargetChecker(group, @summary.degree, lists_targets: @comparison is not none)
  } else {
    none
  }
}

// Counts the next lines, which the checker from `for_targets` has accepted.
pub fn Checker.add(edit self, stretch: Stretch) {
  claim if (old self).is_sound() and (old self).relies_on(stretch.checker) { @is_sound() }
  claim if succeeds {
    @said == old @said + meanings(stretch.accepted, stretch.checker.degree)
  } else {
    self == old self
  }

  if stretch.tally == Tally {} { return }
  if @stage is not :in_targets(_) { fail Objection.out_of_order }
  spec more = meanings(stretch.accepted, stretch.checker.degree)
  proof verdicts_define_nothing(more)
  proof if are_all_true(@said) and @relies_on(stretch.checker) {
    verdicts_keep_truth(@said, stretch.checker.lookup.group, more)
  }

  @said = proof_only(@said + more)
  @summary.reachable += stretch.tally.reachable
  @summary.unreachable += stretch.tally.unreachable
  if edit @comparison is some(comparison) {
    comparison.add(stretch.targets else panic("the stretch didn't list its targets"))
  }
}

spec fn has_ended(said: [Statement?]) -> Bool { said.last() is some(some(:end)) }

pub fn Checker.finish(self) -> Summary {
  proved require @is_sound()
  claim succeeds == has_ended(@said)

  // The certificate is true, and so is each number of its summary.
  claim if succeeds {
    are_all_true(@said)
      and result.counts(@said)
      and @said.has(some(:points(result.degree)))
      and reaches_exactly(generators_in(@said), result.arrangements)
  }

  if @stage is not :ended(_) { fail Objection.cut_short }
  @summary
}

// The first way in which the certificate isn't about this problem, with the expected targets.
pub fn Checker.difference(self, degree: Int, generators: [Images]) -> Difference? {
  require @stage is :ended(_)
  spec their_generators = generators_in(@said).map(generator => generator.images)
  spec same_points = @said.has(some(:points(degree)))
  spec same_generators = their_generators == generators
  spec same_targets = if @expected() is some(mine) {
    targets_in(@said) == mine.items()
  } else {
    true
  }

  // A certificate about another problem never passes, and one about this problem always does.
  claim (result is none) == (same_points and same_generators and same_targets)
  claim every line in @said {
    if result is none and line is some(:points(number)) { number == degree }
  }

  claim if result is some(found) {
    match found {
      :points => not same_points
      :generator(number) => same_points and first_differ_at(their_generators, generators, number)
      :target(number) => same_points
        and same_generators
        and @expected() is some(mine)
        and first_differ_at(targets_in(@said), mine.items(), number)
    }
  }

  if @summary.degree != degree { return :points }
  listed = @stage.generators().map(generator => generator.images)
  if listed != generators { return :generator(common_size(listed, generators) + 1) }
  :target(try @comparison?.first_difference())
}

fn Stage.generators(self) -> [Arrangement] {
  match self {
    :before_title | :before_points => []
    :in_generators(generators) => generators
    :in_chain(tables) => tables.generators
    :in_targets(group) | :ended(group) => group.tables.generators
  }
}

spec fn Stage.entries(self) -> [Arrangement] {
  match self {
    :before_title | :before_points | :in_generators(_) => []
    :in_chain(tables) => tables.entries
    :in_targets(group) | :ended(group) => group.tables.entries
  }
}

fn Stage.accept(edit self, line: Statement) {
  // Every line that's accepted is true, of the generators and entries that have been listed.
  claim if succeeds { is_true(line, @generators(), @entries()) }
  claim if succeeds { is_transition(old self, line, self) } else { self == old self }
  claim if old self is :in_targets(group) | :ended(group) {
    self == :in_targets(group) or self == :ended(group)
  }

  match line {
    :title if self is :before_title => self = :before_points
    :points(_) if self is :before_points => self = :in_generators([])
    :generator(name, generator) if edit self is :in_generators(generators) => {
      if name != :generator(generators.size) { fail Objection.out_of_order }
      generators.push(generator)
    }
    :chain if self is :in_generators(generators) => self = :in_chain(Tables(generators))
    :entry(name, entry, recipe) if edit self is :in_chain(tables) => {
      if name != :entry(tables.entries.size) { fail Objection.out_of_order }
      check_recipe(tables, recipe, entry)
      if not tables.add(entry) { fail Objection.needless_entry }
    }
    :count(count) if self is :in_chain(tables) => {
      group = Group.of(tables) else fail Objection.incomplete_chain
      if group.count() != count { fail Objection.wrong_count }
      self = :in_targets(group)
    }
    :reachable(target, recipe) if self is :in_targets(group) =>
      check_recipe(group.tables, recipe, target)
    :unreachable(target) if self is :in_targets(group) => {
      if group.contains(target) { fail Objection.is_reachable }
    }
    :end if self is :in_targets(group) => self = :ended(group)
    else => fail Objection.out_of_order
  }
}

fn check_recipe(tables: Tables, recipe: [Term], target: Arrangement) {
  claim succeeds == (product_of(tables.generators, tables.entries, recipe) == target)

  made = tables.replay(recipe) else fail Objection.undefined_name
  if made != target { fail Objection.wrong_recipe }
}
