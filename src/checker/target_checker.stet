// Checks a certificate's lines about targets. Each depends only on the chain, so they can be
// checked in separate stretches.
part proofs/target_checker

import ./arrangement { has_every_point, is_reachable }
import ./comparison { TargetList }
import ./lookup { Images, Lookup, terms_of }
import ./proofs/packing { kept }
import ./spelling { calls_reachable, calls_unreachable }
import ./statement { Statement, is_recipe, lines_in, meaning, meanings, parse }
import ./tables { Group, product_of }
import ./tidy { TidyLines, reachable_count }
import ./truth { targets_in }

// A line's own recipe produces its target, or it has no recipe and nothing produces its target.
pub spec fn is_true_verdict(group: Group, said: Statement?) -> Bool {
  match said {
    some(:reachable(target, recipe)) =>
      product_of(group.tables.generators, group.tables.entries, recipe) == target
    some(:unreachable(target)) => not is_reachable(group.tables.generators, target)
    else => false
  }
}

// How many lines of each kind have been accepted.
pub data Tally { reachable: Int = 0, unreachable: Int = 0 }

spec fn Tally.total(self) -> Int { @reachable + @unreachable }

// A stretch of a certificate: some true lines about targets, and whatever came after them.
pub type Stretch {
  pub readonly tally: Tally = Tally {},
  pub readonly targets: TargetList?,  // Those of the accepted lines, if the checker lists them.
  pub readonly rest: List<u8> = [],
  pub readonly accepted: ProofOnly<List<List<u8>>> = proof_only([]),
  pub readonly checker: ProofOnly<TargetChecker>,
}
  claim @checker.has_accepted(@accepted, Tally {}, @tally)
  claim (@targets is not none) == @checker.lists_targets
  claim if @targets is some(list) {
    list.items() == targets_in(meanings(@accepted, @checker.degree))
  }

// All the text that has been added.
pub spec fn Stretch.text(self) -> [u8] { @accepted.flat_map(line => line) + @rest }

pub type TargetChecker {
  pub readonly lookup: Lookup,
  pub readonly degree: Int,
  pub readonly lists_targets: Bool,
}

pub fn TargetChecker.new(take group: Group, degree: Int, lists_targets: Bool) -> TargetChecker {
  claim result.lookup.group == old group and result.degree == degree
  claim result.lists_targets == lists_targets

  TargetChecker { lookup: Lookup(group), degree, lists_targets }
}

pub fn TargetChecker.new_stretch(self) -> Stretch {
  Stretch { targets: if @lists_targets { TargetList() } else { none }, checker: proof_only(self) }
}

spec fn TargetChecker.confirms(self, line: [u8]) -> Bool {
  is_true_verdict(@lookup.group, meaning(line, @degree))
}

// The lines are all true, and each has been counted once, under its own verdict.
spec fn TargetChecker.has_accepted(self, lines: [[u8]], earlier: Tally, tally: Tally) -> Bool {
  (every line in lines { @confirms(line) })
    and tally.total() == earlier.total() + lines.size
    and tally.reachable
      == earlier.reachable + meanings(lines, @degree).count(said => is_recipe(said))
}

// If there's a list, it has gained just these lines' targets, in order.
spec fn TargetChecker.has_listed(
  self,
  lines: [[u8]],
  earlier: TargetList?,
  listed: TargetList?,
) -> Bool {
  before = earlier else return listed is none
  listed is some(after) and after.items() == before.items() + targets_in(meanings(lines, @degree))
}

// Adds some whole lines to a stretch.
pub fn TargetChecker.read(self, text: [u8], edit stretch: Stretch, edit scratch: TidyLines) {
  proved require stretch.checker == self
  claim stretch.checker == self

  // It accepts some lines from the start of the text, and keeps all the others.
  claim stretch.text() == (old stretch).text() + text
  claim stretch.accepted.is_prefix_of((old stretch).accepted + lines_in(text))

  if not stretch.rest.is_empty() {
    stretch.rest.extend(text)
    return
  }

  var tally = stretch.tally
  size = if @read_all(text, edit tally, edit stretch.targets, edit scratch) {
    text.size
  } else {
    @read_each(text, edit tally, edit stretch.targets)
  }

  spec lines = lines_in(text)[..tally.total() - stretch.tally.total()]
  proof lines_are_the_parts(text)
  stretch.tally = tally
  stretch.accepted = proof_only(stretch.accepted + lines)
  stretch.rest.extend(text[size..])
}

// Accepts all the lines, if they're tidy and true, or else none of them.
fn TargetChecker.read_all(
  self,
  text: [u8],
  edit tally: Tally,
  edit listed: TargetList?,
  edit lines: TidyLines,
) -> Bool {
  claim if result { @has_accepted(lines_in(text), old tally, tally) } else { tally == old tally }
  claim if result { @has_listed(lines_in(text), old listed, listed) } else { listed == old listed }

  if not lines.read(text, @degree) { return false }
  spec as_read = lines
  targets: List<Images> = if listed is none { [] } else { lines.targets() }
  are_true = @lookup.produces_all(lines.recipes, lines.reachable)
    and @lookup.excludes_all(edit lines.unreachable)
  if are_true {
    proof batch_is_confirmed(self, as_read, lines_in(text))
    tally.reachable += lines.reachable.size
    tally.unreachable += lines.unreachable.size
    if edit listed is some(list) { list.extend(targets) }
  }

  are_true
}

// Stops at the first line that isn't a true verdict, and returns where that starts.
fn TargetChecker.read_each(self, text: [u8], edit tally: Tally, edit listed: TargetList?) -> Size {
  spec lines = lines_in(text)
  claim any count in 0..=lines.size {
    @has_accepted(lines[..count], old tally, tally)
      and @has_listed(lines[..count], old listed, listed)
      and result <= text.size
      and text[..result] == lines[..count].flat_map(line => line)
      and (count == lines.size or not @confirms(lines[count]))
  }

  group = @lookup.group
  var size: Size = 0
  proof lines_are_the_parts(text)
  for at, line in text.split_inclusive('\n') {
    invariant @has_accepted(lines[..at], old tally, tally)
    invariant @has_listed(lines[..at], old listed, listed)
    invariant size == lines[..at].flat_map(each => each).size

    proof unfold meaning(line, @degree)
    next = parse(line, @degree) catch _ { break }
    match next {
      :reachable(target, recipe) if group.tables.replay(recipe) == target => tally.reachable += 1
      :unreachable(target) if not group.contains(target) => tally.unreachable += 1
      else => break
    }

    if edit listed is some(list) and next.target() is some(target) { list.extend([target]) }
    size += line.size
  }

  spec count = tally.total() - (old tally).total()
  prove 0 <= count <= lines.size and @has_accepted(lines[..count], old tally, tally)
  prove lines == lines[..count] + lines[count..]
  size
}
