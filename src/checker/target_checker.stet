// Checks a certificate's lines about targets. Each depends only on the chain, so they can be
// checked in separate stretches.
import ./lookup { Lookup }
import ./statement { parse }
import ./tables { Group }
import ./tidy { TidyLines }

// How many lines of each kind have been accepted.
pub data Tally { reachable: Int = 0, unreachable: Int = 0 }

// A stretch of a certificate: some true lines about targets, and whatever came after them.
pub type Stretch { pub readonly tally: Tally = Tally {}, pub readonly rest: List<u8> = [] }

pub fn Stretch.new() -> Stretch { Stretch {} }

pub type TargetChecker { lookup: Lookup, degree: Int }

pub fn TargetChecker.new(take group: Group, degree: Int) -> TargetChecker {
  TargetChecker { lookup: Lookup(group), degree }
}

// Adds some whole lines to a stretch.
pub fn TargetChecker.read(self, text: [u8], edit stretch: Stretch, edit scratch: TidyLines) {
  if stretch.rest.is_empty() and @read_all(text, edit stretch.tally, edit scratch) { return }
  size = if stretch.rest.is_empty() { @read_each(text, edit stretch.tally) } else { 0 }
  stretch.rest.extend(text[size..])
}

// Accepts all the lines, if they're tidy and true, or else none of them.
fn TargetChecker.read_all(self, text: [u8], edit tally: Tally, edit lines: TidyLines) -> Bool {
  tested claim if result { @plain_reading(text, old tally) == (text.size, tally) }

  are_true = lines.read(text, @degree)
    and @lookup.produces_all(lines.recipes, lines.reachable)
    and @lookup.excludes_all(edit lines.unreachable)
  if are_true {
    tally.reachable += lines.reachable.size
    tally.unreachable += lines.unreachable.size
  }

  are_true
}

fn TargetChecker.plain_reading(self, text: [u8], take tally: Tally) -> (Size, Tally) {
  size = @read_each(text, edit tally)
  (size, tally)
}

// Stops at the first line that isn't a true verdict, and returns where that starts.
fn TargetChecker.read_each(self, text: [u8], edit tally: Tally) -> Size {
  group = @lookup.group
  var size: Size = 0
  for line in text.split_inclusive('\n') {
    next = parse(line, @degree) catch _ { break }
    match next {
      :reachable(target, recipe) if group.tables.replay(recipe) == target => tally.reachable += 1
      :unreachable(target) if not group.contains(target) => tally.unreachable += 1
      else => break
    }

    size += line.size
  }

  size
}
