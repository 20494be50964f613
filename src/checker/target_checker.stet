// Checks a certificate's lines about targets. Each depends only on the chain, so they can be
// checked in separate stretches.
import ./statement { parse }
import ./tables { Group }

// How many lines of each kind have been accepted.
pub data Tally { reachable: Int = 0, unreachable: Int = 0 }

// A stretch of a certificate: some true lines about targets, and whatever came after them.
pub type Stretch { pub readonly tally: Tally = Tally {}, pub readonly rest: List<u8> = [] }

pub fn Stretch.new() -> Stretch { Stretch {} }

pub type TargetChecker { group: Group, degree: Int }

pub fn TargetChecker.new(take group: Group, degree: Int) -> TargetChecker {
  TargetChecker { group, degree }
}

// Adds some whole lines to a stretch.
pub fn TargetChecker.read(self, text: [u8], edit stretch: Stretch) {
  size = if stretch.rest.is_empty() { @read_each(text, edit stretch.tally) } else { 0 }
  stretch.rest.extend(text[size..])
}

// Stops at the first line that isn't a true verdict, and returns where that starts.
fn TargetChecker.read_each(self, text: [u8], edit tally: Tally) -> Size {
  var size: Size = 0
  for line in text.split_inclusive('\n') {
    next = parse(line, @degree) catch _ { break }
    match next {
      :reachable(target, recipe) if @group.tables.replay(recipe) == target => tally.reachable += 1
      :unreachable(target) if not @group.contains(target) => tally.unreachable += 1
      else => break
    }

    size += line.size
  }

  size
}
