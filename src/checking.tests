import system { FakeDisk }
import ./certificate { Certified }
import ./checker/checker { Summary }
import ./checker/comparison { Difference }
import ./permutation { Degree }
import ./samples { plain_verdicts }

with Fs, Disk, FileInfo, FileControl = FakeDisk.new()

type Verdict = valid(Summary) | cut_short | rejected(BadLine)

fn verdict_of(checker: Checker) -> Verdict {
  Verdict.valid(checker.finish()) catch _ { :cut_short }
}

fn line_by_line(text: [u8]) -> Verdict {
  var checker = Checker()
  for at, line in text.lines() {
    checker.read(line) catch e {
      return :rejected(BadLine { number: at + 1, message: e.message })
    }
  }

  verdict_of(checker)
}

fn in_pieces(text: [u8], span_size: Size) -> Verdict {
  Fs.files["in"] = text
  source = Input.open("in")
  verdict_of(
    source.read((take reader) => read_certificate(source, reader, span_size, none))
  ) catch BadLine(line) {
    :rejected(line)
  }
}

test "a certificate with a line inserted anywhere gets the same verdict in pieces" {
  lines = samples.certificate(3, 4, 8).split_inclusive('\n').map(line => copy line)
  extra = each("", "\n", "end\n", "reachable 1 2 3 4 = g1 g1'\r\n", "unreachable 1 2 3 4\n")
  span_size = each(0, 50, pieces.long_span)
  for at in lines.size - 10..=lines.size {
    text = concat([lines[..at].flatten(), extra, lines[at..].flatten()])
    expect in_pieces(text, span_size) == line_by_line(text)
  }
}

test "so does one that's cut short or has a damaged byte" (seed: u64, position: u16, byte: u8) {
  var text = samples.certificate(seed, 5, 20)
  expect in_pieces(text, 100) is :valid(_)
  at = Int(position) % text.size
  expect in_pieces(text[..at], 100) == line_by_line(text[..at])
  text[at] = byte
  expect in_pieces(text, 100) == line_by_line(text)
}

type Change = keep | insert | repeat | remove | replace | swap | cut

fn changed(
  take targets: List<Permutation>,
  change: Change,
  at: Size,
  other: Permutation,
) -> List<Permutation> {
  match change {
    :keep => {}
    :insert => targets.insert(at + 1, other)
    :repeat => targets.insert(at, targets[at])
    :remove => _ = targets.remove(at)
    :replace => targets[at] = other
    :swap => targets.swap(at, (at + 1) % targets.size)
    :cut => targets.truncate(at)
  }

  targets
}

// The plain model: the first target that differs, or that only one side has, counting from 1.
fn plain_difference(mine: [Permutation], theirs: [Permutation]) -> Difference? {
  for at in 0..max(mine.size, theirs.size) {
    if mine.get(at) != theirs.get(at) { return :target(at + 1) }
  }

  none
}

test "the first target that differs is found, in pieces or line by line" (
  seed: u64,
  degree: Degree,
  position: u8,
) {
  generators = samples.generators(seed, degree)
  certified = Certified(degree, generators)
  theirs = samples.mixed(seed, degree, generators, 20)
  text =
    concat([certified.head, plain_verdicts(certified.chain, degree, theirs), certificate.last_line])
  Fs.files["in"] = text
  source = Input.open("in")
  for change in Change.all {
    mine = changed(theirs, change, position % 20, samples.shuffles(seed, degree, 21)[20])
    var expected = TargetList()
    expected.extend(as_images(mine))

    var by_lines = Checker(expected)
    for line in text.lines() { by_lines.read(line) }
    by_pieces = source.read((take reader) => read_certificate(source, reader, 200, expected))
    for checker in [by_lines, by_pieces] {
      expect checker.difference(degree, as_images(generators)) == plain_difference(mine, theirs)
    }
  }
}
