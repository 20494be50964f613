// Permutations for the tests of several modules.
import random
import ./answers { Answers }
import ./certificate as format { Certified }
import ./chain { Chain }
import ./output { Output }
import ./permutation { Degree, Permutation, identity }
import ./sieve { Sieve }

// Returns permutations drawn evenly from all those of `degree` points.
pub fn shuffles(seed: u64, degree: Degree, count: Size) -> List<Permutation> {
  var rng = random.new(seed)
  List.filled_by(count, _ => {
    var images = identity
    rng.shuffle(edit images[..degree])
    images
  })
}

// Few enough points for `search`.
pub type SmallDegree = Int where 1 <= it <= 6

// Returns up to four generators. Each is a few swaps, since full shuffles seldom make a small
// group.
pub fn generators(seed: u64, degree: Degree) -> List<Permutation> {
  var rng = random.new(seed)
  List.filled_by(rng.below(5), _ => {
    var images = identity
    for _ in 0..rng.below(degree + 1) { images.swap(rng.below(degree), rng.below(degree)) }
    images
  })
}

fn followed_by(first: Permutation, second: Permutation) -> Permutation {
  var product = first
  for edit image in product { image = second[Int(image)] }
  product
}

// Returns the arrangements along a random walk, which are all reachable.
pub fn walk(seed: u64, starts: [Permutation], count: Size) -> List<Permutation> {
  var rng = random.new(seed), current = identity
  List.filled_by(count, _ => {
    if rng.choice(starts) is some(start) { current = followed_by(current, start) }
    current
  })
}

// Returns targets that are each from a walk or a shuffle, in no pattern.
pub fn mixed(seed: u64, degree: Degree, starts: [Permutation], count: Size) -> List<Permutation> {
  var rng = random.new(seed)
  kinds = [walk(seed, starts, count), shuffles(seed, degree, count)]
  List.filled_by(count, at => kinds[rng.below(2)][at])
}

// The plain model: it finds all that's reachable by trying every generator on every arrangement.
pub fn search(starts: [Permutation]) -> Set<Permutation> {
  var found = Set.of([identity]), waiting: List<Permutation> = [identity]
  while waiting.pop() is some(current) {
    for start in starts {
      next = followed_by(current, start)
      if not found.has(next) {
        found.add(next)
        waiting.push(next)
      }
    }
  }

  found
}

// Every step with its name, in dictionary order, including those that repeat.
fn named_steps(starts: [Permutation]) -> List<(Text, Permutation)> {
  var steps = List<(Text, Permutation)>()
  for at, start in starts {
    var sources = identity
    for point, image in start { sources[Int(image)] = u8(point) }
    steps.append([("g{at + 1}", start), ("g{at + 1}'", sources)])
  }

  steps
}

// What a word such as " g1 g2'" makes, or none if a step undoes the one before it.
pub fn replay(starts: [Permutation], word: Str) -> Permutation? {
  steps = Map.of_pairs(named_steps(starts))
  var made = identity, before: Permutation? = none
  for name in word.words() {
    next = followed_by(made, steps[name])
    if next == before { return none }
    before = made
    made = next
  }

  made
}

// The plain model of words: each near arrangement's first shortest word, as in " g1 g2'".
pub fn near_words(starts: [Permutation], limit: Int) -> Map<Permutation, Text> {
  steps = named_steps(starts)
  var near = Map<Permutation, Text>(), layer = Map.of_pairs([(identity, List<Int>())])
  while not layer.is_empty() and near.size + layer.size <= limit {
    for made, word in layer { near[made] = word.map(at => " {steps[at].0}").join("") }
    var next_layer = Map<Permutation, List<Int>>()
    for made, word in layer {
      for at, (_, step) in steps {
        next = followed_by(made, step)
        if near.has(next) { continue }
        longer = word + [at]
        edit best = next_layer.get_or_insert(next, longer)
        if longer < best { best = longer }
      }
    }

    layer = next_layer
  }

  near
}

// Makes a permutation from disjoint cycles of points that count from 1.
fn cycles(all: [List<u8>]) -> Permutation {
  var images = identity
  for cycle in all {
    for at, point in cycle { images[Int(point) - 1] = cycle[(at + 1) % cycle.size] - 1 }
  }

  images
}

fn rotation(first: Int, last: Int) -> Permutation {
  cycles([List.filled_by(last - first + 1, at => u8(first + at))])
}

pub fn alternating_16() -> List<Permutation> { [rotation(1, 3), rotation(2, 16)] }

// Generators, each with the order of their group.
pub fn known_groups() -> List<(List<Permutation>, Int)> {
  mathieu_11: List<Permutation> = [rotation(1, 11), cycles([[3, 7, 11, 8], [4, 10, 5, 6]])]
  mathieu_12 = mathieu_11 + [cycles([[1, 12], [2, 11], [3, 6], [4, 8], [5, 9], [7, 10]])]
  mirror = cycles(List.filled_by(8, at => [u8(at + 1), u8(16 - at)]))
  [
    ([], 1),
    ([identity], 1),
    ([cycles([[1, 2, 3, 4], [5, 6, 7, 8, 9], [10, 11, 12, 13, 14, 15, 16]])], 4 * 5 * 7),
    ([rotation(1, 16), mirror], 32),
    (mathieu_11, 7920),
    (mathieu_12, 95_040),
    ([rotation(1, 2), rotation(1, 8), mirror], 2 * 40_320 * 40_320),
    (alternating_16(), 10_461_394_944_000),
    ([rotation(1, 2), rotation(1, 16)], 20_922_789_888_000),
  ]
}

// A line for each target, with single spaces.
pub fn tidy_text(targets: [Permutation], degree: Degree) -> List<u8> {
  lines = targets.map(target => target[..degree].map(image => "{image + 1}").join(" ") + "\n")
  lines.join("").into_bytes()
}

// The same, with any spacing, blank lines, and some numbers padded with a zero.
pub fn untidy_text(seed: u64, targets: [Permutation], degree: Degree) -> List<u8> {
  var rng = random.new(seed), text = ""
  for target in targets {
    for at, image in target[..degree] {
      if at > 0 {
        text.push(if rng.below(8) == 0 { '\t' } else { ' ' })
      }

      text.add(" ".repeat(rng.below(if rng.below(30) == 0 { 150 } else { 2 })))
      text.add(Int(image + 1).zero_pad(1 + rng.below(2)))
    }

    endings: [Str; 4] = ["\n", "\r\n", " \n", "\n\n \r\n"]
    text.add(endings[rng.below(4)])
  }

  text.into_bytes()
}

// What a batch test prints for each target.
pub fn verdicts(certified: Certified, targets: [Permutation]) -> List<Bool> {
  var answers = Answers(), output = Output()
  Sieve(certified).test_batch(targets, edit answers)
  answers.write(edit output)
  output.bytes().lines().map(line => line == "reachable")
}

// The plain model of what verdicts.stet writes: a line for each target.
pub fn plain_verdicts(chain: Chain, degree: Degree, targets: [Permutation]) -> List<u8> {
  var out = List<u8>()
  for target in targets {
    recipe = chain.recipe_for(target)
    out.extend(if recipe is none { "unreachable" } else { "reachable" })
    format.add_images(edit out, target, degree)
    if recipe is some(found) {
      out.extend(" =")
      for position in found.entries() { out.extend(format.factor_text(:entry(position))) }
    }

    out.push('\n')
  }

  out
}

// A true certificate, from the plain writer.
pub fn certificate(seed: u64, degree: Degree, count: Size) -> List<u8> {
  starts = generators(seed, degree)
  certified = Certified(degree, starts)
  lines = plain_verdicts(certified.chain, degree, mixed(seed, degree, starts, count))
  concat([certified.head, lines, format.last_line])
}
