// Compares what a certificate lists with the problem that the user expects it to be about.
import ./lookup { Images }

// Generators and targets count from 1.
pub type Difference = points | generator(Int) | target(Int)

pub fn Difference.message(self) -> Text {
  match self {
    :points => "the number of points differs from yours"
    :generator(number) => "generator {number} differs from yours"
    :target(number) => "target {number} differs from yours"
  }
}

// How many items are the same at the start of both lists.
pub fn common_size<T: Equal>(a: [T], b: [T]) -> Size {
  var size: Size = 0
  while size < a.size and size < b.size and a[size] == b[size] { size += 1 }
  size
}

// Targets in order, in half a byte for each point. It's apart from the list that `certify` keeps,
// so that one slip can't change a target both as it's written and as it's compared.
pub type TargetList { words: List<u64> = [] }

pub fn TargetList.new() -> TargetList { TargetList {} }

pub simd fn TargetList.extend(edit self, targets: [Images]) {
  for target in targets { @words.push(pack(target)) }
}

pub fn TargetList.append(edit self, more: TargetList) { @words.extend(more.words) }

inline fn pack(target: Images) -> u64 {
  var low: u64 = 0, high: u64 = 0
  for k in 0..8 { low |= u64(target[k]) << (8 * k) }
  for k in 0..8 { high |= u64(target[8 + k]) << (8 * k) }
  low | (high << 4)
}

// How far a certificate's targets agree with the expected ones. It keeps none of the former.
pub type Comparison { pub readonly expected: TargetList, seen: Size = 0, agreed: Size = 0 }

pub fn Comparison.new(take expected: TargetList) -> Comparison { Comparison { expected } }

// Compares the certificate's next targets.
pub fn Comparison.add(edit self, more: TargetList) {
  if @agreed == @seen { @agreed += common_size(@expected.words[@seen..], more.words) }
  @seen += more.words.size
}

// The number of the first target that differs, or that only one side has.
pub fn Comparison.first_difference(self) -> Int? {
  if @agreed == @seen and @seen == @expected.words.size { none } else { @agreed + 1 }
}
