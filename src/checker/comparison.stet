// Compares what a certificate lists with the problem that the user expects it to be about.
import ./arrangement { unmoved }
import ./lookup { Images }

// Generators and targets count from 1.
pub type Difference = points | generator(Int) | target(Int)

pub fn Difference.message(self) -> Text {
  match self {
    :points => "the number of points differs from yours"
    :generator(number) => "generator {number} differs from yours"
    :target(number) => "target {number} differs from yours"
  }
}

// The lists are the same before the item with this number. That one differs, or just one has it.
pub spec fn first_differ_at(a: [Images], b: [Images], number: Int) -> Bool {
  at = number - 1
  0 <= at <= min(a.size, b.size) and a[..at] == b[..at] and a.get(at) != b.get(at)
}

// How many items are the same at the start of both lists.
pub fn common_size<T: Equal>(a: [T], b: [T]) -> Size {
  claim result <= min(a.size, b.size) and a[..result] == b[..result]
  claim result == min(a.size, b.size) or a[result] != b[result]

  var size: Size = 0
  while size < a.size and size < b.size and a[size] == b[size] { size += 1 }
  size
}

// Targets in order, in half a byte for each point. It's apart from the list that `certify` keeps,
// so that one slip can't change a target both as it's written and as it's compared.
pub type TargetList { codes: List<u64> = [] }

pub spec fn TargetList.items(self) -> [Images] { @codes.map(code => unpacked(code)) }

spec fn unpacked(code: u64) -> Images {
  claim every k in 0..16 { result[k] == image_in(code, k) }

  var images = unmoved.images
  for k in 0..16 { images[k] = image_in(code, k) }
  images
}

spec fn image_in(code: u64, point: Int) -> u8 {
  require 0 <= point < 16

  u8.wrap(code >> (8 * (point % 8) + 4 * (point / 8))) & 15
}

pub fn TargetList.new() -> TargetList {
  claim result.items().is_empty()

  TargetList {}
}

pub simd fn TargetList.extend(edit self, targets: [Images]) {
  claim @items() == old @items() + targets

  for target in targets { @codes.push(pack(target)) }
}

pub fn TargetList.append(edit self, more: TargetList) {
  claim @items() == old @items() + more.items()

  @codes.extend(more.codes)
}

inline fn pack(target: Images) -> u64 {
  claim unpacked(result) == target

  var low: u64 = 0, high: u64 = 0
  for k in 0..8 { low |= u64(target[k]) << (8 * k) }
  for k in 0..8 { high |= u64(target[8 + k]) << (8 * k) }
  low | (high << 4)
}

// How far a certificate's targets agree with the expected ones. It keeps none of the former.
pub type Comparison {
  pub readonly expected: TargetList,
  seen: Size = 0,
  agreed: Size = 0,
  pub readonly listed: ProofOnly<List<Images>> = proof_only([]),
}
  claim @seen == @listed.size, @agreed <= min(@seen, @expected.items().size)
  claim @listed[..@agreed] == @expected.items()[..@agreed]
  claim @agreed == @seen or @listed.get(@agreed) != @expected.items().get(@agreed)

pub fn Comparison.new(take expected: TargetList) -> Comparison {
  claim result.expected == old expected, result.listed.is_empty()

  Comparison { expected }
}

// Compares the certificate's next targets.
pub fn Comparison.add(edit self, more: TargetList) {
  claim @expected == old @expected, @listed == old @listed + more.items()

  prove every a in @expected.codes {
    every b in more.codes {
      if unpacked(a) == unpacked(b) { a == b }
    }
  }

  if @agreed == @seen { @agreed += common_size(@expected.codes[@seen..], more.codes) }
  @seen += more.codes.size
  @listed = proof_only(@listed + more.items())
}

// The number of the first target that differs, or that only one side has.
pub fn Comparison.first_difference(self) -> Int? {
  claim (result is none) == (@listed == @expected.items())
  claim if result is some(number) { first_differ_at(@listed, @expected.items(), number) }

  if @agreed == @seen and @seen == @expected.codes.size { none } else { @agreed + 1 }
}
