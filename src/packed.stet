// Targets that have to be kept, in half a byte for each point.
import ./permutation { Permutation, identity }

// A target's *code* holds all sixteen of its images.
pub type Packed { codes: List<u64> = [] }

spec fn holds(code: u64, target: Permutation) -> Bool {
  every k in 0..16 {
    target[k] == u8.wrap(code >> (8 * (k % 8) + 4 * (k / 8))) & 15
  }
}

spec fn hold_all(codes: [u64], targets: [Permutation]) -> Bool {
  codes.size == targets.size and every at, code in codes { holds(code, targets[at]) }
}

pub fn Packed.new() -> Packed { Packed {} }

pub simd fn Packed.extend(edit self, targets: [Permutation]) {
  claim (old @codes).is_prefix_of(@codes) and hold_all(@codes[old @codes.size..], targets)

  for target in targets { @codes.push(pack(target)) }
}

inline fn pack(target: Permutation) -> u64 {
  claim holds(result, target)

  var low: u64 = 0, high: u64 = 0
  for k in 0..8 { low |= u64(target[k]) << (8 * k) }
  for k in 0..8 { high |= u64(target[8 + k]) << (8 * k) }
  low | (high << 4)
}

const batch_size = 512

// The same targets, in parts of one batch each.
pub fn Packed.split(self) -> List<Packed> {
  @codes.chunks(batch_size).map(codes => Packed { codes })
}

pub fn Packed.each_batch(self, handle: fn([Permutation])) {
  var batch = [identity; batch_size]
  for codes in @codes.chunks(batch_size) {
    unpack(codes, edit batch[..codes.size])
    handle(batch[..codes.size])
  }
}

simd fn unpack(codes: [u64], edit targets: [Permutation]) {
  require targets.size == codes.size
  claim hold_all(codes, targets)

  for at, code in codes { unpack_code(code, edit targets[at]) }
}

inline fn unpack_code(code: u64, edit target: Permutation) {
  claim holds(code, target)

  halves = [code, code >> 4]
  for k in 0..16 { target[k] = u8.wrap(halves[k / 8] >> (8 * (k % 8))) & 15 }
}
