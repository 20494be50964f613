// Targets that have to be kept, in half a byte for each point.
import ./permutation { Permutation, identity }

pub type Packed { words: List<u64> = [] }

spec fn holds(word: u64, target: Permutation) -> Bool {
  every k in 0..16 {
    target[k] == u8.wrap(word >> (8 * (k % 8) + 4 * (k / 8))) & 15
  }
}

spec fn hold_all(words: [u64], targets: [Permutation]) -> Bool {
  words.size == targets.size and every at, word in words { holds(word, targets[at]) }
}

pub fn Packed.new() -> Packed { Packed {} }

pub simd fn Packed.extend(edit self, targets: [Permutation]) {
  claim (old @words).is_prefix_of(@words) and hold_all(@words[old @words.size..], targets)

  for target in targets { @words.push(pack(target)) }
}

inline fn pack(target: Permutation) -> u64 {
  claim holds(result, target)

  var low: u64 = 0, high: u64 = 0
  for k in 0..8 { low |= u64(target[k]) << (8 * k) }
  for k in 0..8 { high |= u64(target[8 + k]) << (8 * k) }
  low | (high << 4)
}

const batch_size = 512

// The same targets, in parts of one batch each.
pub fn Packed.split(self) -> List<Packed> {
  @words.chunks(batch_size).map(words => Packed { words })
}

pub fn Packed.each_batch(self, handle: fn([Permutation])) {
  var batch = [identity; batch_size]
  for words in @words.chunks(batch_size) {
    unpack(words, edit batch[..words.size])
    handle(batch[..words.size])
  }
}

simd fn unpack(words: [u64], edit targets: [Permutation]) {
  require targets.size == words.size
  claim hold_all(words, targets)

  for at, word in words { unpack_word(word, edit targets[at]) }
}

inline fn unpack_word(word: u64, edit target: Permutation) {
  claim holds(word, target)

  halves = [word, word >> 4]
  for k in 0..16 { target[k] = u8.wrap(halves[k / 8] >> (8 * (k % 8))) & 15 }
}
