// Targets that have to be kept, in half a byte for each point.
import ./permutation { Permutation, identity }

pub type Packed { words: List<u64> = [] }

pub fn Packed.new() -> Packed { Packed {} }

pub simd fn Packed.extend(edit self, targets: [Permutation]) {
  for target in targets {
    var low: u64 = 0, high: u64 = 0
    for k in 0..8 { low |= u64(target[k]) << (8 * k) }
    for k in 0..8 { high |= u64(target[8 + k]) << (8 * k) }
    @words.push(low | (high << 4))
  }
}

const batch_size = 512

pub fn Packed.each_batch(self, handle: fn([Permutation])) {
  var batch = [identity; batch_size]
  for words in @words.chunks(batch_size) {
    unpack(words, edit batch[..words.size])
    handle(batch[..words.size])
  }
}

simd fn unpack(words: [u64], edit targets: [Permutation]) {
  require targets.size == words.size

  for at, word in words {
    halves = [word, word >> 4]
    for k in 0..16 {
      targets[at][k] = u8.wrap(halves[k / 8] >> (8 * (k % 8))) & 15
    }
  }
}
