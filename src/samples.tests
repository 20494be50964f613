// Permutations for the tests of several modules.
import random
import ./permutation { Degree, Permutation, identity }

// Returns permutations drawn evenly from all those of `degree` points.
pub fn shuffles(seed: u64, degree: Degree, count: Size) -> List<Permutation> {
  var rng = random.new(seed)
  List.filled_by(count, _ => {
    var images = identity
    rng.shuffle(edit images[..degree])
    images
  })
}
