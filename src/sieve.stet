// Sifts batches of targets. It skips the chain's levels that have no entries, and undoes the others
// two at a time, with one shuffle.
import ./answers { Answers }
import ./chain { Chain }
import ./permutation { Permutation, Point, compose, identity, max_points }

// A step has a *cell* for each two places that its levels' points could have gone to.
pub const cell_count = max_points * max_points

type Step { first: Point, second: Point, undo: List<Permutation> } where undo.size == cell_count

fn Step.new(chain: Chain, first: Point, second: Point) -> Step {
  undo = List.filled_by(cell_count, cell => {
    undo_first = chain.undo[Int(first)][cell / max_points]
    compose(undo_first, chain.undo[Int(second)][Int(undo_first[cell % max_points])])
  })

  Step { first, second, undo }
}

pub type Sieve { steps: List<Step> }

pub fn Sieve.new(chain: Chain) -> Sieve {
  levels = identity.filter(level => chain.orbit_size(level) > 1)

  // A level that's left over is paired with itself, and has nothing to undo the second time.
  Sieve { steps: levels.chunks(2).map(pair => Step(chain, pair[0], pair[pair.size - 1])) }
}

// A sift waits on each shuffle to find the next, so this many run side by side.
pub const side_by_side = 32

// Returns a bit for each target that's reachable.
inline fn Sieve.sift(self, targets: [Permutation], edit rests: [Permutation; side_by_side]) -> u32 {
  require targets.size <= side_by_side

  rests[..targets.size].copy_from(targets)
  for step in @steps {
    (first, second, undo) = (Int(step.first), Int(step.second), step.undo[..cell_count])
    for edit rest in rests[..targets.size] {
      rest = compose(rest, undo[Int(rest[first]) * max_points + Int(rest[second])])
    }
  }

  var reachable: u32 = 0
  for rest in reverse rests[..targets.size] {
    reachable = (reachable <<% 1) +% u32(Int(rest == identity))
  }

  reachable
}

// Adds one answer for each target: whether it's reachable.
pub simd fn Sieve.test_batch(self, targets: [Permutation], edit answers: Answers) {
  var rests = [identity; side_by_side]
  for group in targets.chunks(side_by_side) { answers.add(@sift(group, edit rests), group.size) }
}
