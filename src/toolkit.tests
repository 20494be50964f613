import ./permutation { from_images }
import ./samples

fn toolkit_of(generators: [Permutation], width: Width) -> Toolkit {
  alphabet = Alphabet(generators)
  var toolkit = Toolkit(width)
  for at in 0..alphabet.size() { toolkit.offer(alphabet, [Step(at)]) }
  toolkit
}

test "a full toolkit still takes a move that reaches more, and always tries it" {
  late = from_images([1, 2, 3, 4, 5, 7, 6], 7)
  toolkit = toolkit_of(samples.shuffles(1, 6, 100) + [late], 16)
  expect toolkit.count() == 5040
  expect toolkit.moves.size <= 18
  expect toolkit.moves_after(1000).any(move => move.images == late)
}

test "a base has the least moved points, and as many as fit" {
  // Each of these swaps point 1 with another of the first six.
  swaps = List.filled_by(5, at => {
    var images = identity
    images.swap(0, at + 1)
    images
  })

  (width, moved) = each((29, 1), (30, 2), (119, 2), (120, 3))
  base = Set.of(toolkit_of(swaps, width).choose_base())
  expect base.count(point => point < 6) == moved
  expect not base.has(0)
}
