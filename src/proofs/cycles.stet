// Why adding a line's cycles one at a time finds every repeat, and always leaves a permutation.
part of cycles

spec fn moves_just(images: Permutation, points: [Int]) -> Bool {
  every k, image in images { (image != k) == points.has(k + 1) }
}

proof fn repeats_are_moved(earlier: [[Int]], cycle: [Int], degree: Degree, so_far: Permutation) {
  require are_cycles(earlier, degree), moves_just(so_far, joined(earlier))
  claim are_cycles(earlier + [cycle], degree) == is_new_cycle(so_far, cycle, degree)
}

proof fn first_are_cycles(cycles: [[Int]], count: Int, degree: Degree) {
  require 0 <= count <= cycles.size
  claim if are_cycles(cycles, degree) { are_cycles(cycles[..count], degree) }
}

proof fn cycle_keeps_permutation(
  earlier: Permutation,
  points: [Int],
  degree: Degree,
  later: Permutation,
) {
  require is_new_cycle(earlier, points, degree), adds_cycle(earlier, points, later)
  claim if is_permutation_of(earlier, degree) { is_permutation_of(later, degree) }

  // A point of the cycle comes from the one before it.
  prove every point in 0..max_points {
    if points.has(point + 1) {
      any at in 0..max_points { later[at] == point }
    }
  } by {
    if points.find(point + 1) is some(found) {
      before = points[if found == 0 { points.size - 1 } else { found - 1 }]
      prove later[before - 1] == point
    }
  }
}
