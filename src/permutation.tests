import ./samples

test "composing applies the first permutation first" {
  swap_first_two = from_images([2, 1, 3], 3)
  swap_last_two = from_images([1, 3, 2], 3)
  expect compose(swap_first_two, swap_last_two) == from_images([3, 1, 2], 3)
}

test "an inverse undoes its permutation from either side" (seed: u64) {
  for permutation in samples.shuffles(seed, 16, 3) {
    expect compose(permutation, inverse(permutation)) == identity
    expect compose(inverse(permutation), permutation) == identity
  }
}

test "a list that repeats, omits or invents a point is rejected" {
  expect from_images([1, 2, 2], 3) fails :repeated(2)
  expect from_images([2, 1], 3) fails :omitted(3)
  expect from_images([], 1) fails :omitted(1)
  expect from_images([0, 1, 2], 3) fails :no_such_point(0)
  expect from_images([1, 2, 3, 4], 3) fails :no_such_point(4)
  expect from_images(List.filled_by(17, at => at % 16 + 1), 16) fails :repeated(1)
}

type SmallNumber = Int where 0 <= it <= 4

test "a list is accepted just when it sorts to the points" (images: List<SmallNumber>) {
  degree = each(1..=4)
  numbers = images.map(image => Int(image))
  is_accepted = (from_images(numbers, degree).size > 0) catch _ { false }
  expect is_accepted == (numbers.sorted() == List.filled_by(degree, at => at + 1))
}
