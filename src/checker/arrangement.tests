import ./sample_arrangements { arranged }

test "arrangements apply from left to right" {
  expect arranged([2, 1]).then(arranged([1, 3, 2])) == arranged([3, 1, 2])
  expect arranged([2, 3, 1]).inverse() == arranged([3, 1, 2])
  expect arranged([1, 2, 3]) == unmoved
}

test "a list is accepted just when it sorts to the points" {
  labels = [each(0..=4), each(0..=4), each(0..=4)]
  expect (Arrangement.from_labels(labels) is not none) == (labels.sorted() == [1, 2, 3])
}

expect Arrangement.from_labels(List.filled_by(16, k => 16 - k)) is not none
expect Arrangement.from_labels(List.filled_by(17, k => 17 - k)) is none
