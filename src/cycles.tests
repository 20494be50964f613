import ./permutation { from_images }

test "a cycle sends each point to the next, and leaves the others where they are" {
  expect with_cycle(identity, [1, 2, 3, 4], 4) == from_images([2, 3, 4, 1], 4)
  expect with_cycle(identity, [3, 4, 1, 2], 4) == from_images([2, 3, 4, 1], 4)
  expect with_cycle(identity, [1, 3], 4) == from_images([3, 2, 1, 4], 4)
}

test "a cycle that's too short, or repeats or invents a point, is rejected" {
  expect with_cycle(identity, [], 4) fails SyntaxError(:short_cycle)
  expect with_cycle(identity, [12], each(4, 16)) fails SyntaxError(:short_cycle)
  expect with_cycle(identity, [1, 1], 4) fails Flaw(:repeated(1))
  expect with_cycle(identity, [1, 2, 1, 2], 4) fails Flaw(:repeated(1))
  expect with_cycle(identity, List.filled_by(17, at => at % 16 + 1), 16) fails Flaw(:repeated(1))
  expect with_cycle(identity, [0, 1], 4) fails Flaw(:no_such_point(0))
  expect with_cycle(identity, [4, 5], 4) fails Flaw(:no_such_point(5))
}

test "empty brackets move nothing, but have to be alone" {
  expect parse(each("()", "( \t)"), each(1, 16)) == identity
  expect parse(each("()()", "()(1,2)", "(1,2)()"), 4) fails SyntaxError(:not_cycles)
}

test "cycles that share a point are rejected" {
  expect parse(each("(1,2)(2,3)", "(2,3)(1,2)"), 3) fails Flaw(:repeated(2))
  expect parse("(1,2)(1,2)", 3) fails Flaw(:repeated(1))
}

test "of several repeats, the one whose second appearance comes first is named" {
  line = each("(1,2)(2,1)", "(1,2)(2,3,3)", "(1,3)(2,2,1)", "(2,3)(1,4,2)(1,3)")
  expect parse(line, 4) fails Flaw(:repeated(2))
}

test "points are separated by one comma or by spaces" {
  line = each("(1,2,3)(4,5)", "(1 2 3)(4 5)", "( 1, 2 3 ) ( 4 ,5)", "(01\t2\u{c}0003)\u{c}(4,\t5)")
  expect parse(line, 6) == from_images([2, 3, 1, 5, 4, 6], 6)
}

test "an unmatched or nested bracket is rejected" {
  line = each("(", "(1,2", "(1,2))", "(1,2)3,4)", "((1,2))", "(1,(2,3))", "(1 2(3 4)", "(())")
  expect parse(line, 4) fails SyntaxError(:not_cycles)
}

test "a stray comma is rejected" {
  line = each("(,)", "(,1,2)", "(1,2,)", "(1,,2)", "(1, ,2)", "(1,2),(3,4)", "(1,2),")
  expect parse(line, 4) fails SyntaxError(:not_cycles)
}

test "other text is rejected" {
  line = each("(1,2) 3 4", "(1,2)*(3,4)", "(1,2);", "(1,+2)", "(1,18446744073709551618)")
  expect parse(line, 4) fails SyntaxError(:not_cycles)
}
