import ./sample_arrangements { arranged }

// Each word is a list of generators' positions, and makes one entry.
fn tables_with(generators: [Arrangement], words: [List<Int>]) -> Tables {
  var tables = Tables(generators)
  for word in words {
    recipe = word.map(position => Term { name: :generator(position), is_inverted: false })
    expect tables.add(tables.replay(recipe) else panic("a bad sample"))
  }

  tables
}

test "complete tables decide what's reachable" {
  group = Group.of(tables_with([arranged([2, 3, 1])], [[0], [0, 0]])) else panic("incomplete")
  expect group.contains(arranged([3, 1, 2])) and group.contains(unmoved)
  expect not group.contains(arranged([2, 1, 3]))
  expect group.count() == 3
}

test "tables that lack an entry aren't complete" {
  generators = [arranged([2, 3, 1]), arranged([2, 1, 3])]
  var words: List<List<Int>> = [[0], [0, 0], [0, 1]]
  expect Group.of(tables_with(generators, words)) is not none
  _ = words.remove(each(0..3))
  expect Group.of(tables_with(generators, words)) is none
}

test "an entry needs a place of its own" {
  rotation = arranged([2, 3, 1])
  var tables = tables_with([rotation], [[0]])
  expect not tables.add(rotation)
  expect not tables.add(unmoved)
}

test "a recipe may invert a name, but only one that's defined" {
  tables = tables_with([arranged([2, 3, 1])], [[0]])
  expect tables.replay([Term { name: :entry(0), is_inverted: true }]) == arranged([3, 1, 2])
  expect tables.replay([
    Term { name: each(:entry(1), :generator(1), :entry(-1)), is_inverted: false },
  ]) is none
}
