type Count = Int where 1 <= it <= 21
type Value = Int where -2 <= it <= 5

test "a tree agrees with a plain list" (size: Count, changes: List<(u8, Value)>, least: Value) {
  var tree = MaxTree.filled(size, 0), list = List.filled(size, 0)
  for (position, value) in changes {
    tree.set(position % size, value)
    list[position % size] = value
  }

  for at in 0..size { expect tree.get(at) == list[at] }
  for to in 0..=size {
    expect tree.largest(to) == list[..to].max()
    for from in 0..=to {
      expected = list[from..to].find_where(value => value >= least).map(at => from + at)
      expect tree.first_at_least(from, to, least) == expected
    }
  }
}

test "an empty tree has nothing to find" {
  tree = MaxTree.filled(0, 1)
  expect tree.largest(0) is none
  expect tree.first_at_least(0, 0, 0) is none
}
