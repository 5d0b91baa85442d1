test "a subtree runs from its root to its last node" {
  forest = Forest.of([none, 0, 1, 0, none]) else panic("that's an outline")
  expect forest.lasts == [3, 2, 2, 3, 4]
  expect forest.is_leaf(2) and not forest.is_leaf(1)
}

test "nodes that aren't in outline order are refused" {
  expect Forest.of([0]) is none
  expect Forest.of([1, none]) is none
  expect Forest.of([none, none, 0]) is none
  expect Forest.of([none, 0, 0, 1]) is none
}

test "a tree can be very deep" {
  parents = List<Size?>.filled_by(100_000, node => Size.of(node - 1))
  expect Forest.of(parents) is some(forest) and forest.lasts[0] == 99_999
}
