test "a node's crests are all that tie on its way to the root, and none from beside it" {
  tree = Forest.of([none, 0, 1, 2, 3, 0, none]) else panic("that's an outline")
  ridges = Ridges.new(tree, [1, 7, 2, 7, 3, 9, 0])
  expect List.filled_by(7, node => ridges.highest(node)) == [1, 7, 7, 7, 7, 9, 0]
  expect ridges.crests(each(3, 4)) == [3, 1]
  expect ridges.crests(2) == [1]
  expect ridges.crests(5) == [5] and ridges.crests(6) == [6]
}
