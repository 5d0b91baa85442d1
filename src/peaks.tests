test "a subtree's summits are all of its nodes that tie, and none from outside it" {
  tree = Forest.of([none, 0, 1, 1, 0, 0, none]) else panic("that's an outline")
  peaks = Peaks.new(tree, [1, 2, 7, 7, 3, 7, 7])
  expect peaks.highest == [7, 7, 7, 7, 3, 7, 7]
  expect peaks.summits(0) == [2, 3, 5]
  expect peaks.summits(1) == [2, 3]
  expect peaks.summits(4) == [4]
}
