test "only the marks on the way to the root are found" {
  tree = Forest.of([none, 0, 1, 2, 0, none]) else panic("that's an outline")
  marks = Marks.new(tree, [true, false, true, false, false, false])
  expect marks.nearest(3) == 2 and marks.nearest(2) == 2 and marks.nearest(4) == 0
  expect marks.nearest(5) is none
}
