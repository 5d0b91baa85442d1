import ./samples { box, record }

test "a container comes before its contents" {
  inventory = Inventory.new([record("R", "B", "tax"), box("other"), box("B")])
  expect inventory.items.map(item => item.id) == ["other", "B", "R"]
  expect inventory.tree.parents == [none, none, 1]
  expect inventory.nodes.get("R") == 2
}

test "nothing can be inside a record" {
  expect Inventory.new([record("R", "", "tax"), box("B", "R")]) fails Problem {
    id: "B",
    fault: :inside_record("R"),
    ..,
  }
}
