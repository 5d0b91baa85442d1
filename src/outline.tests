// Each pair is an id and its parent's, or "" for a root.
fn arranged(pairs: [(Str, Str)]) -> Outline {
  arrange(:item, pairs.map(((id, parent)) => Link { id, parent: Id.of(parent) }))
}

test "a child can be listed before its parent" {
  outline = arranged([("c", "a"), ("a", ""), ("z", ""), ("b", "a"), ("d", "c")])
  expect outline.rows == [1, 0, 4, 3, 2]
  expect outline.forest.parents == [none, 0, 1, 0, none]
}

test "a repeated id or an unknown parent is refused" {
  expect arranged([("a", ""), ("a", "")]) fails Problem { id: "a", fault: :listed_twice, .. }
  expect arranged([("a", "A")]) fails Problem { id: "a", fault: :unknown(:item, "A"), .. }
}

test "a circle is reported by an entry that's on it" {
  expect arranged([("a", "a")]) fails Problem { id: "a", fault: :circular, .. }
  expect arranged([("below", "a"), ("a", "b"), ("b", "a"), ("root", "")]) fails Problem {
    id: "b",
    fault: :circular,
    ..,
  }
}

type Row = Int where 0 <= it < 8

test "each entry keeps its parent, unless there's a circle" (parents: [Row?; 8]) {
  links =
    List.filled_by(8, row => Link { id: "n{row}", parent: parents[row].map(up => Id("n{up}")) })
  var climbers = List<Row>.filled_by(8, row => row)
  for _ in 0..8 { climbers = climbers.filter_map(row => parents[row]) }
  if not climbers.is_empty() {
    expect arrange(:item, links) fails Problem { fault: :circular, .. }
    return
  }

  outline = arrange(:item, links)
  expect outline.rows.size == 8
  for node, row in outline.rows {
    expect outline.rows.find(row) == node
    expect outline.forest.parents[node].map(above => outline.rows[above]) == parents[row]
  }
}
