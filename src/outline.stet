// Turns entries that name their parents, in any order, into a forest.
import ./forest { Forest }
import ./names { Id, Problem, Subject }

pub data Link { id: Id, parent: Id? }

// `rows` has each node's position among the links.
pub data Outline { forest: Forest, rows: List<Size> }

// Entries with the same parent keep their order. This fails for a repeated id, an unknown parent or
// a circle.
pub fn arrange(subject: Subject, links: [Link]) -> Outline fails Problem {
  positions = names.positions_of(subject, links.map(link => link.id))
  var parent_rows = List<Size?>()
  for link in links {
    parent = link.parent else {
      parent_rows.push(none)
      continue
    }

    row = positions.get(parent)
      else fail Problem { subject, id: link.id, fault: :unknown(subject, parent) }
    parent_rows.push(row)
  }

  rows = depth_first(parent_rows)
  var node_of_row = List<Size?>.filled(links.size, none)
  for node, row in rows { node_of_row[row] = node }

  // Whatever no root leads to is on a circle, or below one.
  if node_of_row.find(none) is some(stray) {
    fail Problem { subject, id: links[on_circle(parent_rows, stray)].id, fault: :circular }
  }

  forest = Forest.of(rows.map(row => node_of_row[try parent_rows[row]]))
    else panic("a depth-first order is an outline")
  Outline { forest, rows }
}

// Lists the rows that can be reached from a root, each before those below it.
fn depth_first(parents: [Size?]) -> List<Size> {
  var children = List.filled(parents.size, List<Size>()), pending = List<Size>()
  for row, parent in reverse parents {
    if parent is some(above) { children[above].push(row) } else { pending.push(row) }
  }

  var order = List<Size>()
  while pending.pop() is some(row) {
    order.push(row)
    pending.extend(children[row])
  }

  order
}

// Climbing once for each row is enough to get from below a circle onto it.
fn on_circle(parents: [Size?], stray: Size) -> Size {
  var row = stray
  for _ in parents {
    row = parents[row] else panic("a stray row has no root above it")
  }

  row
}
