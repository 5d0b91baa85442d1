// Turns entries that name their parents, in any order, into a forest.
import ./forest { Forest }
import ./names { Id, Problem, Subject }

pub data Link { id: Id, parent: Id? }

// `rows` has each node's position among the links.
pub data Outline { forest: Forest, rows: List<Size> }

// Whether each link has a node, and each node hangs from the one that its link names.
pub spec fn Outline.is_of(self, links: [Link]) -> Bool {
  @rows.size == @forest.parents.size
    and (every row in @rows { row < links.size })
    and (every row in 0..links.size { @rows.has(row) })
    and every node, parent in @forest.parents {
      if parent is some(above) {
        links[@rows[node]].parent == links[@rows[above]].id
      } else {
        links[@rows[node]].parent is none
      }
    }
}

// Entries with the same parent keep their order. This fails for a repeated id, an unknown parent or
// a circle.
pub fn arrange(subject: Subject, links: [Link]) -> Outline fails Problem {
  claim if succeeds { result.is_of(links) }

  parent_rows = find_parents(subject, links)
  rows = depth_first(parent_rows)
  node_of_row = invert(rows, links.size)

  // Whatever no root leads to is on a circle, or below one.
  if node_of_row.find(none) is some(stray) {
    fail Problem { subject, id: links[on_circle(parent_rows, stray)].id, fault: :circular }
  }

  forest = Forest.of(rows.map(row => node_of_row[try parent_rows[row]]))
    else panic("a depth-first order is an outline")
  Outline { forest, rows }
}

// Returns the row of each link's parent.
fn find_parents(subject: Subject, links: [Link]) -> List<Size?> fails Problem {
  claim if succeeds {
    result.size == links.size and every row, parent in result {
      if parent is some(above) {
        above < links.size and links[row].parent == links[above].id
      } else {
        links[row].parent is none
      }
    }
  }

  positions = names.positions_of(subject, links.map(link => link.id))
  var parent_rows = List<Size?>()
  for link in links {
    parent = link.parent else {
      parent_rows.push(none)
      continue
    }

    row = positions.get(parent)
      else fail Problem { subject, id: link.id, fault: :unknown(subject, parent) }
    parent_rows.push(row)
  }

  parent_rows
}

// Returns where each of the first `count` rows is in `rows`.
fn invert(rows: [Size], count: Size) -> List<Size?> {
  claim result.size == count and every row in rows { row < count }
  claim every row, found in result {
    if found is some(node) { rows.get(node) == row } else { not rows.has(row) }
  }

  var node_of_row = List<Size?>.filled(count, none)
  for node, row in rows { node_of_row[row] = node }
  node_of_row
}

// Lists the rows that can be reached from a root, each before those below it.
fn depth_first(parents: [Size?]) -> List<Size> {
  var children = List.filled(parents.size, List<Size>()), pending = List<Size>()
  for row, parent in reverse parents {
    if parent is some(above) { children[above].push(row) } else { pending.push(row) }
  }

  var order = List<Size>()
  while pending.pop() is some(row) {
    order.push(row)
    pending.extend(children[row])
  }

  order
}

// Climbing once for each row is enough to get from below a circle onto it.
fn on_circle(parents: [Size?], stray: Size) -> Size {
  var row = stray
  for _ in parents {
    row = parents[row] else panic("a stray row has no root above it")
  }

  row
}
