// Finds the nearest marked node at or above a node, without visiting the unmarked ones between
// them.
import ./forest { Forest }

pub type Marks {
  pub readonly tree: Forest,
  pub readonly is_marked: List<Bool>,
  nearest_marks: List<Size?>,
}
  claim @is_marked.size == @tree.parents.size and @nearest_marks.size == @is_marked.size
  claim every node, found in @nearest_marks { is_nearest(@tree, @is_marked, node, found) }

// Whether `found` is the closest marked node at or above `node`, or none because there isn't one.
pub spec fn is_nearest(tree: Forest, is_marked: [Bool], node: Int, found: Size?) -> Bool {
  (if found is some(mark) { is_marked.get(mark) == true and tree.is_within(node, mark) })
    and every other in 0..is_marked.size {
      if is_marked[other] {
        tree.is_within(node, other) == (found is some(mark) and tree.is_within(mark, other))
      }
    }
}

pub fn Marks.new(take tree: Forest, take is_marked: List<Bool>) -> Marks {
  require is_marked.size == tree.parents.size
  claim result.tree == old tree and result.is_marked == old is_marked

  var nearest_marks = List<Size?>()
  for node, parent in tree.parents {
    inherited: Size? = if parent is some(above) { nearest_marks[above] } else { none }
    nearest_marks.push(if is_marked[node] { node } else { inherited })
  }

  Marks { tree, is_marked, nearest_marks }
}

pub fn Marks.nearest(self, node: Size) -> Size? {
  claim is_nearest(@tree, @is_marked, node, result)

  @nearest_marks[node]
}
