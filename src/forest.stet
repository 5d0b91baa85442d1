// Trees of numbered nodes, for containers and for categories. Nothing here recurses, so a tree may
// be of any depth.

// Whether `inner` is `outer` itself, or is somewhere below it.
spec fn descends(parents: [Size?], inner: Int, outer: Int) -> Bool {
  claim if result { outer <= inner }
  decreases inner

  if inner == outer { return true }
  0 <= inner < parents.size
    and parents[inner] is some(parent)
    and parent < inner
    and descends(parents, parent, outer)
}

// Nodes are numbered as the lines of an outline are. Each is followed by all that's below it, so a
// node's subtree is the nodes from itself up to its entry in `lasts`.
pub type Forest { pub readonly parents: List<Size?>, pub readonly lasts: List<Size> }
  claim @lasts.size == @parents.size
  claim every node, parent in @parents {
    if parent is some(above) { above < node }
  }
  claim every node, last in @lasts { node <= last < @lasts.size }
  claim every outer, last in @lasts {
    every inner in 0..@parents.size { descends(@parents, inner, outer) == (outer <= inner <= last) }
  }

pub spec fn Forest.is_within(self, inner: Int, outer: Int) -> Bool {
  descends(@parents, inner, outer)
}

pub fn Forest.size(self) -> Size { @parents.size }

pub fn Forest.is_leaf(self, node: Size) -> Bool {
  require node < @parents.size
  claim result == every parent in @parents { parent != node }

  // A node that has children is followed by the first of them.
  prove if @lasts[node] > node {
    descends(@parents, node + 1, node) and @parents[node + 1] == node
  }

  @lasts[node] == node
}

// Whether `highest` is the highest of the values in a node's subtree.
pub spec fn Forest.has_highest(self, values: [Int], outer: Int, highest: Int) -> Bool {
  (every inner, value in values {
    if @is_within(inner, outer) { value <= highest }
  }) and any inner, value in values { @is_within(inner, outer) and value == highest }
}

// Returns the highest value in each node's subtree.
pub fn Forest.highest_values(self, values: [Int]) -> List<Int> {
  require values.size == @parents.size
  claim result.size == values.size
  claim every outer, highest in result { @has_highest(values, outer, highest) }

  highest_below(@parents, values)
}

spec fn is_outline(parents: [Size?]) -> Bool {
  every node, parent in parents {
    if parent is some(above) { descends(parents, node - 1, above) }
  }
}

// Returns none unless the nodes are numbered as in an outline.
pub fn Forest.of(take parents: List<Size?>) -> Forest? {
  claim if result is some(forest) { forest.parents == old parents }

  if not check_outline(parents) { return none }
  lasts = highest_below(parents, List.filled_by(parents.size, node => node))
  proof subtrees_have_no_gaps(parents)
  Forest { lasts: lasts.map(last => Size(last)), parents }
}

// Each node has to hang from the one before it, or from something above that one.
fn check_outline(parents: [Size?]) -> Bool {
  claim if result { is_outline(parents) }

  for node, parent in parents {
    above = parent else continue
    if above >= node { return false }
    var at: Size = node - 1
    while at != above {
      invariant at < node and descends(parents, node - 1, above) == descends(parents, at, above)

      at = parents[at] else return false
    }
  }

  true
}

// Each node passes its highest value to its parent, starting with the last.
fn highest_below(parents: [Size?], values: [Int]) -> List<Int> {
  require values.size == parents.size
  proved require every node, parent in parents {
    if parent is some(above) { above < node }
  }

  claim result.size == parents.size
  claim every outer, highest in result {
    every inner, value in values {
      if descends(parents, inner, outer) { value <= highest }
    }
  }

  claim every outer, highest in result {
    any inner, value in values { descends(parents, inner, outer) and value == highest }
  }

  var highest = copy values
  spec var source = range_list(0, values.size)
  for node in reverse 0..parents.size {
    // Both lists have an entry for each node.
    invariant highest.size == values.size and source.size == values.size

    // Each value so far came from the node's own subtree.
    invariant every at in 0..values.size {
      0 <= source[at] < values.size
        and descends(parents, source[at], at)
        and values[source[at]] == highest[at]
        and values[at] <= highest[at]
    }

    // The nodes that are done can't rise again, and have been passed up.
    invariant every at in node..values.size {
      if parents[at] is some(above) { highest[at] <= highest[above] }
    }

    if parents[node] is some(above) and highest[node] > highest[above] {
      proof descent_is_transitive(parents, source[node], node, above)
      highest[above] = highest[node]
      spec source[above] = source[node]
    }
  }

  prove every outer in 0..values.size {
    every inner in 0..values.size {
      if descends(parents, inner, outer) { highest[inner] <= highest[outer] }
    }
  } by {
    rises_to_the_root(parents, highest, outer)
  }

  highest
}

// What's inside a subtree or around it is also inside or around a larger one.
pub proof fn Forest.overlap_widens(self, inner: Int, outer: Int, other: Int) {
  require @is_within(inner, outer)
  claim if @is_within(other, inner) { @is_within(other, outer) }
  claim if @is_within(inner, other) { @is_within(outer, other) or @is_within(other, outer) }
}

// Whatever is above a node is above all that's inside it too.
pub proof fn Forest.ancestors_are_passed_down(self, inner: Int, middle: Int) {
  require @is_within(inner, middle)
  claim every outer in 0..@parents.size {
    if @is_within(middle, outer) { @is_within(inner, outer) }
  }
}

// A subtree is its top and the subtrees of its children.
pub proof fn Forest.subtree_splits(self, inner: Int, outer: Int) {
  claim @is_within(inner, outer)
    == (inner == outer or any child, parent in @parents {
      parent is some(above) and above == outer and @is_within(inner, child)
    })

  decreases inner

  if @parents.get(inner) is some(some(above)) { @subtree_splits(above, outer) }
}

proof fn rises_to_the_root(parents: [Size?], values: [Int], outer: Int) {
  require values.size == parents.size, 0 <= outer < parents.size
  require every node, parent in parents {
    if parent is some(above) { above < node and values[node] <= values[above] }
  }

  claim every inner, value in values {
    if descends(parents, inner, outer) { value <= values[outer] }
  }
}

proof fn descent_is_transitive(parents: [Size?], inner: Int, middle: Int, outer: Int) {
  require descends(parents, inner, middle), descends(parents, middle, outer)
  claim descends(parents, inner, outer)
}

proof fn subtree_has_no_gap(parents: [Size?], outer: Int, between: Int, inner: Int) {
  require is_outline(parents), descends(parents, inner, outer), outer <= between <= inner
  claim descends(parents, between, outer)
  decreases inner

  if between < inner and parents[inner] is some(above) {
    descent_is_transitive(parents, inner - 1, above, outer)
    subtree_has_no_gap(parents, outer, between, inner - 1)
  }
}

proof fn subtrees_have_no_gaps(parents: [Size?]) {
  require is_outline(parents)
  claim every outer in 0..parents.size {
    every inner in 0..parents.size {
      every between in outer..inner {
        if descends(parents, inner, outer) { descends(parents, between, outer) }
      }
    }
  }

  prove every outer in 0..parents.size {
    every inner in 0..parents.size {
      every between in outer..inner {
        if descends(parents, inner, outer) { descends(parents, between, outer) }
      }
    }
  } by {
    subtree_has_no_gap(parents, outer, between, inner)
  }
}
