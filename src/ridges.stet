// Gives each node of a forest a value, and finds the highest at or above any node without climbing.
// It's the counterpart of Peaks, which looks down.
import ./forest { Forest }

pub type Ridges {
  pub readonly tree: Forest,
  pub readonly values: List<Int>,
  nearest_crests: List<Size>,
}
  claim @values.size == @tree.parents.size and @nearest_crests.size == @values.size
  claim every node, crest in @nearest_crests { is_nearest_crest(@tree, @values, node, crest) }

// A node's crests are the nodes at or above it that have the highest value of any there.
spec fn is_nearest_crest(tree: Forest, values: [Int], node: Int, crest: Int) -> Bool {
  0 <= crest < values.size and tree.is_within(node, crest) and every other, value in values {
    if tree.is_within(node, other) {
      value < values[crest] or value == values[crest] and tree.is_within(crest, other)
    }
  }
}

pub fn Ridges.new(take tree: Forest, take values: List<Int>) -> Ridges {
  require values.size == tree.parents.size
  claim result.tree == old tree and result.values == old values

  var nearest_crests = List<Size>()
  for node, parent in tree.parents {
    inherited: Size = if parent is some(above) { nearest_crests[above] } else { node }
    nearest_crests.push(if values[inherited] > values[node] { inherited } else { node })
  }

  Ridges { tree, values, nearest_crests }
}

// Returns the highest value at or above a node.
pub fn Ridges.highest(self, node: Size) -> Int {
  require node < @values.size
  claim every other, value in @values {
    if @tree.is_within(node, other) { value <= result }
  }

  claim any other, value in @values { @tree.is_within(node, other) and value == result }

  @values[@nearest_crests[node]]
}

// Lists the nodes at or above a node that have its highest value, nearest first.
pub fn Ridges.crests(self, node: Size) -> List<Size> {
  require node < @values.size
  claim every crest in result { crest < @values.size }
  claim every other, value in @values {
    result.has(other) == (@tree.is_within(node, other) and value == @highest(node))
  }

  highest = @highest(node)
  var found = List<Size>(), next: Size? = node
  while next is some(at) and @highest(at) == highest {
    invariant if next is some(from) { from < @values.size }
    invariant every crest in found { crest < @values.size }
    invariant every other, value in @values {
      if next is some(from) and @tree.is_within(from, other) { value <= highest }
    }

    invariant every other, value in @values {
      (@tree.is_within(node, other) and value == highest)
        == (found.has(other)
          or value == highest and next is some(from) and @tree.is_within(from, other))
    }

    crest = @nearest_crests[at]
    proof @tree.ancestors_are_passed_down(at, crest)
    found.push(crest)
    next = @tree.parents[crest]
  }

  found
}
