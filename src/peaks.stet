// Gives each node of a forest a value, and finds the highest in any subtree without walking it.
// Explaining every container then takes time for what's printed, however deep they're nested.
import ./forest { Forest }

pub type Peaks {
  pub readonly tree: Forest,
  pub readonly values: List<Int>,
  pub readonly highest: List<Int>,  // For each node, the highest value in its subtree.
  nodes_by_value: Map<Int, List<Size>>,
}
  claim @values.size == @tree.parents.size and @highest.size == @values.size
  claim every outer, peak in @highest { @tree.has_highest(@values, outer, peak) }
  claim is_index(@nodes_by_value, @values, @values.size)

// Whether each of the first `count` nodes is listed under its value, in order, and nothing else is.
spec fn is_index(index: Map<Int, List<Size>>, values: [Int], count: Int) -> Bool {
  (every node, value in values {
    node >= count or index.get(value) is some(nodes) and nodes.has(node)
  })
    and every value, nodes in index {
      (every node in nodes { node < count and values.get(node) == value })
        and every later in 0..nodes.size {
          every earlier in 0..later { nodes[earlier] < nodes[later] }
        }
    }
}

pub fn Peaks.new(take tree: Forest, take values: List<Int>) -> Peaks {
  require values.size == tree.parents.size
  claim result.tree == old tree and result.values == old values

  var nodes_by_value = Map<Int, List<Size>>()
  for node, value in values {
    invariant is_index(nodes_by_value, values, node)

    nodes_by_value.get_or_insert(value, []).push(node)
  }

  highest = tree.highest_values(values)
  Peaks { tree, values, highest, nodes_by_value }
}

// Lists the nodes in a subtree that have its highest value.
pub fn Peaks.summits(self, outer: Size) -> [Size] {
  claim every node in result { node < @values.size }
  claim every node, value in @values {
    result.has(node) == (@tree.is_within(node, outer) and value == @highest[outer])
  }

  nodes = @nodes_by_value.get(@highest[outer]) else panic("some node has the highest value")
  last = @tree.lasts[outer]
  nodes[nodes.partition_point(node => node < outer)..nodes.partition_point(node => node <= last)]
}
