// Records, and the folders and boxes that they sit in.
import time { Date }
import ./forest { Forest }
import ./matters { Matter }
import ./names { Id, Problem }
import ./outline { Link }

pub data Filing { categories: List<Id>, matters: List<Matter> = [], created: Date? = none }

pub type Kind = record(Filing) | folder | box

pub data Item { id: Id, kind: Kind, inside: Id? = none }

pub fn Kind.noun(self) -> Str {
  match self {
    :record(_) => "record"
    :folder => "folder"
    :box => "box"
  }
}

// An item's position in `items` is its node in `tree`, so each container comes before its contents.
pub type Inventory {
  pub readonly items: List<Item>,
  pub readonly tree: Forest,
  pub readonly nodes: Map<Id, Size>,
}
  claim @items.size == @tree.parents.size
  claim every id, node in @nodes { node < @items.size and @items[node].id == id }
  claim every node, item in @items { @nodes.get(item.id) == node }
  // Each item is in the container that it names, and no record is a container.
  claim every node, parent in @tree.parents {
    if parent is some(above) {
      @items[node].inside == @items[above].id and @items[above].kind is not :record(_)
    } else {
      @items[node].inside is none
    }
  }

pub fn Inventory.new(listed: [Item]) -> Inventory fails Problem {
  claim if succeeds {
    every item: Item { result.items.has(item) == listed.has(item) }
  }

  arranged = outline.arrange(:item, listed.map(item => Link { id: item.id, parent: item.inside }))
  tree = take arranged.forest
  items = List.filled_by(tree.size(), node => listed[arranged.rows[node]])
  for node, item in items {
    if tree.parents[node] is some(above) and items[above].kind is :record(_) {
      fail Problem { subject: :item, id: item.id, fault: :inside_record(items[above].id) }
    }
  }

  nodes = names.positions_of(:item, items.map(item => item.id))
  Inventory { items, tree, nodes }
}
