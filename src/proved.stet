// The rules in NOTES.md, stated of the entries as an office wrote them, and not of the trees and
// indexes that are built from those. `Archive.new` proves the `is_of` that each rule starts from.
import time { Date }
import ./archive { Archive, Entries }
import ./assessment { Assessment }
import ./file_plan { Category, Schedule }
import ./holds { Hold, Target }
import ./inventory { Item }
import ./names { Id }

// Whether these are listed items, each of which is directly inside the next.
spec fn is_nesting(chain: [Item], entries: Entries) -> Bool {
  chain.size > 0
    and (every item in chain { entries.items.has(item) })
    and every at in 1..chain.size { chain[at - 1].inside == chain[at].id }
}

// Whether the item with this id would have to stay even with no holds.
spec fn is_retained(assessed: Assessment, id: Id) -> Bool {
  assessed.archive.inventory.nodes.get(id) is some(node) and assessed.is_retained(node, assessed.on)
}

// No item is lost, and none is made up.
pub proof fn listed_items_have_standings(entries: Entries, assessed: Assessment, id: Id) {
  require assessed.archive.is_of(entries)
  claim (assessed.standing(id) is not none) == any item in entries.items { item.id == id }
  claim (assessed.standing(id) is some(:retained(_) | :held(some(_)))) == is_retained(assessed, id)

  stock = assessed.archive.inventory
  prove if stock.nodes.get(id) is some(node) { entries.items.has(stock.items[node]) }
  prove every item in entries.items { stock.items.has(item) and stock.nodes.has(item.id) }
}

// A container never goes while anything inside it, however deep, has to stay.
pub proof fn nested_items_go_together(entries: Entries, assessed: Assessment, chain: [Item]) {
  require assessed.archive.is_of(entries), is_nesting(chain, entries)
  claim if assessed.standing(chain[chain.size - 1].id) is some(:may_go(_)) {
    assessed.standing(chain[0].id) is some(:may_go(_))
  }

  nesting_is_in_the_tree(entries, assessed.archive, chain)
  nodes = assessed.archive.inventory.nodes
  if nodes.get(chain[0].id) is some(inner) and nodes.get(chain[chain.size - 1].id) is some(outer) {
    assessment.contents_go_with_their_container(assessed, inner, outer)
  }
}

// Apart from holds, a container stays just if it has no listed contents, or one of them stays.
pub proof fn contents_retain_a_container(entries: Entries, assessed: Assessment, container: Item) {
  require assessed.archive.is_of(entries), entries.items.has(container)
  require container.kind is not :record(_)
  claim is_retained(assessed, container.id)
    == ((every item in entries.items { item.inside != container.id }) or any item in entries.items {
      item.inside == container.id and is_retained(assessed, item.id)
    })

  stock = assessed.archive.inventory
  if stock.nodes.get(container.id) is some(outer) {
    retention_splits(assessed, outer)
    prove every node, item in stock.items {
      (item.inside == container.id) == (stock.tree.parents[node] == outer)
    }

    prove every node, item in stock.items {
      entries.items.has(item)
        and is_retained(assessed, item.id) == assessed.is_retained(node, assessed.on)
    }
  }
}

// A category has its own schedules, or else its parent's.
pub proof fn schedules_are_inherited(
  entries: Entries,
  records: Archive,
  category: Category,
  schedule: Schedule,
) {
  require records.is_of(entries), entries.categories.has(category)
  claim records.plan.governs(schedule, category.id)
    == if any own in entries.schedules { own.category == category.id } {
      entries.schedules.has(schedule) and schedule.category == category.id
    } else {
      category.parent is some(parent) and records.plan.governs(schedule, parent)
    }
}

// A hold on a category reaches the categories that are under it by this rule.
pub proof fn categories_are_under_their_parents(
  entries: Entries,
  records: Archive,
  category: Category,
  outer: Id,
) {
  require records.is_of(entries), entries.categories.has(category)
  claim records.plan.is_under(category.id, outer)
    == (category.id == outer
      or category.parent is some(parent) and records.plan.is_under(parent, outer))
}

// A date is refused just if a hold that's in force on it names something that wasn't entered.
pub proof fn misspelled_holds_are_refused(entries: Entries, records: Archive, on: Date) {
  require records.is_of(entries)
  claim assessment.has_no_strays(records, on) == every hold in entries.holds {
    every target in hold.targets {
      if hold.freeze(target).is_in_force(on) {
        archive.is_known(target, entries.items, entries.categories, entries.events)
      }
    }
  }

  prove every target: Target {
    archive.is_known(target, entries.items, entries.categories, entries.events) == archive.is_known(
      target, records.inventory.items, records.plan.categories, records.log.events,
    )
  }
}

proof fn nesting_is_in_the_tree(entries: Entries, records: Archive, chain: [Item]) {
  require records.is_of(entries), is_nesting(chain, entries)
  claim records.inventory.nodes.get(chain[0].id) is some(inner)
    and records.inventory.nodes.get(chain[chain.size - 1].id) is some(outer)
    and records.inventory.tree.is_within(inner, outer)
  decreases chain.size

  if chain.size > 1 { nesting_is_in_the_tree(entries, records, chain[1..]) }
}

proof fn retention_splits(assessed: Assessment, outer: Size) {
  spec records = assessed.archive

  require outer < records.inventory.items.size

  claim assessed.is_retained(outer, assessed.on)
    == (archive.stays(outer, records.inventory, records.plan, records.log, assessed.on)
      or any child, parent in records.inventory.tree.parents {
        parent == outer and assessed.is_retained(child, assessed.on)
      })

  prove every inner in 0..records.inventory.items.size {
    records.inventory.tree.is_within(inner, outer)
      == (inner == outer or any child, parent in records.inventory.tree.parents {
        parent == outer and records.inventory.tree.is_within(inner, child)
      })
  } by {
    records.inventory.tree.subtree_splits(inner, outer)
  }
}
