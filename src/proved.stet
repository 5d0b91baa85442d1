// The rules in NOTES.md, stated of the entries as an office wrote them, and not of the trees and
// indexes that are built from those. `Archive.new` proves the `is_of` that each rule starts from.
part proved_lemmas

import time { Date }
import ./archive { Archive, Entries }
import ./assessment { Assessment }
import ./calendar { Period }
import ./events { EventLog }
import ./file_plan { Category, Schedule }
import ./holds { Hold, Target }
import ./inventory { Filing, Item }
import ./matters { Milestone }
import ./names { Id }
import ./terms

// Whether these are listed items, each of which is directly inside the next.
spec fn is_nesting(chain: [Item], entries: Entries) -> Bool {
  chain.size > 0
    and (every item in chain { entries.items.has(item) })
    and every at in 1..chain.size { chain[at - 1].inside == chain[at].id }
}

// Whether the item with this id would have to stay even with no holds.
spec fn is_retained(assessed: Assessment, id: Id) -> Bool {
  assessed.archive.inventory.nodes.get(id) is some(node) and assessed.is_retained(node, assessed.on)
}

// No item is lost, and none is made up.
pub proof fn listed_items_have_standings(entries: Entries, assessed: Assessment, id: Id) {
  require assessed.archive.is_of(entries)
  claim (assessed.standing(id) is not none) == any item in entries.items { item.id == id }
  claim (assessed.standing(id) is some(:retained(_) | :held(some(_)))) == is_retained(assessed, id)

  stock = assessed.archive.inventory
  prove if stock.nodes.get(id) is some(node) { entries.items.has(stock.items[node]) }
}

// A container never goes while anything inside it, however deep, has to stay.
pub proof fn nested_items_go_together(entries: Entries, assessed: Assessment, chain: [Item]) {
  require assessed.archive.is_of(entries), is_nesting(chain, entries)
  claim if assessed.standing(chain[chain.size - 1].id) is some(:may_go(_)) {
    assessed.standing(chain[0].id) is some(:may_go(_))
  }

  nesting_is_in_the_tree(entries, assessed.archive, chain)
  nodes = assessed.archive.inventory.nodes
  if nodes.get(chain[0].id) is some(inner) and nodes.get(chain[chain.size - 1].id) is some(outer) {
    assessment.contents_go_with_their_container(assessed, inner, outer)
  }
}

// Apart from holds, a container stays just if it has no listed contents, or one of them stays.
pub proof fn contents_retain_a_container(entries: Entries, assessed: Assessment, container: Item) {
  require assessed.archive.is_of(entries), entries.items.has(container)
  require container.kind is not :record(_)
  claim is_retained(assessed, container.id)
    == ((every item in entries.items { item.inside != container.id }) or any item in entries.items {
      item.inside == container.id and is_retained(assessed, item.id)
    })

  stock = assessed.archive.inventory
  if stock.nodes.get(container.id) is some(outer) {
    retention_splits(assessed, outer)
    prove every node, item in stock.items {
      (item.inside == container.id) == (stock.tree.parents[node] == outer)
    }

    prove every node, item in stock.items {
      entries.items.has(item)
        and is_retained(assessed, item.id) == assessed.is_retained(node, assessed.on)
    }
  }
}

// A category has its own schedules, or else its parent's.
pub proof fn schedules_are_inherited(
  entries: Entries,
  records: Archive,
  category: Category,
  schedule: Schedule,
) {
  require records.is_of(entries), entries.categories.has(category)
  claim records.plan.governs(schedule, category.id)
    == if any own in entries.schedules { own.category == category.id } {
      entries.schedules.has(schedule) and schedule.category == category.id
    } else {
      category.parent is some(parent) and records.plan.governs(schedule, parent)
    }
}

// A hold on a category reaches the categories that are under it by this rule.
pub proof fn categories_are_under_their_parents(
  entries: Entries,
  records: Archive,
  category: Category,
  outer: Id,
) {
  require records.is_of(entries), entries.categories.has(category)
  claim records.plan.is_under(category.id, outer)
    == (category.id == outer
      or category.parent is some(parent) and records.plan.is_under(parent, outer))
}

// A hold in force freezes what it selects, all that's inside that and the containers around it,
// whatever has become of the other holds.
pub proof fn holds_freeze_nested_items(
  entries: Entries,
  assessed: Assessment,
  hold: Hold,
  target: Target,
  chain: [Item],
) {
  require assessed.archive.is_of(entries), is_nesting(chain, entries)
  require entries.holds.has(hold),
    hold.targets.has(target),
    hold.freeze(target).is_in_force(assessed.on)
  require holds.selects(target, chain[0], assessed.archive.plan)
    or holds.selects(target, chain[chain.size - 1], assessed.archive.plan)
  claim assessed.standing(chain[0].id) is some(:held(_))
  claim assessed.standing(chain[chain.size - 1].id) is some(:held(_))

  nesting_is_in_the_tree(entries, assessed.archive, chain)
  stock = assessed.archive.inventory
  if stock.nodes.get(chain[0].id) is some(inner)
      and stock.nodes.get(chain[chain.size - 1].id) is some(outer) {
    prove stock.items[inner] == chain[0] and stock.items[outer] == chain[chain.size - 1]
    prove assessment.is_on_item(hold.freeze(target), assessed.archive, inner)
      or assessment.is_on_item(hold.freeze(target), assessed.archive, outer)
    prove assessed.is_held(inner, assessed.on) and assessed.is_held(outer, assessed.on)
  }
}

// Whether more than a whole period lies between two dates, as one would count it on a wall
// calendar. This doesn't use the program's rule for short months, and so is a check on it.
spec fn has_passed(period: Period, start: Date, on: Date) -> Bool {
  if period.unit is :days {
    return time.epoch_day(on) - time.epoch_day(start) > period.count
  }

  needed = if period.unit is :years { period.count * 12 } else { period.count }
  months = (on.year - start.year) * 12 + on.month - start.month
  months > needed or months == needed and on.day > start.day
}

// Whether the milestone has been reported, and the period has passed since every report that
// stands.
spec fn has_passed_since(period: Period, milestone: Milestone, entries: Entries, on: Date) -> Bool {
  (any event in entries.events { events.reports(entries.events, event, milestone) })
    and every event in entries.events {
      if events.reports(entries.events, event, milestone) and event.date is some(date) {
        has_passed(period, date, on)
      }
    }
}

spec fn has_run_out(schedule: Schedule, filing: Filing, entries: Entries, on: Date) -> Bool {
  match schedule.retention {
    :permanent => false
    :after(:created, period) => filing.created is some(date) and has_passed(period, date, on)
    :after(:event(kind, action), period) => (any matter in filing.matters { matter.kind == kind })
      and every matter in filing.matters {
        if matter.kind == kind {
          has_passed_since(period, Milestone { matter, action }, entries, on)
        }
      }
  }
}

// No record goes early, or without a schedule that lets it, and none is retained once they all do.
pub proof fn records_serve_their_time(
  entries: Entries,
  assessed: Assessment,
  record: Item,
  filing: Filing,
) {
  spec plan = assessed.archive.plan

  require assessed.archive.is_of(entries), entries.items.has(record), record.kind == :record(filing)

  claim is_retained(assessed, record.id)
    != (filing.categories.size > 0 and every category in filing.categories {
      (any schedule in entries.schedules { plan.governs(schedule, category) })
        and every schedule in entries.schedules {
          if plan.governs(schedule, category) {
            has_run_out(schedule, filing, entries, assessed.on)
          }
        }
    })

  log = assessed.archive.log
  stock = assessed.archive.inventory
  if stock.nodes.get(record.id) is some(node) { retention_splits(assessed, node) }

  prove every schedule in entries.schedules {
    terms.keeps(schedule, filing, log, assessed.on)
      != has_run_out(schedule, filing, entries, assessed.on)
  } by {
    schedules_keep_until_they_run_out(schedule, filing, entries, log, assessed.on)
  }
}

// A date is refused just if a hold that's in force on it names something that wasn't entered.
pub proof fn misspelled_holds_are_refused(entries: Entries, records: Archive, on: Date) {
  require records.is_of(entries)
  claim assessment.has_no_strays(records, on) == every hold in entries.holds {
    every target in hold.targets {
      if hold.freeze(target).is_in_force(on) {
        archive.is_known(target, entries.items, entries.categories, entries.events)
      }
    }
  }

  prove every target: Target {
    archive.is_known(target, entries.items, entries.categories, entries.events) == archive.is_known(
      target, records.inventory.items, records.plan.categories, records.log.events,
    )
  }
}
