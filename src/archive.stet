// All that an office has entered, checked and linked, with what follows from it on any date.
import time { Date }
import ./calendar { Rank, no_rank }
import ./events { Event, EventLog }
import ./file_plan { Category, FilePlan, Schedule }
import ./holds { Freeze, Hold, HoldRegister, Target }
import ./inventory { Inventory, Item }
import ./matters { Matter }
import ./names { Fault, Id, Problem }
import ./peaks { Peaks }
import ./terms { Term }

// Each list may be in any order.
pub data Entries {
  categories: List<Category>,
  schedules: List<Schedule>,
  items: List<Item>,
  events: List<Event>,
  holds: List<Hold>,
}

// A hold's target that matches nothing. It may be misspelled, or may have been destroyed long ago.
pub data Stray { freeze: Freeze, fault: Fault }

pub type Archive {
  internal readonly plan: FilePlan,
  internal readonly inventory: Inventory,
  internal readonly log: EventLog,
  internal readonly register: HoldRegister,
  internal readonly own_terms: List<List<Term>>,  // Each item's, without those of its contents.
  internal readonly retention: Peaks,  // Each item's value is the rank of its latest own term.
  internal readonly stray_freezes: List<Stray>,
}
  claim @retention.tree == @inventory.tree and @own_terms.size == @inventory.items.size
  claim every node, own in @own_terms { is_latest_rank(own, @retention.values[node]) }
  claim every node, own in @own_terms { are_terms_of(own, node, @inventory, @plan, @log) }
  claim every node, own in @own_terms {
    every term: Term {
      own.has(term) == has_term(node, term, @inventory, @plan, @log)
    }
  }
  claim are_strays(@stray_freezes, @register.freezes, @inventory, @plan, @log)

// Whether an item has to stay for its own sake, leaving aside holds and what's inside it.
pub spec fn stays(
  node: Int,
  inventory: Inventory,
  plan: FilePlan,
  log: EventLog,
  on: Date,
) -> Bool {
  item = inventory.items.get(node) else return false
  if item.kind is :record(filing) {
    terms.is_retained(filing, plan, log, on)
  } else {
    every parent in inventory.tree.parents { parent != node }
  }
}

// Whether an item has this term for its own sake.
pub spec fn has_term(
  node: Int,
  term: Term,
  inventory: Inventory,
  plan: FilePlan,
  log: EventLog,
) -> Bool {
  opaque

  item = inventory.items.get(node) else return false
  if item.kind is :record(filing) { return term.is_of(filing, plan, log) }
  term.basis is :empty_container
    and term.end is :undetermined
    and every parent in inventory.tree.parents { parent != node }
}

pub spec fn are_terms_of(
  own: [Term],
  node: Int,
  inventory: Inventory,
  plan: FilePlan,
  log: EventLog,
) -> Bool {
  every on: Date {
    terms.any_lasts_to(own, on) == stays(node, inventory, plan, log, on)
  }
}

pub spec fn is_latest_rank(own: [Term], rank: Rank) -> Bool {
  (every term in own { term.end.rank() <= rank })
    and (rank == no_rank or any term in own { term.end.rank() == rank })
}

// Whether a target names one of the items or categories, or a matter that's mentioned somewhere.
pub spec fn is_known(
  target: Target,
  items: [Item],
  categories: [Category],
  events: [Event],
) -> Bool {
  match target {
    :item(id) => any item in items { item.id == id }
    :category(id) => any category in categories { category.id == id }
    :matter(matter) => is_mentioned(matter, items, events)
  }
}

// An event that has been corrected or withdrawn doesn't count, since its matter may be the mistake.
pub spec fn is_mentioned(matter: Matter, items: [Item], listed: [Event]) -> Bool {
  (any event in listed {
    event.milestone.matter == matter and events.reports(listed, event, event.milestone)
  }) or any item in items { item.kind is :record(filing) and filing.matters.has(matter) }
}

// What's said of a hold whose target isn't known.
pub spec fn complaint_about(target: Target) -> Fault {
  match target {
    :item(id) => :unknown(:item, id)
    :category(id) => :unknown(:category, id)
    :matter(matter) => :unknown_matter(matter)
  }
}

// Whether `strays` has each freeze whose target isn't known, and nothing else.
pub spec fn are_strays(
  strays: [Stray],
  freezes: [Freeze],
  stock: Inventory,
  plan: FilePlan,
  log: EventLog,
) -> Bool {
  opaque

  (every stray in strays {
    freezes.has(stray.freeze) and stray.fault == complaint_about(stray.freeze.target)
  })
    and every freeze in freezes {
      is_known(freeze.target, stock.items, plan.categories, log.events)
        == every stray in strays { stray.freeze != freeze }
    }
}

// Whether the archive has all of the entries, unchanged, and no others.
pub spec fn Archive.is_of(self, entries: Entries) -> Bool {
  (every category: Category {
    @plan.categories.has(category) == entries.categories.has(category)
  })
    and @plan.schedules == entries.schedules
    and (every item: Item { @inventory.items.has(item) == entries.items.has(item) })
    and @log.events == entries.events
    and holds.are_freezes_of(@register.freezes, entries.holds)
}

// Fails for the first entry that names something unknown, or has no single meaning.
pub fn Archive.new(take entries: Entries) -> Archive fails Problem {
  claim if succeeds { result.is_of(old entries) }

  plan = FilePlan.new(entries.categories, take entries.schedules)
  stock = Inventory.new(entries.items)
  log = EventLog.new(take entries.events)
  register = HoldRegister.new(entries.holds)
  check_filings(stock, plan)

  own_terms = List.filled_by(stock.items.size, node => terms_of(node, stock, plan, log))
  retention = Peaks.new(stock.tree, own_terms.map(own => latest_rank(own)))
  stray_freezes = find_strays(register.freezes, stock, plan, log)
  Archive { plan, inventory: stock, log, register, own_terms, retention, stray_freezes }
}

// The items, each container before its contents.
pub fn Archive.items(self) -> [Item] { @inventory.items }

pub fn Archive.item(self, id: Id) -> read Item? {
  claim every item: Item {
    (result == some(item)) == (@inventory.items.has(item) and item.id == id)
  }

  @inventory.items[try @inventory.nodes.get(id)]
}

fn check_filings(stock: Inventory, plan: FilePlan) fails Problem {
  for item in stock.items {
    :record(filing) = item.kind else continue
    if filing.categories.first_where(id => not plan.nodes.has(id)) is some(id) {
      fail Problem { subject: :item, id: item.id, fault: :unknown(:category, id) }
    }
  }
}

fn find_strays(freezes: [Freeze], stock: Inventory, plan: FilePlan, log: EventLog) -> List<Stray> {
  claim are_strays(result, freezes, stock, plan, log)

  mentioned = mentioned_matters(stock.items, log)
  freezes.filter_map(freeze => {
    fault: Fault = match freeze.target {
      :item(id) if not stock.nodes.has(id) => :unknown(:item, id)
      :category(id) if not plan.nodes.has(id) => :unknown(:category, id)
      :matter(matter) if not mentioned.has(matter) => :unknown_matter(matter)
      else => return none
    }

    Stray { freeze, fault }
  })
}

fn mentioned_matters(items: [Item], log: EventLog) -> Set<Matter> {
  claim every matter: Matter {
    result.has(matter) == is_mentioned(matter, items, log.events)
  }

  var mentioned = log.reported_matters()
  for item in items {
    if item.kind is :record(filing) { mentioned.extend(filing.matters) }
  }

  mentioned
}

fn terms_of(node: Size, stock: Inventory, plan: FilePlan, log: EventLog) -> List<Term> {
  claim are_terms_of(result, node, stock, plan, log)
  claim every term: Term { result.has(term) == has_term(node, term, stock, plan, log) }

  if stock.items[node].kind is :record(filing) { return terms.of_record(filing, plan, log) }

  // A container whose contents nobody has listed yet looks the same as an empty one.
  if stock.tree.is_leaf(node) { [Term { basis: :empty_container, end: :undetermined }] } else { [] }
}

fn latest_rank(own: [Term]) -> Rank {
  claim is_latest_rank(own, result)

  var latest = no_rank
  for term in own { latest = max(latest, term.end.rank()) }
  latest
}
