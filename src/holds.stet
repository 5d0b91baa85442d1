// Legal holds, and which items they select.
import time { Date }
import ./calendar { Rank, no_rank }
import ./file_plan { FilePlan }
import ./inventory { Item }
import ./lists { once_each }
import ./marks { Marks }
import ./matters { Matter }
import ./names { Id, Problem }

pub type Target = item(Id) | category(Id) | matter(Matter)

Target is Shown {
  fn text(self) -> Text {
    match self {
      :item(id) => "item {id}"
      :category(id) => "category {id}"
      :matter(matter) => "matter {matter}"
    }
  }
}

// A hold is in force on the day that it's placed, on the day that it's lifted, and in between.
pub data Hold { id: Id, targets: List<Target>, placed: Date, lifted: Date? = none }

// A hold on just one of its targets.
pub data Freeze { hold: Id, target: Target, placed: Date, lifted: Date? }

pub spec fn Hold.freeze(self, target: Target) -> Freeze {
  Freeze { hold: @id, target, placed: @placed, lifted: @lifted }
}

pub spec fn Freeze.is_in_force(self, on: Date) -> Bool {
  time.epoch_day(@placed) <= time.epoch_day(on)
    and if @lifted is some(lifted) { time.epoch_day(on) <= time.epoch_day(lifted) }
}

pub spec fn Freeze.is_ever_in_force(self) -> Bool { @is_in_force(@placed) }

// Returns the last day up to `on` that the hold was in force, or no_rank if it hadn't been placed.
pub fn Freeze.last_day_by(self, on: Date) -> Rank {
  claim (result == on.day_number()) == @is_in_force(on)
  claim every day: Date {
    if @is_in_force(day) and time.epoch_day(day) <= time.epoch_day(on) {
      time.epoch_day(day) <= result
    }
  }

  claim every day: Date {
    if @is_ever_in_force() and time.epoch_day(day) == result { @is_in_force(day) }
  }

  if @placed.day_number() > on.day_number() { return no_rank }
  min((@lifted else on).day_number(), on.day_number())
}

// A category selects the records that are filed under it at any depth, whatever their schedules.
pub spec fn selects(target: Target, item: Item, plan: FilePlan) -> Bool {
  match target {
    :item(id) => item.id == id
    :category(id) => item.kind is :record(filing)
      and any filed in filing.categories { plan.is_under(filed, id) }
    :matter(matter) => item.kind is :record(filing) and filing.matters.has(matter)
  }
}

pub type HoldRegister {
  pub readonly freezes: List<Freeze>,
  by_target: Map<Target, List<Freeze>>,
  held_categories: Marks,
}
  claim is_index(@by_target, @freezes)
  claim every freeze in @freezes { freeze.is_ever_in_force() }

spec fn is_index(by_target: Map<Target, List<Freeze>>, freezes: [Freeze]) -> Bool {
  (every freeze in freezes {
    by_target.get(freeze.target) is some(listed) and listed.has(freeze)
  })
    and every target, listed in by_target {
      every freeze in listed { freeze.target == target and freezes.has(freeze) }
    }
}

pub spec fn HoldRegister.is_for(self, plan: FilePlan) -> Bool {
  @held_categories.tree == plan.scheduled.tree and every node, category in plan.categories {
    @held_categories.is_marked.get(node) == @by_target.has(:category(category.id))
  }
}

// Whether `freezes` has each target of each hold, and nothing else.
pub spec fn are_freezes_of(freezes: [Freeze], holds: [Hold]) -> Bool {
  (every hold in holds {
    every target in hold.targets { freezes.has(hold.freeze(target)) }
  })
    and every freeze in freezes {
      any hold in holds {
        hold.targets.has(freeze.target) and freeze == hold.freeze(freeze.target)
      }
    }
}

pub fn HoldRegister.new(holds: [Hold], plan: FilePlan) -> HoldRegister fails Problem {
  claim if succeeds {
    result.is_for(plan) and are_freezes_of(result.freezes, holds)
  }

  check(holds)
  freezes = holds.flat_map(hold => once_each(hold.targets)
    .map(target => Freeze { hold: hold.id, target, placed: hold.placed, lifted: hold.lifted }))

  by_target = index(freezes)
  is_held = plan.categories.map(category => by_target.has(:category(category.id)))
  HoldRegister { freezes, by_target, held_categories: Marks.new(plan.scheduled.tree, is_held) }
}

fn check(holds: [Hold]) fails Problem {
  claim if succeeds {
    every hold in holds {
      if hold.lifted is some(lifted) { time.epoch_day(hold.placed) <= time.epoch_day(lifted) }
    }
  }

  _ = names.positions_of(:hold, holds.map(hold => hold.id))
  for hold in holds {
    if hold.targets.is_empty() {
      fail Problem { subject: :hold, id: hold.id, fault: :selects_nothing }
    }

    if hold.lifted is some(lifted) and lifted < hold.placed {
      fail Problem { subject: :hold, id: hold.id, fault: :lifted_before_placed }
    }
  }
}

fn index(freezes: [Freeze]) -> Map<Target, List<Freeze>> {
  claim is_index(result, freezes)

  var by_target = Map<Target, List<Freeze>>()
  for at, freeze in freezes {
    invariant is_index(by_target, freezes[..at])

    by_target.get_or_insert(freeze.target, []).push(freeze)
  }

  by_target
}

// Lists the holds that select this very item, on any date.
pub fn HoldRegister.selecting(self, item: Item, plan: FilePlan) -> List<Freeze> {
  proved require @is_for(plan)
  claim every freeze: Freeze {
    result.has(freeze) == (@freezes.has(freeze) and selects(freeze.target, item, plan))
  }

  @targets_of(item, plan).flat_map(target => @by_target.get(target) else [])
}

// Lists the targets that select an item, leaving out the categories that no hold names.
fn HoldRegister.targets_of(self, item: Item, plan: FilePlan) -> List<Target> {
  proved require @is_for(plan)
  claim every target in result { selects(target, item, plan) }
  claim every target, _ in @by_target {
    if selects(target, item, plan) { result.has(target) }
  }

  var targets: List<Target> = [:item(item.id)]
  :record(filing) = item.kind else return targets
  targets.append(filing.matters.map(matter => Target.matter(matter)))
  for at, filed in filing.categories {
    invariant every target, _ in @by_target {
      if target is :category(id)
          and any done in filing.categories[..at] { plan.is_under(done, id) } {
        targets.has(target)
      }
    }

    targets.append(@held_at_or_above(filed, plan))
  }

  once_each(targets)
}

fn HoldRegister.held_at_or_above(self, category: Id, plan: FilePlan) -> List<Target> {
  proved require @is_for(plan)
  claim every target: Target {
    result.has(target)
      == (@by_target.has(target) and target is :category(id) and plan.is_under(category, id))
  }

  node = plan.nodes.get(category) else panic("a record's categories were checked")
  @held_categories.at_or_above(node).map(above => Target.category(plan.categories[above].id))
}
