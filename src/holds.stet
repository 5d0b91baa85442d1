// Legal holds, and which items they select.
import time { Date }
import ./calendar { Rank, no_rank }
import ./file_plan { FilePlan }
import ./inventory { Item }
import ./lists { once_each }
import ./matters { Matter }
import ./names { Id, Problem }

pub type Target = item(Id) | category(Id) | matter(Matter)

Target is Shown {
  fn text(self) -> Text {
    match self {
      :item(id) => "item {id}"
      :category(id) => "category {id}"
      :matter(matter) => "matter {matter}"
    }
  }
}

// A hold is in force on the day that it's placed, on the day that it's lifted, and in between.
pub data Hold { id: Id, targets: List<Target>, placed: Date, lifted: Date? = none }

// A hold on just one of its targets.
pub data Freeze { hold: Id, target: Target, placed: Date, lifted: Date? }

pub spec fn Hold.freeze(self, target: Target) -> Freeze {
  Freeze { hold: @id, target, placed: @placed, lifted: @lifted }
}

pub spec fn Freeze.is_in_force(self, on: Date) -> Bool {
  time.epoch_day(@placed) <= time.epoch_day(on)
    and if @lifted is some(lifted) { time.epoch_day(on) <= time.epoch_day(lifted) }
}

pub spec fn Freeze.is_ever_in_force(self) -> Bool { @is_in_force(@placed) }

// Returns the last day up to `on` that the hold was in force, or no_rank if it hadn't been placed.
pub fn Freeze.last_day_by(self, on: Date) -> Rank {
  claim (result == on.day_number()) == @is_in_force(on)
  claim every day: Date {
    if @is_in_force(day) and time.epoch_day(day) <= time.epoch_day(on) {
      time.epoch_day(day) <= result
    }
  }

  claim every day: Date {
    if @is_ever_in_force() and time.epoch_day(day) == result { @is_in_force(day) }
  }

  if @placed.day_number() > on.day_number() { return no_rank }
  min((@lifted else on).day_number(), on.day_number())
}

// A category selects the records that are filed under it at any depth, whatever their schedules.
pub spec fn selects(target: Target, item: Item, plan: FilePlan) -> Bool {
  match target {
    :item(id) => item.id == id
    :category(id) => item.kind is :record(filing)
      and any filed in filing.categories { plan.is_under(filed, id) }
    :matter(matter) => item.kind is :record(filing) and filing.matters.has(matter)
  }
}

pub type HoldRegister { pub readonly freezes: List<Freeze> }
  claim every freeze in @freezes { freeze.is_ever_in_force() }

// Whether `freezes` has each target of each hold, and nothing else.
pub spec fn are_freezes_of(freezes: [Freeze], holds: [Hold]) -> Bool {
  (every hold in holds {
    every target in hold.targets { freezes.has(hold.freeze(target)) }
  })
    and every freeze in freezes {
      any hold in holds {
        hold.targets.has(freeze.target) and freeze == hold.freeze(freeze.target)
      }
    }
}

pub fn HoldRegister.new(holds: [Hold]) -> HoldRegister fails Problem {
  claim if succeeds { are_freezes_of(result.freezes, holds) }

  check(holds)
  freezes = holds.flat_map(hold => once_each(hold.targets)
    .map(target => Freeze { hold: hold.id, target, placed: hold.placed, lifted: hold.lifted }))

  HoldRegister { freezes }
}

fn check(holds: [Hold]) fails Problem {
  claim if succeeds {
    every hold in holds {
      if hold.lifted is some(lifted) { time.epoch_day(hold.placed) <= time.epoch_day(lifted) }
    }
  }

  _ = names.positions_of(:hold, holds.map(hold => hold.id))
  for hold in holds {
    if hold.targets.is_empty() {
      fail Problem { subject: :hold, id: hold.id, fault: :selects_nothing }
    }

    if hold.lifted is some(lifted) and lifted < hold.placed {
      fail Problem { subject: :hold, id: hold.id, fault: :lifted_before_placed }
    }
  }
}
