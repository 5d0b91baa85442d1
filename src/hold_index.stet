// Keeps just the holds that can decide something on one date, which are those that lasted longest
// on each target. An office's older holds then cost its items nothing, however many there are.
import time { Date }
import ./calendar { Rank, no_rank }
import ./file_plan { FilePlan }
import ./holds { Freeze, Target, selects }
import ./inventory { Item }
import ./lists { once_each }
import ./names { Id }
import ./ridges { Ridges }

pub type HoldIndex {
  last_days: Map<Target, Rank>,
  lasting: Map<Target, List<Freeze>>,  // The holds on each target that lasted to its last day.
  categories: Ridges,                  // Each category's value is its last day.
}

// The last day that a hold was on this very target, or no_rank if none has been.
fn HoldIndex.day_of(self, target: Target) -> Rank { @last_days.get(target) else no_rank }

spec fn is_last_day(day: Rank, target: Target, freezes: [Freeze], on: Date) -> Bool {
  no_rank <= day
    and (every freeze in freezes {
      if freeze.target == target { freeze.last_day_by(on) <= day }
    })
    and (day == no_rank
      or any freeze in freezes { freeze.target == target and freeze.last_day_by(on) == day })
}

spec fn is_index(by_target: Map<Target, List<Freeze>>, freezes: [Freeze]) -> Bool {
  (every freeze in freezes {
    by_target.get(freeze.target) is some(listed) and listed.has(freeze)
  })
    and every target, listed in by_target {
      every freeze in listed { freeze.target == target and freezes.has(freeze) }
    }
}

pub spec fn HoldIndex.is_for(self, plan: FilePlan) -> Bool {
  @categories.tree == plan.scheduled.tree and every node, category in plan.categories {
    @categories.values.get(node) == @day_of(:category(category.id))
  }
}

pub spec fn HoldIndex.is_of(self, freezes: [Freeze], on: Date) -> Bool {
  (every target: Target { is_last_day(@day_of(target), target, freezes, on) })
    and every target: Target {
      every freeze: Freeze {
        (@lasting.get(target) else []).has(freeze)
          == (freezes.has(freeze)
            and freeze.target == target
            and freeze.last_day_by(on) == @day_of(target))
      }
    }
}

pub fn HoldIndex.new(freezes: [Freeze], plan: FilePlan, on: Date) -> HoldIndex {
  claim result.is_for(plan)
  claim result.is_of(freezes, on)

  last_days = find_last_days(freezes, on)
  lasting =
    freezes.filter(freeze => freeze.last_day_by(on) == (last_days.get(freeze.target) else no_rank))
  days = plan.categories.map(category => last_days.get(:category(category.id)) else no_rank)
  HoldIndex {
    last_days,
    lasting: index(lasting),
    categories: Ridges.new(plan.scheduled.tree, days),
  }
}

fn find_last_days(freezes: [Freeze], on: Date) -> Map<Target, Rank> {
  claim every target: Target {
    is_last_day(result.get(target) else no_rank, target, freezes, on)
  }

  var days = Map<Target, Rank>()
  for freeze in freezes {
    day = freeze.last_day_by(on)
    if day > (days.get(freeze.target) else no_rank) { days[freeze.target] = day }
  }

  days
}

fn index(freezes: [Freeze]) -> Map<Target, List<Freeze>> {
  claim is_index(result, freezes)

  var by_target = Map<Target, List<Freeze>>()
  for at, freeze in freezes {
    invariant is_index(by_target, freezes[..at])

    by_target.get_or_insert(freeze.target, []).push(freeze)
  }

  by_target
}

// Returns the last day that a hold selected this very item, or no_rank if none has.
pub fn HoldIndex.last_day(self, item: Item, plan: FilePlan) -> Rank {
  proved require @is_for(plan)
  claim every target: Target {
    if selects(target, item, plan) { @day_of(target) <= result }
  }

  claim any target: Target { selects(target, item, plan) and @day_of(target) == result }

  var last = @day_of(:item(item.id))
  :record(filing) = item.kind else return last
  for matter in filing.matters { last = max(last, @day_of(:matter(matter))) }
  for filed in filing.categories { last = max(last, @last_day_at_or_above(filed, plan)) }
  last
}

fn HoldIndex.last_day_at_or_above(self, category: Id, plan: FilePlan) -> Rank {
  proved require @is_for(plan)
  claim every id: Id {
    if plan.is_under(category, id) { @day_of(:category(id)) <= result }
  }

  claim any id: Id {
    plan.is_under(category, id) and @day_of(:category(id)) == result
  }

  @categories.highest(plan.node_of(category))
}

// Lists the holds that select this very item and lasted to `day`, which none of them outlasted.
pub fn HoldIndex.lasting_to(self, item: Item, plan: FilePlan, day: Rank) -> List<Freeze> {
  proved require @is_for(plan)
  proved require every target: Target {
    if selects(target, item, plan) { @day_of(target) <= day }
  }

  claim every freeze: Freeze {
    result.has(freeze) == any target: Target {
      selects(target, item, plan)
        and @day_of(target) == day
        and (@lasting.get(target) else []).has(freeze)
    }
  }

  @targets_held_to(item, plan, day).flat_map(target => @lasting.get(target) else [])
}

fn HoldIndex.targets_held_to(self, item: Item, plan: FilePlan, day: Rank) -> List<Target> {
  proved require @is_for(plan)
  proved require every target: Target {
    if selects(target, item, plan) { @day_of(target) <= day }
  }

  claim every target: Target {
    result.has(target) == (selects(target, item, plan) and @day_of(target) == day)
  }

  var targets: List<Target> = [:item(item.id)]
  if item.kind is :record(filing) {
    targets.append(filing.matters.map(matter => Target.matter(matter)))
    targets.append(@categories_held_to(filing.categories, plan, day))
  }

  prove every target: Target {
    if selects(target, item, plan) and @day_of(target) == day { targets.has(target) }
  }

  once_each(targets.filter(target => @day_of(target) == day))
}

// Lists the categories at or above these that were last held on `day`.
fn HoldIndex.categories_held_to(self, filed: [Id], plan: FilePlan, day: Rank) -> List<Target> {
  proved require @is_for(plan)
  proved require every category in filed {
    every id: Id {
      if plan.is_under(category, id) { @day_of(:category(id)) <= day }
    }
  }

  claim every target: Target {
    result.has(target)
      == (target is :category(id)
        and @day_of(target) == day
        and any category in filed { plan.is_under(category, id) })
  }

  var targets = List<Target>()
  for category in filed {
    if @last_day_at_or_above(category, plan) == day {
      targets.append(@held_longest_at_or_above(category, plan))
    }
  }

  targets
}

fn HoldIndex.held_longest_at_or_above(self, category: Id, plan: FilePlan) -> List<Target> {
  proved require @is_for(plan)
  claim every target: Target {
    result.has(target)
      == (target is :category(id)
        and plan.is_under(category, id)
        and @day_of(target) == @last_day_at_or_above(category, plan))
  }

  @categories.crests(plan.node_of(category)).map(node => Target.category(plan.categories[node].id))
}
