// Decides each item's standing on one date.
part explanation, assessment_lemmas

import time { Date }
import ./archive { Archive }
import ./calendar { End, Rank, no_rank }
import ./hold_index { HoldIndex }
import ./holds { Freeze }
import ./names { Id, Problem }
import ./peaks { Peaks }
import ./ridges { Ridges }
import ./terms { Term }

pub type Standing =
  | may_go(since: Date)
  | retained(End)
  | held(retained: End?)  // The End is there if it would be retained without the holds too.

pub type Assessment {
  pub readonly archive: read Archive,
  pub readonly on: Date,
  hold_index: HoldIndex,
  frozen: Peaks,         // Each item's value is the last day up to `on` that a hold selected it.
  frozen_above: Ridges,  // The same values, for looking up the tree.
}
  claim @hold_index.is_for(@archive.plan) and @hold_index.is_of(@archive.register.freezes, @on)
  claim @frozen.tree == @archive.inventory.tree and @frozen_above.tree == @frozen.tree
  claim @frozen_above.values == @frozen.values
  claim every node, day in @frozen.values { is_last_frozen_day(@archive, node, @on, day) }

// Whether a hold selects this very item.
pub spec fn is_on_item(freeze: Freeze, records: Archive, node: Int) -> Bool {
  records.register.freezes.has(freeze)
    and records.inventory.items.get(node) is some(item)
    and holds.selects(freeze.target, item, records.plan)
}

pub spec fn is_last_frozen_day(records: Archive, node: Int, on: Date, day: Rank) -> Bool {
  no_rank <= day <= on.day_number()
    and (every freeze in records.register.freezes {
      if is_on_item(freeze, records, node) { freeze.last_day_by(on) <= day }
    })
    and (day == no_rank or any freeze in records.register.freezes {
      is_on_item(freeze, records, node) and freeze.last_day_by(on) == day
    })
}

// Whether destroying one of these items would destroy some or all of the other.
pub spec fn Assessment.overlap(self, one: Int, other: Int) -> Bool {
  @archive.inventory.tree.is_within(one, other) or @archive.inventory.tree.is_within(other, one)
}

// Whether a hold in force selects the item, something inside it, or a container that it's in.
pub spec fn Assessment.is_held(self, node: Int, day: Date) -> Bool {
  any other in 0..@archive.inventory.items.size {
    @overlap(node, other) and any freeze in @archive.register.freezes {
      is_on_item(freeze, @archive, other) and freeze.is_in_force(day)
    }
  }
}

// Whether the item, or anything inside it, would have to stay even with no holds.
pub spec fn Assessment.is_retained(self, node: Int, day: Date) -> Bool {
  any inner in 0..@archive.inventory.items.size {
    @archive.inventory.tree.is_within(inner, node)
      and archive.stays(inner, @archive.inventory, @archive.plan, @archive.log, day)
  }
}

// Whether no term of the item, or of anything inside it, ends later than this.
pub spec fn Assessment.is_latest_end(self, node: Int, end: End) -> Bool {
  every inner, own in @archive.own_terms {
    if @archive.inventory.tree.is_within(inner, node) {
      every term in own { not term.end.outlasts(end) }
    }
  }
}

// Whether the item, or something inside it, has a term with this end.
pub spec fn Assessment.has_end(self, node: Int, end: End) -> Bool {
  any inner, own in @archive.own_terms {
    @archive.inventory.tree.is_within(inner, node) and any term in own { term.end == end }
  }
}

// Whether something kept the item on the day before `since`, and nothing has kept it after that.
pub spec fn Assessment.is_free_since(self, node: Int, since: Date) -> Bool {
  opaque

  time.epoch_day(since) <= time.epoch_day(@on) and every day: Date {
    if time.epoch_day(since) - 1 <= time.epoch_day(day) <= time.epoch_day(@on) {
      (@is_held(node, day) or @is_retained(node, day))
        == (time.epoch_day(day) < time.epoch_day(since))
    }
  }
}

// Whether a hold is in force on something that isn't known.
pub spec fn is_stray(freeze: Freeze, records: Archive, on: Date) -> Bool {
  freeze.is_in_force(on)
    and not archive.is_known(
      freeze.target, records.inventory.items, records.plan.categories, records.log.events,
    )
}

pub spec fn has_no_strays(records: Archive, on: Date) -> Bool {
  every freeze in records.register.freezes { not is_stray(freeze, records, on) }
}

// Fails if a hold in force names something unknown, since what it was meant for would be released.
pub fn Assessment.new(records: Archive, on: Date) -> Assessment fails Problem {
  claim succeeds == has_no_strays(records, on)
  claim if fails problem {
    problem.subject is :hold and any freeze in records.register.freezes {
      is_stray(freeze, records, on)
        and problem.id == freeze.hold
        and problem.fault == archive.complaint_about(freeze.target)
    }
  }

  claim if succeeds { identical(result.archive, records) and result.on == on }

  for stray in records.stray_freezes {
    if stray.freeze.last_day_by(on) == on.day_number() {
      fail Problem { subject: :hold, id: stray.freeze.hold, fault: stray.fault }
    }
  }

  tree = records.inventory.tree
  indexed = HoldIndex.new(records.register.freezes, records.plan, on)
  days = List.filled_by(tree.size(), node => last_frozen_day(records, indexed, node, on))
  frozen_above = Ridges.new(tree, days)
  Assessment {
    archive: records,
    on,
    hold_index: indexed,
    frozen: Peaks.new(tree, days),
    frozen_above,
  }
}

fn last_frozen_day(records: Archive, indexed: HoldIndex, node: Size, on: Date) -> Rank {
  proved require indexed.is_for(records.plan) and indexed.is_of(records.register.freezes, on)
  claim is_last_frozen_day(records, node, on, result)

  indexed.last_day(records.inventory.items[node], records.plan)
}

// Returns none if there's no such item.
pub fn Assessment.standing(self, id: Id) -> Standing? {
  claim (result is none) == not @archive.inventory.nodes.has(id)
  claim if @archive.inventory.nodes.get(id) is some(node) { result == @standing_at(node) }

  @standing_at(try @archive.inventory.nodes.get(id))
}

fn Assessment.standing_at(self, node: Size) -> Standing {
  require node < @archive.inventory.items.size
  claim (result is :may_go(_)) == (not @is_held(node, @on) and not @is_retained(node, @on))
  claim (result is :held(_)) == @is_held(node, @on)
  claim (result is :retained(_) | :held(some(_))) == @is_retained(node, @on)

  // The latest date wins.
  claim if result is :retained(end) | :held(some(end)) {
    @has_end(node, end) and @is_latest_end(node, end)
  }

  claim if result is :may_go(since) { @is_free_since(node, since) }

  today = @on.day_number()
  retained_to = @archive.retention.highest[node]
  held_to = @last_held_day(node)
  proof retained_by_rank(self, node, @on)
  retained: End? = if retained_to >= today { End.of_rank(retained_to) } else { none }
  proof if retained is some(end) { end_by_rank(self, node, end) }
  if held_to == today { return :held(retained) }
  if retained is some(end) { return :retained(end) }
  since = Date.from_day_number(max(retained_to, held_to) + 1)
  proof since_by_rank(self, node, held_to, since)
  :may_go(since)
}

// The last day up to `on` that a hold was on the item, its contents or a container that it's in.
fn Assessment.last_held_day(self, node: Size) -> Rank {
  require node < @archive.inventory.items.size
  claim every other, day in @frozen.values {
    if @overlap(node, other) { day <= result }
  }

  claim any other, day in @frozen.values { @overlap(node, other) and day == result }

  max(@frozen.highest[node], @frozen_above.highest(node))
}

// A container never goes while anything inside it has to stay.
pub proof fn contents_go_with_their_container(assessment: Assessment, inner: Size, outer: Size) {
  require inner < assessment.archive.inventory.items.size
  require assessment.archive.inventory.tree.is_within(inner, outer)
  claim if assessment.standing_at(outer) is :may_go(_) {
    assessment.standing_at(inner) is :may_go(_)
  }

  prove every other in 0..assessment.archive.inventory.items.size {
    if assessment.overlap(inner, other) { assessment.overlap(outer, other) }
  } by {
    assessment.archive.inventory.tree.overlap_widens(inner, outer, other)
  }
}
