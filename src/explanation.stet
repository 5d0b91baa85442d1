// Picks out the terms and the holds that decided a standing.
part of assessment

// In each reason, `item` is where it's attached: the item that's explained, something inside it, or
// for a hold, a container that it's in.
pub data TermReason { item: Id, term: Term }
pub data HoldReason { item: Id, freeze: Freeze }

pub data Explanation { standing: Standing, terms: List<TermReason>, holds: List<HoldReason> }

pub spec fn Assessment.is_term_of(self, node: Int, reason: TermReason) -> Bool {
  @archive.inventory.items.get(node)?.id == reason.item
    and @archive.own_terms.get(node) is some(own)
    and own.has(reason.term)
}

pub spec fn Assessment.is_hold_on(self, node: Int, reason: HoldReason) -> Bool {
  @archive.inventory.items.get(node)?.id == reason.item
    and is_on_item(reason.freeze, @archive, node)
}

// Whether the reason is a term of the item, or of something inside it.
pub spec fn Assessment.includes(self, node: Int, reason: TermReason) -> Bool {
  any inner in 0..@archive.inventory.items.size {
    @archive.inventory.tree.is_within(inner, node) and @is_term_of(inner, reason)
  }
}

// Whether the reason is a hold on the item, on something inside it or on a container that it's in.
pub spec fn Assessment.reaches(self, node: Int, reason: HoldReason) -> Bool {
  any other in 0..@archive.inventory.items.size {
    @overlap(node, other) and @is_hold_on(other, reason)
  }
}

// The latest terms decide, unless they've run out and only a hold keeps the item.
pub spec fn Assessment.term_decides(self, node: Int, reason: TermReason) -> Bool {
  @includes(node, reason)
    and @is_latest_end(node, reason.term.end)
    and (@is_retained(node, @on) or not @is_held(node, @on))
}

// Each hold in force decides. A lifted one does only if it kept the item until the day before it
// could go.
pub spec fn hold_decides(freeze: Freeze, standing: Standing, on: Date) -> Bool {
  match standing {
    :held(_) => freeze.is_in_force(on)
    :retained(_) => false
    :may_go(since) =>
      freeze.lifted is some(last) and time.epoch_day(last) + 1 == time.epoch_day(since)
  }
}

// Returns none if there's no such item.
pub fn Assessment.explain(self, id: Id) -> Explanation? {
  claim (result is none) == not @archive.inventory.nodes.has(id)
  claim if result is some(told) and @archive.inventory.nodes.get(id) is some(node) {
    told.standing == @standing_at(node)
      and (every reason: TermReason { told.terms.has(reason) == @term_decides(node, reason) })
      and every reason: HoldReason {
        told.holds.has(reason)
          == (@reaches(node, reason) and hold_decides(reason.freeze, told.standing, @on))
      }
  }

  node = try @archive.inventory.nodes.get(id)
  standing = @standing_at(node)
  Explanation {
    standing,
    terms: if standing is :held(none) { [] } else { @latest_terms(node) },
    holds: match standing {
      :held(_) => @holds_lasting_to(node, @on.day_number())
      :retained(_) => []
      :may_go(since) => @holds_lasting_to(node, since.day_number() - 1)
    },
  }
}

fn Assessment.latest_terms(self, node: Size) -> List<TermReason> {
  require node < @archive.inventory.items.size
  claim every reason: TermReason {
    result.has(reason) == (@includes(node, reason) and @is_latest_end(node, reason.term.end))
  }

  latest = @archive.retention.highest[node]
  summits = @archive.retention.summits(node)
  var reasons = List<TermReason>()
  for at, inner in summits {
    invariant every reason: TermReason {
      reasons.has(reason)
        == (reason.term.end.rank() == latest
          and any done in summits[..at] { @is_term_of(done, reason) })
    }

    reasons.append(@terms_ending(inner, latest))
  }

  prove every reason: TermReason {
    reasons.has(reason) == (@includes(node, reason) and @is_latest_end(node, reason.term.end))
  } by {
    latest_by_rank(self, node, reason, summits)
  }

  reasons
}

fn Assessment.terms_ending(self, node: Size, rank: Rank) -> List<TermReason> {
  require node < @archive.inventory.items.size
  claim every reason: TermReason {
    result.has(reason) == (@is_term_of(node, reason) and reason.term.end.rank() == rank)
  }

  item = @archive.inventory.items[node].id
  @archive.own_terms[node]
    .filter(term => term.end.rank() == rank)
    .map(term => TermReason { item, term })
}

// Lists the holds that reach an item and lasted to `day`, which none of them outlasted.
fn Assessment.holds_lasting_to(self, node: Size, day: Rank) -> List<HoldReason> {
  require node < @archive.inventory.items.size and day > no_rank
  proved require every other, last in @frozen.values {
    if @overlap(node, other) { last <= day }
  }

  claim every reason: HoldReason {
    result.has(reason) == (@reaches(node, reason) and reason.freeze.last_day_by(@on) == day)
  }

  others = @frozen_to(node, day)
  var reasons = List<HoldReason>()
  for at, other in others {
    invariant every reason: HoldReason {
      reasons.has(reason)
        == (reason.freeze.last_day_by(@on) == day
          and any done in others[..at] { @is_hold_on(done, reason) })
    }

    reasons.append(@own_holds_lasting_to(other, day))
  }

  reasons
}

// Lists the items in and around an item that holds last selected on `day`, outermost first.
fn Assessment.frozen_to(self, node: Size, day: Rank) -> List<Size> {
  require node < @archive.inventory.items.size and day > no_rank
  proved require every other, last in @frozen.values {
    if @overlap(node, other) { last <= day }
  }

  claim every other in result { other < @frozen.values.size }
  claim every other, last in @frozen.values {
    result.has(other) == (@overlap(node, other) and last == day)
  }

  var found = List<Size>()
  if @frozen_above.highest(node) == day {
    found = @frozen_above.crests(node).filter(above => above != node).reversed()
  }

  // The items around it are done, which leaves it and its contents. This keeps the proof quick.
  prove every other, last in @frozen.values {
    found.has(other) == (other != node and @frozen.tree.is_within(node, other) and last == day)
  }

  if @frozen.highest[node] == day { found.extend(@frozen.summits(node)) }
  found
}

fn Assessment.own_holds_lasting_to(self, node: Size, day: Rank) -> List<HoldReason> {
  require node < @archive.inventory.items.size
  proved require @frozen.values[node] <= day
  claim every reason: HoldReason {
    result.has(reason) == (@is_hold_on(node, reason) and reason.freeze.last_day_by(@on) == day)
  }

  item = @archive.inventory.items[node]
  @hold_index.lasting_to(item, @archive.plan, day)
    .map(freeze => HoldReason { item: item.id, freeze })
}
