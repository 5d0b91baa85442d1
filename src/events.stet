// Trigger events, and which of them count once they've been corrected.
import time { Date }
import ./matters { Matter, Milestone }
import ./names { Id, Problem }
import ./outline { Link }

// An event that corrects another replaces it entirely. One with no date just withdraws it.
pub data Event { id: Id, milestone: Milestone, date: Date?, corrects: Id? = none }

// The event that a period is counted from.
pub data Occurrence { event: Id, date: Date, corrects: Id? }

// An event that would have counted if it hadn't been corrected.
pub data SetAside { event: Id, corrected_by: Id }

// The events that an explanation names for one milestone.
pub data History { latest: Occurrence?, set_aside: List<SetAside> }

// Whether an event says when the milestone was reached, and hasn't been corrected.
pub spec fn reports(events: [Event], event: Event, milestone: Milestone) -> Bool {
  event.milestone == milestone
    and event.date is not none
    and every other in events { other.corrects != some(event.id) }
}

// Whether an occurrence says just what this event does.
pub spec fn Occurrence.cites(self, event: Event) -> Bool {
  event.id == @event and event.date == some(@date) and event.corrects == @corrects
}

// Whether `found` is the latest report of the milestone, or is none because there's no report.
pub spec fn is_latest(events: [Event], milestone: Milestone, found: Occurrence?) -> Bool {
  if found is some(latest) {
    (any event in events { reports(events, event, milestone) and latest.cites(event) })
      and every event in events {
        if reports(events, event, milestone) and event.date is some(date) {
          time.epoch_day(date) <= time.epoch_day(latest.date)
        }
      }
  } else {
    every event in events { not reports(events, event, milestone) }
  }
}

// Whether an event would have counted in place of `counted`, had it not been corrected. If it was
// `counted` that corrected it, that says so already.
pub spec fn SetAside.cites(self, event: Event, events: [Event], counted: Occurrence?) -> Bool {
  event.id == @event
    and (any other in events {
      other.id == @corrected_by and other.corrects == some(event.id)
    })
    and event.date is some(date)
    and if counted is some(latest) {
      time.epoch_day(date) > time.epoch_day(latest.date) and latest.event != @corrected_by
    }
}

// Whether `listed` has each report of the milestone that was set aside, and nothing else.
pub spec fn are_set_aside(
  events: [Event],
  milestone: Milestone,
  counted: Occurrence?,
  listed: [SetAside],
) -> Bool {
  every aside: SetAside {
    listed.has(aside) == any event in events {
      event.milestone == milestone and aside.cites(event, events, counted)
    }
  }
}

// Whether `corrections` gives the id of each corrected event's correction, and nothing else.
spec fn are_corrections(corrections: Map<Id, Id>, events: [Event]) -> Bool {
  (every event in events {
    if event.corrects is some(corrected) { corrections.get(corrected) == event.id }
  })
    and every corrected, correction in corrections {
      any event in events { event.id == correction and event.corrects == some(corrected) }
    }
}

pub type EventLog {
  pub readonly events: List<Event>,
  occurrences: Map<Milestone, Occurrence>,
  // Any number of records may cite a history, so they share it.
  histories: Map<Milestone, Frozen<History>>,
}
  claim every milestone: Milestone { is_latest(@events, milestone, @occurrences.get(milestone)) }
  claim every event in @events { @histories.has(event.milestone) }
  claim every milestone, history in @histories {
    history.latest == @occurrences.get(milestone)
      and are_set_aside(@events, milestone, history.latest, history.set_aside)
  }

pub fn EventLog.new(take events: List<Event>) -> EventLog fails Problem {
  claim if succeeds { result.events == old events }

  corrections = checked_corrections(events)
  occurrences = latest_occurrences(events)
  set_aside = list_set_aside(events, corrections, occurrences)
  var histories = Map<Milestone, Frozen<History>>()
  for event in events {
    if histories.has(event.milestone) { continue }
    histories[event.milestone] = Frozen.of(History {
      latest: occurrences.get(event.milestone),
      set_aside: set_aside.get(event.milestone) else [],
    })
  }

  EventLog { events, occurrences, histories }
}

// A milestone can be reached more than once, as when a contract is revived. The latest counts.
pub fn EventLog.latest(self, milestone: Milestone) -> Occurrence? {
  claim is_latest(@events, milestone, result)

  @occurrences.get(milestone)
}

// Gives the latest report, and any other corrections that made the milestone earlier or undid it.
pub fn EventLog.history(self, milestone: Milestone) -> Frozen<History> {
  claim result.latest == @latest(milestone)
  claim are_set_aside(@events, milestone, result.latest, result.set_aside)

  @histories.get(milestone) else Frozen.of(History { latest: none, set_aside: [] })
}

// Returns the matters that something has happened to, by an event that hasn't been corrected.
pub fn EventLog.reported_matters(self) -> Set<Matter> {
  claim every matter: Matter {
    result.has(matter) == any event in @events {
      event.milestone.matter == matter and reports(@events, event, event.milestone)
    }
  }

  var found = Set<Matter>()
  for milestone, _ in @occurrences { found.add(milestone.matter) }
  found
}

// Returns the id of each corrected event, with the id of its correction.
fn checked_corrections(events: [Event]) -> Map<Id, Id> fails Problem {
  claim if succeeds { are_corrections(result, events) }

  // Corrections in a circle would all cancel each other, and an earlier date might then count.
  _ = outline.arrange(:event, events.map(event => Link { id: event.id, parent: event.corrects }))

  var corrections = Map<Id, Id>()
  for event in events {
    if event.corrects is some(corrected) {
      if corrections.get(corrected) is some(rival) {
        fail Problem { subject: :event, id: event.id, fault: :rival_correction(rival) }
      }

      corrections[corrected] = event.id
    } else if event.date is none {
      fail Problem { subject: :event, id: event.id, fault: :undated }
    }
  }

  corrections
}

fn corrected_ids(events: [Event]) -> Set<Id> {
  claim every id: Id {
    result.has(id) == any event in events { event.corrects == some(id) }
  }

  var ids = Set<Id>()
  for event in events {
    if event.corrects is some(id) { ids.add(id) }
  }

  ids
}

fn latest_occurrences(events: [Event]) -> Map<Milestone, Occurrence> {
  claim every milestone: Milestone { is_latest(events, milestone, result.get(milestone)) }

  corrected = corrected_ids(events)
  var found = Map<Milestone, Occurrence>()
  for at, event in events {
    invariant every milestone, latest in found {
      any earlier in events[..at] {
        reports(events, earlier, milestone) and latest.cites(earlier)
      }
    }

    invariant every earlier in events[..at] {
      if reports(events, earlier, earlier.milestone) and earlier.date is some(date) {
        found.get(earlier.milestone) is some(latest)
          and time.epoch_day(date) <= time.epoch_day(latest.date)
      }
    }

    date = event.date else continue
    if corrected.has(event.id) or not is_later(date, found.get(event.milestone)) { continue }
    found[event.milestone] = Occurrence { event: event.id, date, corrects: event.corrects }
  }

  found
}

fn is_later(date: Date, than: Occurrence?) -> Bool {
  other = than else return true
  date.day_number() > other.date.day_number()
}

fn list_set_aside(
  events: [Event],
  corrections: Map<Id, Id>,
  occurrences: Map<Milestone, Occurrence>,
) -> Map<Milestone, List<SetAside>> {
  proved require are_corrections(corrections, events)
  claim every milestone: Milestone {
    are_set_aside(events, milestone, occurrences.get(milestone), result.get(milestone) else [])
  }

  var lists = Map<Milestone, List<SetAside>>()
  for at, event in events {
    invariant every milestone, listed in lists {
      every aside in listed {
        any done in events[..at] {
          done.milestone == milestone and aside.cites(done, events, occurrences.get(milestone))
        }
      }
    }

    invariant every done in events[..at] {
      every aside: SetAside {
        if aside.cites(done, events, occurrences.get(done.milestone)) {
          lists.get(done.milestone) is some(listed) and listed.has(aside)
        }
      }
    }

    corrected_by = corrections.get(event.id) else continue
    date = event.date else continue
    counted = occurrences.get(event.milestone)
    if is_later(date, counted) and counted?.event != corrected_by {
      lists.get_or_insert(event.milestone, []).push(SetAside { event: event.id, corrected_by })
    }
  }

  lists
}
