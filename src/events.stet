// Trigger events, and which of them count once they've been corrected.
import time { Date }
import ./matters { Matter, Milestone }
import ./names { Id, Problem }
import ./outline { Link }

// An event that corrects another replaces it entirely. One with no date just withdraws it.
pub data Event { id: Id, milestone: Milestone, date: Date?, corrects: Id? = none }

// An event that a period is counted from.
pub data Occurrence { event: Id, date: Date, corrects: Id? }

// An event that would have counted if it hadn't been corrected.
pub data SetAside { event: Id, corrected_by: Id }

// The events that an explanation names for one milestone. `latest` has each report on the date that
// counts, and is empty if the milestone hasn't been reached.
pub data History { latest: List<Occurrence>, set_aside: List<SetAside> }

// Whether an event says when the milestone was reached, and hasn't been corrected.
pub spec fn reports(events: [Event], event: Event, milestone: Milestone) -> Bool {
  event.milestone == milestone
    and event.date is not none
    and every other in events { other.corrects != some(event.id) }
}

// Whether `found` is the date of the milestone's latest report, or is none because there's none.
pub spec fn is_latest(events: [Event], milestone: Milestone, found: Date?) -> Bool {
  if found is some(latest) {
    (any event in events { counts(events, event, milestone, found) }) and every event in events {
      if reports(events, event, milestone) and event.date is some(date) {
        time.epoch_day(date) <= time.epoch_day(latest)
      }
    }
  } else {
    every event in events { not reports(events, event, milestone) }
  }
}

spec fn counts(events: [Event], event: Event, milestone: Milestone, latest: Date?) -> Bool {
  reports(events, event, milestone) and event.date == latest
}

// Whether an occurrence says just what this event does.
spec fn Occurrence.cites(self, event: Event) -> Bool {
  event.id == @event and event.date == some(@date) and event.corrects == @corrects
}

// Whether `listed` has each report of the milestone on the latest date, and nothing else.
pub spec fn are_counted(
  events: [Event],
  milestone: Milestone,
  latest: Date?,
  listed: [Occurrence],
) -> Bool {
  every occurrence: Occurrence {
    listed.has(occurrence) == any event in events {
      counts(events, event, milestone, latest) and occurrence.cites(event)
    }
  }
}

// Whether an event would have made its milestone later, had it not been corrected. A correction
// that counts in its place says so already.
spec fn SetAside.cites(self, event: Event, events: [Event], latest: Date?) -> Bool {
  event.id == @event
    and (any other in events {
      other.id == @corrected_by
        and other.corrects == some(event.id)
        and not counts(events, other, event.milestone, latest)
    })
    and event.date is some(date)
    and if latest is some(counted) { time.epoch_day(date) > time.epoch_day(counted) }
}

// Whether `listed` has each report of the milestone that was set aside, and nothing else.
pub spec fn are_set_aside(
  events: [Event],
  milestone: Milestone,
  latest: Date?,
  listed: [SetAside],
) -> Bool {
  every aside: SetAside {
    listed.has(aside) == any event in events {
      event.milestone == milestone and aside.cites(event, events, latest)
    }
  }
}

// Whether `corrections` gives each corrected event's correction, and nothing else.
spec fn are_corrections(corrections: Map<Id, Event>, events: [Event]) -> Bool {
  (every event in events {
    if event.corrects is some(corrected) { corrections.get(corrected) == event }
  })
    and every corrected, correction in corrections {
      events.has(correction) and correction.corrects == some(corrected)
    }
}

pub type EventLog {
  pub readonly events: List<Event>,
  dates: Map<Milestone, Date>,
  // Any number of records may cite a history, so they share it.
  histories: Map<Milestone, Frozen<History>>,
}
  claim every milestone: Milestone { is_latest(@events, milestone, @dates.get(milestone)) }
  claim every event in @events { @histories.has(event.milestone) }
  claim every milestone, history in @histories {
    are_counted(@events, milestone, @dates.get(milestone), history.latest)
      and are_set_aside(@events, milestone, @dates.get(milestone), history.set_aside)
  }

pub fn EventLog.new(take events: List<Event>) -> EventLog fails Problem {
  claim if succeeds { result.events == old events }

  corrections = checked_corrections(events)
  dates = latest_dates(events, corrections)
  counted = list_counted(events, corrections, dates)
  set_aside = list_set_aside(events, corrections, dates)
  var histories = Map<Milestone, Frozen<History>>()
  for event in events {
    if histories.has(event.milestone) { continue }
    histories[event.milestone] = Frozen.of(History {
      latest: counted.get(event.milestone) else [],
      set_aside: set_aside.get(event.milestone) else [],
    })
  }

  EventLog { events, dates, histories }
}

// A milestone can be reached more than once, as when a contract is revived. The latest counts.
pub fn EventLog.latest(self, milestone: Milestone) -> Date? {
  claim is_latest(@events, milestone, result)

  @dates.get(milestone)
}

// Gives the latest reports, and any other corrections that made the milestone earlier or undid it.
pub fn EventLog.history(self, milestone: Milestone) -> Frozen<History> {
  claim are_counted(@events, milestone, @latest(milestone), result.latest)
  claim are_set_aside(@events, milestone, @latest(milestone), result.set_aside)

  @histories.get(milestone) else Frozen.of(History { latest: [], set_aside: [] })
}

// Returns the matters that something has happened to, by an event that hasn't been corrected.
pub fn EventLog.reported_matters(self) -> Set<Matter> {
  claim every matter: Matter {
    result.has(matter) == any event in @events {
      event.milestone.matter == matter and reports(@events, event, event.milestone)
    }
  }

  var found = Set<Matter>()
  for milestone, _ in @dates { found.add(milestone.matter) }
  found
}

// Returns the id of each corrected event, with its correction.
fn checked_corrections(events: [Event]) -> Map<Id, Event> fails Problem {
  claim if succeeds { are_corrections(result, events) }

  // Corrections in a circle would all cancel each other, and an earlier date might then count.
  _ = outline.arrange(:event, events.map(event => Link { id: event.id, parent: event.corrects }))

  var corrections = Map<Id, Event>()
  for event in events {
    if event.corrects is some(corrected) {
      if corrections.get(corrected) is some(rival) {
        fail Problem { subject: :event, id: event.id, fault: :rival_correction(rival.id) }
      }

      corrections[corrected] = event
    } else if event.date is none {
      fail Problem { subject: :event, id: event.id, fault: :undated }
    }
  }

  corrections
}

fn latest_dates(events: [Event], corrections: Map<Id, Event>) -> Map<Milestone, Date> {
  proved require are_corrections(corrections, events)
  claim every milestone: Milestone { is_latest(events, milestone, result.get(milestone)) }

  var found = Map<Milestone, Date>()
  for at, event in events {
    invariant every milestone, latest in found {
      any earlier in events[..at] { counts(events, earlier, milestone, latest) }
    }

    invariant every earlier in events[..at] {
      if reports(events, earlier, earlier.milestone) and earlier.date is some(date) {
        found.get(earlier.milestone) is some(latest)
          and time.epoch_day(date) <= time.epoch_day(latest)
      }
    }

    date = event.date else continue
    if corrections.has(event.id) or not is_later(date, found.get(event.milestone)) { continue }
    found[event.milestone] = date
  }

  found
}

fn is_later(date: Date, than: Date?) -> Bool {
  other = than else return true
  date.day_number() > other.day_number()
}

// Whether a period that runs from this date of a milestone is counted from the event.
fn is_counted(
  event: Event,
  milestone: Milestone,
  latest: Date?,
  corrections: Map<Id, Event>,
) -> Bool {
  event.milestone == milestone
    and event.date is not none
    and event.date == latest
    and not corrections.has(event.id)
}

fn list_counted(
  events: [Event],
  corrections: Map<Id, Event>,
  dates: Map<Milestone, Date>,
) -> Map<Milestone, List<Occurrence>> {
  proved require are_corrections(corrections, events)
  claim every milestone: Milestone {
    are_counted(events, milestone, dates.get(milestone), result.get(milestone) else [])
  }

  var lists = Map<Milestone, List<Occurrence>>()
  for at, event in events {
    invariant every milestone, listed in lists {
      every occurrence in listed {
        any done in events[..at] {
          counts(events, done, milestone, dates.get(milestone)) and occurrence.cites(done)
        }
      }
    }

    invariant every done in events[..at] {
      every occurrence: Occurrence {
        if counts(events, done, done.milestone, dates.get(done.milestone))
            and occurrence.cites(done) {
          lists.get(done.milestone) is some(listed) and listed.has(occurrence)
        }
      }
    }

    date = event.date else continue
    if is_counted(event, event.milestone, dates.get(event.milestone), corrections) {
      occurrence = Occurrence { event: event.id, date, corrects: event.corrects }
      lists.get_or_insert(event.milestone, []).push(occurrence)
    }
  }

  lists
}

fn list_set_aside(
  events: [Event],
  corrections: Map<Id, Event>,
  dates: Map<Milestone, Date>,
) -> Map<Milestone, List<SetAside>> {
  proved require are_corrections(corrections, events)
  claim every milestone: Milestone {
    are_set_aside(events, milestone, dates.get(milestone), result.get(milestone) else [])
  }

  var lists = Map<Milestone, List<SetAside>>()
  for at, event in events {
    invariant every milestone, listed in lists {
      every aside in listed {
        any done in events[..at] {
          done.milestone == milestone and aside.cites(done, events, dates.get(milestone))
        }
      }
    }

    invariant every done in events[..at] {
      every aside: SetAside {
        if aside.cites(done, events, dates.get(done.milestone)) {
          lists.get(done.milestone) is some(listed) and listed.has(aside)
        }
      }
    }

    correction = corrections.get(event.id) else continue
    date = event.date else continue
    latest = dates.get(event.milestone)
    if is_later(date, latest) and not is_counted(correction, event.milestone, latest, corrections) {
      aside = SetAside { event: event.id, corrected_by: correction.id }
      lists.get_or_insert(event.milestone, []).push(aside)
    }
  }

  lists
}
