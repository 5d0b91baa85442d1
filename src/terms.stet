// How long a record has to be kept, and why. A record has a term for each way in which a schedule
// applies to it, and stays until all of them have ended.
import time { Date }
import ./calendar { End, Period }
import ./events { EventLog, History }
import ./file_plan { FilePlan, Schedule }
import ./inventory { Filing }
import ./lists { once_each }
import ./matters { Milestone }
import ./names { Id }

pub data Term { basis: Basis, end: End }

pub type Basis =
  | schedule(Schedule, filed_under: Id, Start)
  | unscheduled(category: Id)  // Neither it nor any category above it has a schedule.
  | unfiled
  | empty_container

// What a schedule's period is counted from.
pub type Start =
  | not_needed  // The schedule is permanent.
  | creation(Date?)
  | milestone(Milestone, Frozen<History>)
  | no_matter  // The record is about no matter of the trigger's kind.

// Whether a period has yet to start, or to pass its last day.
pub spec fn is_unexpired(period: Period, start: Date?, on: Date) -> Bool {
  from = start else return true
  every last: Date {
    if period.ends_on(from, last) { time.epoch_day(on) <= time.epoch_day(last) }
  }
}

// Whether one schedule keeps a record on a date.
pub spec fn keeps(schedule: Schedule, filing: Filing, log: EventLog, on: Date) -> Bool {
  match schedule.retention {
    :permanent => true
    :after(:created, period) => is_unexpired(period, filing.created, on)
    :after(:event(kind, action), period) => (every matter in filing.matters { matter.kind != kind })
      or any matter in filing.matters {
        matter.kind == kind and is_unexpired(period, log.latest(Milestone { matter, action }), on)
      }
  }
}

// Whether being filed under one category keeps a record on a date.
pub spec fn is_kept_under(
  category: Id,
  filing: Filing,
  plan: FilePlan,
  log: EventLog,
  on: Date,
) -> Bool {
  (every schedule in plan.schedules { not plan.governs(schedule, category) })
    or any schedule in plan.schedules {
      plan.governs(schedule, category) and keeps(schedule, filing, log, on)
    }
}

// Whether a record has to be kept on a date, leaving holds aside.
pub spec fn is_retained(filing: Filing, plan: FilePlan, log: EventLog, on: Date) -> Bool {
  filing.categories.size == 0
    or any category in filing.categories { is_kept_under(category, filing, plan, log, on) }
}

pub spec fn any_lasts_to(terms: [Term], on: Date) -> Bool {
  any term in terms { term.end.lasts_to(on) }
}

// Whether this is how a period ends. It has no end yet only if it hasn't started, and lasts forever
// only if it runs off the calendar.
pub spec fn is_end_of(end: End, period: Period, start: Date?) -> Bool {
  from = start else return end is :undetermined
  match end {
    :through(last) => period.ends_on(from, last)
    :undetermined => false
    :forever => every last: Date { not period.ends_on(from, last) }
  }
}

// Whether a schedule counts from this start for a record, and so gives it this end.
pub spec fn gives(
  schedule: Schedule,
  start: Start,
  end: End,
  filing: Filing,
  log: EventLog,
) -> Bool {
  match schedule.retention {
    :permanent => start is :not_needed and end is :forever
    :after(:created, period) =>
      start == :creation(filing.created) and is_end_of(end, period, filing.created)
    :after(:event(kind, action), period) => if start is :milestone(milestone, history) {
      filing.matters.has(milestone.matter)
        and milestone.matter.kind == kind
        and milestone.action == action
        and history == log.history(milestone)
        and is_end_of(end, period, log.latest(milestone))
    } else {
      start is :no_matter
        and end is :undetermined
        and every matter in filing.matters { matter.kind != kind }
    }
  }
}

// Whether a record gets this term from one of the schedules of one of its categories.
spec fn Term.is_from(
  self,
  schedule: Schedule,
  category: Id,
  filing: Filing,
  log: EventLog,
) -> Bool {
  @basis is :schedule(cited, filed_under, start)
    and cited == schedule
    and filed_under == category
    and gives(schedule, start, @end, filing, log)
}

// Whether a record gets this term from being filed under one category.
internal spec fn Term.is_under(
  self,
  category: Id,
  filing: Filing,
  plan: FilePlan,
  log: EventLog,
) -> Bool {
  if @basis is :schedule(schedule, _, _) {
    plan.governs(schedule, category) and @is_from(schedule, category, filing, log)
  } else {
    @basis == :unscheduled(category)
      and @end is :undetermined
      and every schedule in plan.schedules { not plan.governs(schedule, category) }
  }
}

// Whether a record has this term: all that it cites is so, and its end follows from that.
internal spec fn Term.is_of(self, filing: Filing, plan: FilePlan, log: EventLog) -> Bool {
  if filing.categories.size == 0 { return @basis is :unfiled and @end is :undetermined }
  any category in filing.categories { @is_under(category, filing, plan, log) }
}

pub fn of_record(filing: Filing, plan: FilePlan, log: EventLog) -> List<Term> {
  claim every term: Term { result.has(term) == term.is_of(filing, plan, log) }
  claim result.size > 0
  claim every on: Date {
    any_lasts_to(result, on) == is_retained(filing, plan, log, on)
  }

  if filing.categories.is_empty() { return [Term { basis: :unfiled, end: :undetermined }] }
  categories = once_each(filing.categories)
  prove every category in categories { filing.categories.has(category) }
  prove every category in filing.categories { categories.has(category) }
  var terms = List<Term>()
  for at, category in categories {
    invariant every on: Date {
      any_lasts_to(terms, on)
        == any done in categories[..at] { is_kept_under(done, filing, plan, log, on) }
    }

    invariant every term: Term {
      terms.has(term) == any done in categories[..at] { term.is_under(done, filing, plan, log) }
    }

    terms.append(of_category(category, filing, plan, log))
  }

  terms
}

fn of_category(category: Id, filing: Filing, plan: FilePlan, log: EventLog) -> List<Term> {
  claim every term: Term {
    result.has(term) == term.is_under(category, filing, plan, log)
  }

  claim result.size > 0
  claim every on: Date {
    any_lasts_to(result, on) == is_kept_under(category, filing, plan, log, on)
  }

  schedules = plan.schedules_for(category)
  if schedules.is_empty() {
    return [Term { basis: :unscheduled(category), end: :undetermined }]
  }

  var terms = List<Term>()
  for at, schedule in schedules {
    invariant every on: Date {
      any_lasts_to(terms, on) == any done in schedules[..at] { keeps(done, filing, log, on) }
    }

    invariant every term: Term {
      terms.has(term) == any done in schedules[..at] { term.is_from(done, category, filing, log) }
    }

    terms.append(of_schedule(schedule, category, filing, log))
  }

  terms
}

fn of_schedule(schedule: Schedule, category: Id, filing: Filing, log: EventLog) -> List<Term> {
  claim every term: Term {
    result.has(term) == term.is_from(schedule, category, filing, log)
  }

  claim result.size > 0
  claim every on: Date { any_lasts_to(result, on) == keeps(schedule, filing, log, on) }

  match schedule.retention {
    :permanent => [Term { basis: :schedule(schedule, category, :not_needed), end: :forever }]
    :after(:created, period) => [
      Term {
        basis: :schedule(schedule, category, :creation(filing.created)),
        end: end_of(period, filing.created),
      },
    ]
    :after(:event(kind, action), period) => {
      matters = once_each(filing.matters.filter(matter => matter.kind == kind))
      if matters.is_empty() {
        return [Term { basis: :schedule(schedule, category, :no_matter), end: :undetermined }]
      }

      matters.map(matter => {
        milestone = Milestone { matter, action }
        start = Start.milestone(milestone, log.history(milestone))
        Term {
          basis: :schedule(schedule, category, start),
          end: end_of(period, log.latest(milestone)),
        }
      })
    }
  }
}

fn end_of(period: Period, start: Date?) -> End {
  claim every end: End { (result == end) == is_end_of(end, period, start) }
  claim every on: Date { result.lasts_to(on) == is_unexpired(period, start, on) }

  from = start else return :undetermined
  if period.last_day(from) is some(last) { :through(last) } else { :forever }
}
