// Compares the library with a slow model, on small random offices. The model follows the words of
// README.md, walks the calendar a day at a time, and calls none of the library's rules.
import random { Rng }
import ./samples { date, matter, phrase }

// Each date is near a month's end or a leap day, and there are few, so that they often tie.
const dates: List<Text> = [
  "2023-12-31", "2024-01-31", "2024-02-28", "2024-02-29", "2024-03-01", "2024-03-31",
]

const matter_names: List<Text> = ["case:a", "case:b", "job:a"]

fn any_date(edit rng: Rng) -> Date { date(dates[rng.below(dates.size)]) }
fn any_matter(edit rng: Rng) -> Matter { matter(matter_names[rng.below(matter_names.size)]) }
fn any_category(edit rng: Rng) -> Id { "C{rng.below(5)}" }
fn is_one_in(edit rng: Rng, chances: Int) -> Bool { rng.below(chances) == 0 }

fn any_retention(edit rng: Rng) -> Retention {
  if is_one_in(edit rng, 12) { return :permanent }
  period = Period { count: rng.below(3), unit: calendar.Unit.all[rng.below(3)] }
  :after(
    if is_one_in(edit rng, 2) { :created } else { :event(phrase("case"), phrase("ended")) },
    period,
  )
}

fn any_filing(edit rng: Rng) -> Filing {
  Filing {
    categories: List.filled_by(
      if is_one_in(edit rng, 15) { 0 } else { 1 + rng.below(2) },
      _ => any_category(edit rng),
    ),
    matters: List.filled_by(rng.below(4), _ => any_matter(edit rng)),
    created: if is_one_in(edit rng, 15) { none } else { any_date(edit rng) },
  }
}

// I0 to I2 are containers, and the rest are records.
fn any_item(edit rng: Rng, number: Int) -> Item {
  Item {
    id: "I{number}",
    kind: if number < 3 { :box } else { :record(any_filing(edit rng)) },
    inside: if number == 0 or is_one_in(edit rng, 4) {
      none
    } else {
      "I{rng.below(min(number, 3))}"
    },
  }
}

fn any_event(edit rng: Rng, number: Int) -> Event {
  corrects: Id? = if number >= 2 and is_one_in(edit rng, 3) { "E{number - 2}" } else { none }
  Event {
    id: "E{number}",
    milestone: Milestone {
      matter: if number < 3 { matter(matter_names[number]) } else { any_matter(edit rng) },
      action: phrase(if is_one_in(edit rng, 8) { "began" } else { "ended" }),
    },
    date: if corrects is not none and is_one_in(edit rng, 3) { none } else { any_date(edit rng) },
    corrects,
  }
}

fn any_hold(edit rng: Rng, number: Int) -> Hold {
  targets = List<Target>.filled_by(1 + rng.below(2), _ => match rng.below(3) {
    0 => :item("I{rng.below(8)}")
    1 => :category(any_category(edit rng))
    else => :matter(any_matter(edit rng))
  })

  placed = any_date(edit rng)
  lifted = any_date(edit rng)
  Hold { id: "H{number}", targets, placed, lifted: if lifted < placed { none } else { lifted } }
}

fn any_office(edit rng: Rng) -> Entries {
  var office = Entries {
    categories: List.filled_by(5, number => Category {
      id: "C{number}",
      parent: if number == 0 or is_one_in(edit rng, 8) { none } else { "C{rng.below(number)}" },
    }),
    schedules: List.filled_by(1 + rng.below(4), number => Schedule {
      id: "S{number}",
      category: if number == 0 { "C0" } else { any_category(edit rng) },
      retention: any_retention(edit rng),
    }),
    items: List.filled_by(8, number => any_item(edit rng, number)),
    events: List.filled_by(3 + rng.below(4), number => any_event(edit rng, number)),
    holds: List.filled_by(rng.below(4), number => any_hold(edit rng, number)),
  }

  rng.shuffle(edit office.categories)
  rng.shuffle(edit office.items)
  rng.shuffle(edit office.events)
  office
}

// The model writes an end as a date's text, or as one of these, which sort after every date.
const undetermined = "undetermined"
const forever = "~forever"

data Keeping { item: Id, rule: Text, end: Text }

fn next_day(day: Date) -> Date {
  day.plus_days(1) else panic("the model's dates are near 2024")
}

fn model_end(start: Date?, period: Period) -> Text {
  first = start else return undetermined
  var day = first, left = if period.unit is :years { period.count * 12 } else { period.count }
  while left > 0 {
    day = next_day(day)
    is_short_months_end = day.day < first.day and next_day(day).day == 1
    if period.unit is :days or day.day == first.day or is_short_months_end { left -= 1 }
  }

  "{day}"
}

fn lineage(office: Entries, category: Id) -> List<Id> {
  parent = office.categories.first_where(each => each.id == category)?.parent else return [category]
  List<Id>.filled(1, category) + lineage(office, parent)
}

fn is_in(office: Entries, inner: Item, outer: Item) -> Bool {
  inner.id == outer.id
    or office.items.any(box => inner.inside == box.id and is_in(office, box, outer))
}

// Words a start that's an event. Both the model and the library's answer go through this.
fn event_start(
  milestone: Milestone,
  event: Id?,
  day: Date?,
  corrects: Id?,
  set_aside: [Text],
) -> Text {
  "{milestone} on {day_text(day)} by {event else "none"} correcting {corrects else "none"}, {set_aside.sorted()} set aside"
}

fn day_text(day: Date?) -> Text {
  if day is some(known) { "{known}" } else { "no date" }
}

fn correction_of(office: Entries, event: Event) -> Id? {
  office.events.first_where(other => other.corrects == event.id)?.id
}

// Returns the words for a milestone's events, and the date that counts.
fn model_start(office: Entries, milestone: Milestone) -> (Text, Date?) {
  reports = office.events.filter(event => event.milestone == milestone and event.date is not none)
  standing = reports.filter(event => correction_of(office, event) is none)
  latest = standing.filter_map(event => event.date).max()
  cited = standing.first_where(event => event.date == latest)
  set_aside = reports.filter_map(event => {
    correction = try correction_of(office, event)
    day = try event.date
    if correction == cited?.id or latest is some(last) and day <= last { return none }
    "{event.id} by {correction}"
  })

  (event_start(milestone, cited?.id, latest, cited?.corrects, set_aside), latest)
}

// Returns each start that a schedule counts from, with the end that it gives.
fn starts_and_ends(office: Entries, filing: Filing, retention: Retention) -> List<(Text, Text)> {
  :after(trigger, period) = retention else return [("no start", forever)]
  :event(kind, action) = trigger
    else return [("creation on {day_text(filing.created)}", model_end(filing.created, period))]

  found = filing.matters.filter(about => about.kind == kind).map(about => {
    (start, day) = model_start(office, Milestone { matter: about, action })
    (start, model_end(day, period))
  })

  if found.is_empty() { [("no matter", undetermined)] } else { found }
}

fn unruled(item: Item, rule: Str) -> List<Keeping> {
  [Keeping { item: item.id, rule, end: undetermined }]
}

fn keepings(office: Entries, item: Item) -> List<Keeping> {
  :record(filing) = item.kind else {
    return if office.items.any(other => other.inside == item.id) {
      []
    } else {
      unruled(item, "empty")
    }
  }

  if filing.categories.is_empty() { return unruled(item, "unfiled") }
  filing.categories.flat_map(filed => {
    owner = lineage(office, filed)
        .first_where(id => office.schedules.any(rule => rule.category == id))
      else return unruled(item, "no schedule for {filed}")
    office.schedules
      .filter(rule => rule.category == owner)
      .flat_map(
        rule => starts_and_ends(office, filing, rule.retention).map(((start, end)) => Keeping {
          item: item.id,
          rule: "{rule.id} of {owner} for {filed} from {start}",
          end,
        })
      )
  })
}

fn is_selected(office: Entries, item: Item, target: Target) -> Bool {
  target == :item(item.id)
    or item.kind is :record(filing)
      and (filing.matters.any(about => target == :matter(about))
        or filing.categories
          .flat_map(filed => lineage(office, filed))
          .any(id => target == :category(id)))
}

// A standing and its reasons, in a form that both the model and the library can be put in.
data Answer { standing: Text, reasons: Set<Text> }

fn model_answer(office: Entries, item: Item, on: Date) -> Answer {
  all = office.items
    .filter(inner => is_in(office, inner, item))
    .flat_map(inner => keepings(office, inner))
  end = all.map(keeping => keeping.end).max() else panic("every item has a term")
  rules = all
    .filter(keeping => keeping.end == end)
    .map(keeping => "{keeping.rule} to {end} on {keeping.item}")

  var in_force = List<Text>(), lifted = List<(Text, Text)>()
  for other in office.items {
    if not is_in(office, other, item) and not is_in(office, item, other) { continue }
    for hold in office.holds {
      for target in hold.targets {
        if hold.placed > on or not is_selected(office, other, target) { continue }
        reason = "{hold.id} of {target} from {hold.placed} to {day_text(hold.lifted)} on {other.id}"
        if hold.lifted is some(last) and last < on {
          lifted.push(("{last}", reason))
        } else {
          in_force.push(reason)
        }
      }
    }
  }

  if end >= "{on}" {
    standing = if in_force.is_empty() { "retained to {end}" } else { "held, retained to {end}" }
    return Answer { standing, reasons: Set.of(rules + in_force) }
  }

  if not in_force.is_empty() {
    return Answer { standing: "held", reasons: Set.of(in_force) }
  }

  last = max(end, lifted.map(pair => pair.0).max() else end)
  Answer {
    standing: "may go since {next_day(date(last))}",
    reasons: Set.of(rules + lifted.filter(pair => pair.0 == last).map(pair => pair.1)),
  }
}

fn end_text(end: End) -> Text {
  match end {
    :through(last) => "{last}"
    :undetermined => undetermined
    :forever => forever
  }
}

fn start_text(start: terms.Start) -> Text {
  match start {
    :not_needed => "no start"
    :creation(day) => "creation on {day_text(day)}"
    :no_matter => "no matter"
    :milestone(milestone, latest, set_aside) => event_start(
      milestone,
      latest?.event,
      latest?.date,
      latest?.corrects,
      set_aside.map(aside => "{aside.event} by {aside.corrected_by}"),
    )
  }
}

fn basis_text(basis: terms.Basis) -> Text {
  match basis {
    :schedule(rule, filed, start) =>
      "{rule.id} of {rule.category} for {filed} from {start_text(start)}"
    :unscheduled(filed) => "no schedule for {filed}"
    :unfiled => "unfiled"
    :empty_container => "empty"
  }
}

fn freeze_text(freeze: Freeze) -> Text {
  "{freeze.hold} of {freeze.target} from {freeze.placed} to {day_text(freeze.lifted)}"
}

fn answer_of(told: Explanation) -> Answer {
  standing = match told.standing {
    :may_go(since) => "may go since {since}"
    :retained(end) => "retained to {end_text(end)}"
    :held(some(end)) => "held, retained to {end_text(end)}"
    :held(none) => "held"
  }

  rules = told.terms.map(
    reason => "{basis_text(reason.term.basis)} to {end_text(reason.term.end)} on {reason.item}"
  )
  freezes = told.holds.map(reason => "{freeze_text(reason.freeze)} on {reason.item}")
  Answer { standing, reasons: Set.of(rules + freezes) }
}

// Returns all the answers, which the model agreed with.
fn compare_with_model(seed: u32) -> List<Answer> {
  var rng = random.new(seed), answers = List<Answer>()
  office = any_office(edit rng)
  records = Archive.new(office)
  near = any_date(edit rng)
  for on in [near, next_day(near), date("2025-02-28"), date("2025-03-01"), date("2030-01-01")] {
    assessed = Assessment.new(records, on)
    for item in office.items {
      told = assessed.explain(item.id) else panic("the item is listed")
      answer = answer_of(told)
      expect answer == model_answer(office, item, on)
      expect assessed.standing(item.id) == told.standing
      answers.push(answer)
    }
  }

  answers
}

test "every standing and its reasons match the model's" (seed: u32) { _ = compare_with_model(seed) }

test "the random offices have plenty of items that may go or stay, and every kind of reason" {
  answers = List.filled_by(50, seed => u32(seed)).flat_map(seed => compare_with_model(seed))
  released = answers.filter(answer => answer.standing.starts_with("may go"))
  expect 300 < released.size < 1700  // There are 2,000 answers.
  expect released.any(answer => answer.reasons.any(reason => reason.starts_with("H")))

  for words in [
    "empty",
    "unfiled",
    "no schedule for",
    "no start",
    "no matter",
    "creation on no date",
    "on no date by none",
    "correcting E",
    "of item",
    "of category",
    "of matter",
  ] {
    expect answers.any(answer => answer.reasons.any(reason => reason.contains(words)))
  }

  expect answers.any(
    answer => answer.reasons.any(
      reason => reason.contains("set aside") and not reason.contains("[] set aside")
    )
  )
}
