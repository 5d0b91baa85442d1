// Compares the library with a slow model, on small random offices. The model follows the words of
// README.md, walks the calendar a day at a time, and calls none of the library's rules.
import random
import ./src/offices { any_date, any_office, make_slip }
import ./src/samples { date }

// The model writes an end as a date's text, or as one of these, which sort after every date.
const undetermined = "undetermined"
const forever = "~forever"

data Keeping { item: Id, rule: Text, end: Text }

fn next_day(day: Date) -> Date {
  day.plus_days(1) else panic("the model's dates are near 2024")
}

fn model_end(start: Date?, period: Period) -> Text {
  first = start else return undetermined
  var day = first, left = if period.unit is :years { period.count * 12 } else { period.count }
  while left > 0 {
    day = next_day(day)
    is_short_months_end = day.day < first.day and next_day(day).day == 1
    if period.unit is :days or day.day == first.day or is_short_months_end { left -= 1 }
  }

  "{day}"
}

fn lineage(office: Entries, category: Id) -> List<Id> {
  parent = office.categories.first_where(each => each.id == category)?.parent else return [category]
  List<Id>.filled(1, category) + lineage(office, parent)
}

fn is_in(office: Entries, inner: Item, outer: Item) -> Bool {
  inner.id == outer.id
    or office.items.any(box => inner.inside == box.id and is_in(office, box, outer))
}

// Words a start that's an event. Both the model and the library's answer go through this.
fn event_start(milestone: Milestone, cited: [Text], set_aside: [Text]) -> Text {
  "{milestone} by {cited.sorted()}, {set_aside.sorted()} set aside"
}

fn citation(event: Id, day: Date?, corrects: Id?) -> Text {
  "{event} on {day_text(day)} correcting {corrects else "none"}"
}

fn day_text(day: Date?) -> Text {
  if day is some(known) { "{known}" } else { "no date" }
}

fn correction_of(office: Entries, event: Event) -> Id? {
  office.events.first_where(other => other.corrects == event.id)?.id
}

// Returns the words for a milestone's events, and the date that counts.
fn model_start(office: Entries, milestone: Milestone) -> (Text, Date?) {
  reports = office.events.filter(event => event.milestone == milestone and event.date is not none)
  standing = reports.filter(event => correction_of(office, event) is none)
  latest = standing.filter_map(event => event.date).max()
  cited = standing.filter(event => event.date == latest)
  set_aside = reports.filter_map(event => {
    correction = try correction_of(office, event)
    day = try event.date
    if cited.any(other => other.id == correction) { return none }
    if latest is some(last) and day <= last { return none }
    "{event.id} by {correction}"
  })

  citations = cited.map(event => citation(event.id, event.date, event.corrects))
  (event_start(milestone, citations, set_aside), latest)
}

// Returns each start that a schedule counts from, with the end that it gives.
fn starts_and_ends(office: Entries, filing: Filing, retention: Retention) -> List<(Text, Text)> {
  :after(trigger, period) = retention else return [("no start", forever)]
  :event(kind, action) = trigger
    else return [("creation on {day_text(filing.created)}", model_end(filing.created, period))]

  found = filing.matters.filter(about => about.kind == kind).map(about => {
    (start, day) = model_start(office, Milestone { matter: about, action })
    (start, model_end(day, period))
  })

  if found.is_empty() { [("no matter", undetermined)] } else { found }
}

fn unruled(item: Item, rule: Str) -> List<Keeping> {
  [Keeping { item: item.id, rule, end: undetermined }]
}

fn keepings(office: Entries, item: Item) -> List<Keeping> {
  :record(filing) = item.kind else {
    return if office.items.any(other => other.inside == item.id) {
      []
    } else {
      unruled(item, "empty")
    }
  }

  if filing.categories.is_empty() { return unruled(item, "unfiled") }
  filing.categories.flat_map(filed => {
    owner = lineage(office, filed)
        .first_where(id => office.schedules.any(rule => rule.category == id))
      else return unruled(item, "no schedule for {filed}")
    office.schedules
      .filter(rule => rule.category == owner)
      .flat_map(
        rule => starts_and_ends(office, filing, rule.retention).map(((start, end)) => Keeping {
          item: item.id,
          rule: "{rule.id} of {owner} for {filed} from {start}",
          end,
        })
      )
  })
}

fn is_selected(office: Entries, item: Item, target: Target) -> Bool {
  target == :item(item.id)
    or item.kind is :record(filing)
      and (filing.matters.any(about => target == :matter(about))
        or filing.categories
          .flat_map(filed => lineage(office, filed))
          .any(id => target == :category(id)))
}

// A standing and its reasons, in a form that both the model and the library can be put in.
data Answer { standing: Text, reasons: Set<Text> }

fn model_answer(office: Entries, item: Item, on: Date) -> Answer {
  all = office.items
    .filter(inner => is_in(office, inner, item))
    .flat_map(inner => keepings(office, inner))
  end = all.map(keeping => keeping.end).max() else panic("every item has a term")
  rules = all
    .filter(keeping => keeping.end == end)
    .map(keeping => "{keeping.rule} to {end} on {keeping.item}")

  var in_force = List<Text>(), lifted = List<(Text, Text)>()
  for other in office.items {
    if not is_in(office, other, item) and not is_in(office, item, other) { continue }
    for hold in office.holds {
      for target in hold.targets {
        if hold.placed > on or not is_selected(office, other, target) { continue }
        reason = "{hold.id} of {target} from {hold.placed} to {day_text(hold.lifted)} on {other.id}"
        if hold.lifted is some(last) and last < on {
          lifted.push(("{last}", reason))
        } else {
          in_force.push(reason)
        }
      }
    }
  }

  if end >= "{on}" {
    standing = if in_force.is_empty() { "retained to {end}" } else { "held, retained to {end}" }
    return Answer { standing, reasons: Set.of(rules + in_force) }
  }

  if not in_force.is_empty() {
    return Answer { standing: "held", reasons: Set.of(in_force) }
  }

  last = max(end, lifted.map(pair => pair.0).max() else end)
  Answer {
    standing: "may go since {next_day(date(last))}",
    reasons: Set.of(rules + lifted.filter(pair => pair.0 == last).map(pair => pair.1)),
  }
}

fn end_text(end: End) -> Text {
  match end {
    :through(last) => "{last}"
    :undetermined => undetermined
    :forever => forever
  }
}

fn start_text(start: terms.Start) -> Text {
  match start {
    :not_needed => "no start"
    :creation(day) => "creation on {day_text(day)}"
    :no_matter => "no matter"
    :milestone(milestone, history) => event_start(
      milestone,
      history.latest.map(each => citation(each.event, each.date, each.corrects)),
      history.set_aside.map(aside => "{aside.event} by {aside.corrected_by}"),
    )
  }
}

fn basis_text(basis: terms.Basis) -> Text {
  match basis {
    :schedule(rule, filed, start) =>
      "{rule.id} of {rule.category} for {filed} from {start_text(start)}"
    :unscheduled(filed) => "no schedule for {filed}"
    :unfiled => "unfiled"
    :empty_container => "empty"
  }
}

fn freeze_text(freeze: Freeze) -> Text {
  "{freeze.hold} of {freeze.target} from {freeze.placed} to {day_text(freeze.lifted)}"
}

fn answer_of(told: Explanation) -> Answer {
  standing = match told.standing {
    :may_go(since) => "may go since {since}"
    :retained(end) => "retained to {end_text(end)}"
    :held(some(end)) => "held, retained to {end_text(end)}"
    :held(none) => "held"
  }

  rules = told.terms.map(
    reason => "{basis_text(reason.term.basis)} to {end_text(reason.term.end)} on {reason.item}"
  )
  freezes = told.holds.map(reason => "{freeze_text(reason.freeze)} on {reason.item}")
  Answer { standing, reasons: Set.of(rules + freezes) }
}

// Whether following parents from an entry leads back to it. Each link is an id and its parent's.
fn is_on_circle(links: [(Id, Id?)], id: Id) -> Bool {
  var at = id
  for _ in links {
    at = links.first_where(link => link.0 == at)?.1 else return false
    if at == id { return true }
  }

  false
}

fn link_mistakes(subject: names.Subject, links: [(Id, Id?)]) -> List<Problem> {
  var found = List<Problem>()
  for (id, parent) in links {
    if links.count(link => link.0 == id) > 1 {
      found.push(Problem { subject, id, fault: :listed_twice })
    }

    if is_on_circle(links, id) { found.push(Problem { subject, id, fault: :circular }) }
    if parent is some(named) and not links.any(link => link.0 == named) {
      found.push(Problem { subject, id, fault: :unknown(subject, named) })
    }
  }

  found
}

fn has_category(office: Entries, id: Id) -> Bool {
  office.categories.any(listed => listed.id == id)
}

// Lists all that's wrong with an office, whatever the date. The library may report any of them.
fn model_mistakes(office: Entries) -> List<Problem> {
  var found = link_mistakes(:category, office.categories.map(listed => (listed.id, listed.parent)))
    + link_mistakes(:schedule, office.schedules.map(rule => (rule.id, none)))
    + link_mistakes(:item, office.items.map(item => (item.id, item.inside)))
    + link_mistakes(:event, office.events.map(event => (event.id, event.corrects)))
    + link_mistakes(:hold, office.holds.map(hold => (hold.id, none)))

  for rule in office.schedules {
    if has_category(office, rule.category) { continue }
    found.push(Problem {
      subject: :schedule,
      id: rule.id,
      fault: :unknown(:category, rule.category),
    })
  }

  for item in office.items {
    :record(filing) = item.kind else continue
    for inner in office.items.filter(other => other.inside == item.id) {
      found.push(Problem { subject: :item, id: inner.id, fault: :inside_record(item.id) })
    }

    for filed in filing.categories.filter(id => not has_category(office, id)) {
      found.push(Problem { subject: :item, id: item.id, fault: :unknown(:category, filed) })
    }
  }

  for at, event in office.events {
    if event.corrects is none {
      if event.date is none {
        found.push(Problem { subject: :event, id: event.id, fault: :undated })
      }
    } else if office.events[..at].first_where(other => other.corrects == event.corrects)
        is some(rival) {
      found.push(Problem { subject: :event, id: event.id, fault: :rival_correction(rival.id) })
    }
  }

  for hold in office.holds {
    if hold.targets.is_empty() {
      found.push(Problem { subject: :hold, id: hold.id, fault: :selects_nothing })
    }

    if hold.lifted is some(last) and last < hold.placed {
      found.push(Problem { subject: :hold, id: hold.id, fault: :lifted_before_placed })
    }
  }

  found
}

fn still_reports(office: Entries, about: Matter) -> Bool {
  office.events
    .filter(event => event.date is not none and correction_of(office, event) is none)
    .any(event => event.milestone.matter == about)
}

// Lists the unknown things that are named by holds in force.
fn model_strays(office: Entries, on: Date) -> List<Problem> {
  office.holds
    .filter(hold => hold.placed <= on and on <= (hold.lifted else on))
    .flat_map(hold => hold.targets.filter_map(target => {
      if office.items.any(item => is_selected(office, item, target)) { return none }
      fault: names.Fault = match target {
        :item(id) => :unknown(:item, id)
        :category(id) if not has_category(office, id) => :unknown(:category, id)
        :matter(about) if not still_reports(office, about) => :unknown_matter(about)
        else => return none
      }

      Problem { subject: :hold, id: hold.id, fault }
    }))
}

// All that the library said of one office, which the model agreed with.
data Outcome { answers: List<Answer> = [], refusals: List<Problem> = [] }

fn compare_with_model(seed: u32, slips: Int = 0) -> Outcome {
  var rng = random.new(seed), outcome = Outcome {}
  var office = any_office(edit rng)
  for _ in 0..slips { make_slip(edit rng, edit office) }
  records = Archive.new(office) catch problem {
    expect model_mistakes(office).has(problem)
    return Outcome { refusals: [problem] }
  }

  expect model_mistakes(office) == []
  near = any_date(edit rng)
  for on in [near, next_day(near), date("2025-02-28"), date("2025-03-01"), date("2030-01-01")] {
    assessed = Assessment.new(records, on) catch problem {
      expect model_strays(office, on).has(problem)
      outcome.refusals.push(problem)
      continue
    }

    expect model_strays(office, on) == []
    for item in office.items {
      told = assessed.explain(item.id) else panic("the item is listed")
      answer = answer_of(told)
      expect answer == model_answer(office, item, on)
      expect assessed.standing(item.id) == told.standing
      outcome.answers.push(answer)
    }
  }

  outcome
}

test "every standing and its reasons match the model's" (seed: u32) {
  expect compare_with_model(seed).refusals == []
}

test "the random offices have plenty of items that may go or stay, and every kind of reason" {
  answers = List.filled_by(50, seed => u32(seed)).flat_map(seed => compare_with_model(seed).answers)
  released = answers.filter(answer => answer.standing.starts_with("may go"))
  expect 300 < released.size < 1700  // There are 2,000 answers.
  expect released.any(answer => answer.reasons.any(reason => reason.starts_with("H")))

  for words in [
    "empty",
    "unfiled",
    "no schedule for",
    "no start",
    "no matter",
    "creation on no date",
    "ended by [],",
    "correcting E",
    "of item",
    "of category",
    "of matter",
  ] {
    expect answers.any(answer => answer.reasons.any(reason => reason.contains(words)))
  }

  expect answers.any(
    answer => answer.reasons.any(
      reason => reason.contains("set aside") and not reason.contains("[] set aside")
    )
  )
}

test "an office with slips is refused just if the model finds a mistake, and for one of those" (
  seed: u32,
) {
  _ = compare_with_model(seed, slips: each(1, 2))
}

test "the slips make every kind of mistake, and leave plenty of offices valid" {
  outcomes = List.filled_by(600, seed => compare_with_model(u32(seed), slips: 1))
  expect outcomes.count(outcome => outcome.refusals.is_empty()) > 100

  complaints = outcomes.flat_map(outcome => outcome.refusals.map(problem => "{problem}"))
  kinds: List<(Text, Text)> = [
    ("category", "is listed twice"),
    ("category", "names category C5, which isn't listed"),
    ("category", "leads back to itself"),
    ("schedule", "is listed twice"),
    ("schedule", "names category C5, which isn't listed"),
    ("item", "is listed twice"),
    ("item", "names item I8, which isn't listed"),
    ("item", "names category C5, which isn't listed"),
    ("item", "leads back to itself"),
    ("item", "which is a record and not a container"),
    ("event", "is listed twice"),
    ("event", "names event E7, which isn't listed"),
    ("event", "leads back to itself"),
    ("event", "has no date, and withdraws no other event"),
    ("event", "corrects the same event as"),
    ("hold", "is listed twice"),
    ("hold", "names no item, category or matter"),
    ("hold", "is lifted before it's placed"),
    ("hold", "names item I8, which isn't listed"),
    ("hold", "names category C5, which isn't listed"),
    ("hold", "names matter case:c, which no record mentions and no event still reports"),
  ]
  expect kinds.filter(
    ((subject, words)) => not complaints.any(
      text => text.starts_with(subject) and text.contains(words)
    )
  ) == []
}

test "no reason is given twice" (seed: u32) {
  var rng = random.new(seed)
  office = any_office(edit rng)
  records = Archive.new(office)
  assessed = Assessment.new(records, any_date(edit rng))
  for item in office.items {
    told = assessed.explain(item.id) else panic("the item is listed")
    expect told.terms.size + told.holds.size == answer_of(told).reasons.size
  }
}

fn answers_on(office: Entries, items: [Item], on: Date) -> List<Answer> {
  records = Archive.new(office)
  assessed = Assessment.new(records, on)
  items.map(item => answer_of(assessed.explain(item.id) else panic("the item is listed")))
}

test "the order of the rows changes no standing and no reason" (seed: u32) {
  var rng = random.new(seed)
  office = any_office(edit rng)
  var shuffled = copy office
  rng.shuffle(edit shuffled.categories)
  rng.shuffle(edit shuffled.schedules)
  rng.shuffle(edit shuffled.items)
  rng.shuffle(edit shuffled.events)
  rng.shuffle(edit shuffled.holds)

  on = any_date(edit rng)
  expect answers_on(shuffled, office.items, on) == answers_on(office, office.items, on)
}
