// Makes small random offices for tests.
import random { Rng }
import time { Date }
import ./archive { Entries }
import ./calendar { Period }
import ./events { Event }
import ./file_plan { Category, Retention, Schedule }
import ./holds { Hold, Target }
import ./inventory { Filing, Item }
import ./matters { Matter, Milestone }
import ./names { Id }
import ./samples { date, matter, phrase }

// Each date is near a month's end or a leap day, and there are few, so that they often tie.
const dates: List<Text> = [
  "2023-12-31", "2024-01-31", "2024-02-28", "2024-02-29", "2024-03-01", "2024-03-31",
]

const matter_names: List<Text> = ["case:a", "case:b", "job:a"]

pub fn any_date(edit rng: Rng) -> Date { date(dates[rng.below(dates.size)]) }
fn any_matter(edit rng: Rng) -> Matter { matter(matter_names[rng.below(matter_names.size)]) }
fn any_category(edit rng: Rng) -> Id { "C{rng.below(5)}" }
fn is_one_in(edit rng: Rng, chances: Int) -> Bool { rng.below(chances) == 0 }

fn any_retention(edit rng: Rng) -> Retention {
  if is_one_in(edit rng, 12) { return :permanent }
  period = Period { count: rng.below(3), unit: calendar.Unit.all[rng.below(3)] }
  :after(
    if is_one_in(edit rng, 2) { :created } else { :event(phrase("case"), phrase("ended")) },
    period,
  )
}

fn any_filing(edit rng: Rng) -> Filing {
  Filing {
    categories: List.filled_by(
      if is_one_in(edit rng, 15) { 0 } else { 1 + rng.below(2) },
      _ => any_category(edit rng),
    ),
    matters: List.filled_by(rng.below(4), _ => any_matter(edit rng)),
    created: if is_one_in(edit rng, 15) { none } else { any_date(edit rng) },
  }
}

// I0 to I2 are containers, and the rest are records.
fn any_item(edit rng: Rng, number: Int) -> Item {
  Item {
    id: "I{number}",
    kind: if number < 3 { :box } else { :record(any_filing(edit rng)) },
    inside: if number == 0 or is_one_in(edit rng, 4) {
      none
    } else {
      "I{rng.below(min(number, 3))}"
    },
  }
}

fn any_event(edit rng: Rng, number: Int) -> Event {
  corrects: Id? = if number >= 2 and is_one_in(edit rng, 3) { "E{number - 2}" } else { none }
  Event {
    id: "E{number}",
    milestone: Milestone {
      matter: if number < 3 { matter(matter_names[number]) } else { any_matter(edit rng) },
      action: phrase(if is_one_in(edit rng, 8) { "began" } else { "ended" }),
    },
    date: if corrects is not none and is_one_in(edit rng, 3) { none } else { any_date(edit rng) },
    corrects,
  }
}

fn any_hold(edit rng: Rng, number: Int) -> Hold {
  targets = List<Target>.filled_by(1 + rng.below(2), _ => match rng.below(3) {
    0 => :item("I{rng.below(8)}")
    1 => :category(any_category(edit rng))
    else => :matter(any_matter(edit rng))
  })

  placed = any_date(edit rng)
  lifted = any_date(edit rng)
  Hold { id: "H{number}", targets, placed, lifted: if lifted < placed { none } else { lifted } }
}

pub fn any_office(edit rng: Rng) -> Entries {
  var office = Entries {
    categories: List.filled_by(5, number => Category {
      id: "C{number}",
      parent: if number == 0 or is_one_in(edit rng, 8) { none } else { "C{rng.below(number)}" },
    }),
    schedules: List.filled_by(1 + rng.below(4), number => Schedule {
      id: "S{number}",
      category: if number == 0 { "C0" } else { any_category(edit rng) },
      retention: any_retention(edit rng),
    }),
    items: List.filled_by(8, number => any_item(edit rng, number)),
    events: List.filled_by(3 + rng.below(4), number => any_event(edit rng, number)),
    holds: List.filled_by(rng.below(4), number => any_hold(edit rng, number)),
  }

  // Nothing corrects these, so a hold may be on any of the matters.
  for number, name in matter_names {
    office.events.push(Event {
      id: "O{number}",
      milestone: Milestone { matter: matter(name), action: phrase("opened") },
      date: any_date(edit rng),
    })
  }

  rng.shuffle(edit office.categories)
  rng.shuffle(edit office.items)
  rng.shuffle(edit office.events)
  office
}

// Makes one mistake, as a slip of the hand might. The office may still be valid afterward. C5, I8,
// E7 and case:c aren't in any office that has no slips.
pub fn make_slip(edit rng: Rng, edit office: Entries) {
  category_id: Id = "C{rng.below(6)}"
  item_id: Id = "I{rng.below(9)}"
  event_id: Id = "E{rng.below(8)}"
  edit category = office.categories[rng.below(office.categories.size)]
  edit schedule = office.schedules[rng.below(office.schedules.size)]
  edit item = office.items[rng.below(office.items.size)]
  edit event = office.events[rng.below(office.events.size)]
  match rng.below(15) {
    0 => category.id = category_id
    1 => category.parent = category_id
    2 => schedule.id = "S0"
    3 => schedule.category = category_id
    4 => item.id = item_id
    5 => item.inside = item_id
    6 => item.kind = :record(Filing { categories: [category_id], matters: [matter("case:b")] })
    7 => event.id = event_id
    8 => event.corrects = event_id
    9 => event.date = none
    10 | 11 => {  // A hold copies an event's misspelling.
      event.milestone.matter = matter("case:c")
      targets: List<Target> = [:matter(event.milestone.matter)]
      office.holds.push(Hold { id: "H9", targets, placed: any_date(edit rng) })
    }
    else => {
      targets: List<Target> = [:item("I8"), :category("C5"), :matter(matter("case:c"))]
      office.holds.push(Hold {
        id: "H{rng.below(9)}",
        targets: targets.filter(_ => is_one_in(edit rng, 2)),
        placed: any_date(edit rng),
        lifted: any_date(edit rng),
      })
    }
  }
}

// Drops the repeats from each record's lists and each hold's, as reading them from CSV does.
pub fn without_repeats(take office: Entries) -> Entries {
  for edit item in office.items {
    if edit item.kind is :record(filing) {
      filing.categories = Set.of(filing.categories).keys()
      filing.matters = Set.of(filing.matters).keys()
    }
  }

  for edit hold in office.holds { hold.targets = Set.of(hold.targets).keys() }
  office
}
