// Short ways to write the values that tests need.
import time { Date }
import ./archive { Archive, Entries }
import ./calendar { Period }
import ./events { Event }
import ./file_plan { Category, Schedule, Trigger }
import ./holds { Hold, Target }
import ./inventory { Filing, Item }
import ./matters { Matter, Milestone, Phrase }
import ./names { Id }

pub fn date(text: Str) -> Date { Date.parse(text) else panic("a test has a bad date") }

pub fn phrase(text: Str) -> Phrase { Phrase.read(text) else panic("a test has a bad phrase") }

pub fn matter(text: Str) -> Matter { Matter.read(text) else panic("a test has a bad matter") }

pub fn ending(of: Str) -> Milestone { Milestone { matter: matter(of), action: phrase("ended") } }

// An event that says when a matter ended. An empty `on` or `corrects` means none.
pub fn ended(id: Str, of: Str, on: Str, corrects: Str = "") -> Event {
  Event { id, milestone: ending(of), date: Date.parse(on), corrects: Id.of(corrects) }
}

pub fn category(id: Str, parent: Str = "") -> Category { Category { id, parent: Id.of(parent) } }

pub fn schedule(id: Str, under: Str, keep: Str, after: Str) -> Schedule {
  trigger = Trigger.read(after) else panic("a test has a bad trigger")
  period = Period.read(keep) else panic("a test has a bad period")
  Schedule { id, category: under, retention: :after(trigger, period) }
}

pub fn permanent(id: Str, under: Str) -> Schedule {
  Schedule { id, category: under, retention: :permanent }
}

pub fn box(id: Str, inside: Str = "") -> Item { Item { id, kind: :box, inside: Id.of(inside) } }

// The categories and the matters are lists of words.
pub fn filing(under: Str, about: Str = "", created: Str = "") -> Filing {
  Filing {
    categories: under.words().map(word => Id(word)),
    matters: about.words().map(word => matter(word)),
    created: Date.parse(created),
  }
}

pub fn record(id: Str, inside: Str, under: Str, about: Str = "", created: Str = "") -> Item {
  Item { id, kind: :record(filing(under, about, created)), inside: Id.of(inside) }
}

pub fn hold(id: Str, target: Target, placed: Str, lifted: Str = "") -> Hold {
  Hold { id, targets: [target], placed: date(placed), lifted: Date.parse(lifted) }
}

// An archive under a small file plan, in which "misc" has no schedule.
pub fn office(items: [Item], events: [Event] = [], holds: [Hold] = []) -> Archive {
  Archive.new(Entries {
    categories: [
      category("tax"),
      category("vat", "tax"),
      category("deals"),
      category("deeds"),
      category("misc"),
    ],
    schedules: [
      schedule("T", "tax", "7 years", "created"),
      schedule("C", "deals", "6 months", "contract ended"),
      permanent("D", "deeds"),
    ],
    items,
    events,
    holds,
  })
}
