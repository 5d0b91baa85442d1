// The five CSV files that hold an office's entries. README.md describes their columns.
import ./archive { Entries }
import ./calendar { Period }
import ./events { Event }
import ./file_plan { Category, Retention, Schedule, Trigger }
import ./holds { Hold, Target }
import ./inventory { Filing, Item, Kind }
import ./matters { Matter, Milestone, Phrase }
import ./sheet { Row, SheetError }

// `load` is given a file's name, such as "holds.csv", and returns its text.
pub fn read_entries<E>(load: fn(Str) -> Text fails E) -> Entries {
  Entries {
    categories: read_file(load, "categories.csv", ["id", "parent"], read_category),
    schedules: read_file(load, "schedules.csv", ["id", "category", "keep", "after"], read_schedule),
    items: read_file(
      load,
      "inventory.csv",
      ["id", "kind", "inside", "categories", "matters", "created"],
      read_item,
    ),
    events: read_file(
      load,
      "events.csv",
      ["id", "matter", "action", "date", "corrects"],
      read_event,
    ),
    holds: read_file(
      load,
      "holds.csv",
      ["id", "items", "categories", "matters", "placed", "lifted"],
      read_hold,
    ),
  }
}

fn read_file<T: Owned, E>(
  load: fn(Str) -> Text fails E,
  file: Str,
  columns: [Str],
  read_row: fn(Row) -> T fails SheetError,
) -> List<T> {
  sheet.read_rows(file, load(file), columns, read_row)
}

fn read_category(row: Row) -> Category {
  Category { id: row.id("id"), parent: row.optional_id("parent") }
}

fn read_schedule(row: Row) -> Schedule {
  Schedule { id: row.id("id"), category: row.id("category"), retention: read_retention(row) }
}

fn read_retention(row: Row) -> Retention {
  if row.cell("keep").equals_no_case_ascii("permanent") { return :permanent }
  period =
    row.required("keep", "permanent, or a period such as 7 years, 6 months or 90 days", Period.read)
  trigger = row.required(
    "after",
    "created, or a kind of matter and an action, such as contract ended",
    Trigger.read,
  )
  :after(trigger, period)
}

fn read_matters(row: Row) -> List<Matter> {
  row.list("matters", "matters such as contract:acme", Matter.read)
}

fn read_item(row: Row) -> Item {
  filing = Filing {
    categories: row.ids("categories"),
    matters: read_matters(row),
    created: row.optional_date("created"),
  }

  kind: Kind = match row.cell("kind").lower_ascii()[..] {
    "record" => :record(filing)
    "folder" => :folder
    "box" => :box
    else => fail row.error(`"kind" must be record, folder or box`)
  }

  // Ignoring these would drop a schedule or a hold that the user is counting on.
  if kind is not :record(_) and not (filing.categories.is_empty() and filing.matters.is_empty()) {
    fail row.error(
      "only a record can have categories or matters, so give them to this {kind.noun()}'s records"
    )
  }

  Item { id: row.id("id"), kind, inside: row.optional_id("inside") }
}

fn read_event(row: Row) -> Event {
  Event {
    id: row.id("id"),
    milestone: Milestone {
      matter: row.required("matter", "a matter such as contract:acme", Matter.read),
      action: row.required("action", "what happened, such as ended", Phrase.read),
    },
    date: row.optional_date("date"),
    corrects: row.optional_id("corrects"),
  }
}

fn read_hold(row: Row) -> Hold {
  targets = row.ids("items").map(id => Target.item(id))
    + row.ids("categories").map(id => Target.category(id))
    + read_matters(row).map(matter => Target.matter(matter))
  Hold {
    id: row.id("id"),
    targets,
    placed: row.date("placed"),
    lifted: row.optional_date("lifted"),
  }
}
