import random { Rng }
import time { Date }
import ./offices { any_office, without_repeats }
import ./samples { box, category, date, ended, matter, permanent, record, schedule }

table heading(file: Str) -> Str {
  "categories.csv" => "id,parent"
  "schedules.csv"  => "id,category,keep,after"
  "inventory.csv"  => "id,kind,inside,categories,matters,created"
  "events.csv"     => "id,matter,action,date,corrects"
  else             => "id,items,categories,matters,placed,lifted"
}

// Reads an office in which only one file has rows.
fn with_rows(file: Str, rows: Str) -> Entries {
  read_entries(name => "{heading(name)}\n{if name == file { rows } else { "" }}")
}

fn complaint(file: Str, row: Str) -> Text {
  _ = with_rows(file, row) catch e { return e.message }
  "none"
}

test "categories and schedules are read" {
  expect with_rows("categories.csv", "tax,\nvat,tax").categories
    == [category("tax"), category("vat", "tax")]
  expect with_rows(
    "schedules.csv",
    "A,tax,7 years,created\nB,tax,1 day,Contract Ended\nC,tax,Permanent,",
  ).schedules
    == [
      schedule("A", "tax", "7 years", "created"),
      schedule("B", "tax", "1 day", "contract ended"),
      permanent("C", "tax"),
    ]
}

test "items are read" {
  expect with_rows(
    "inventory.csv",
    "B,Box,,,,\nF,folder,B,,,2020-01-01\nR,record,F,tax; vat,Job:Ann; case:1,2020-02-03",
  ).items
    == [
      box("B"),
      Item { id: "F", kind: :folder, inside: "B" },
      record("R", "F", "tax vat", "job:ann case:1", "2020-02-03"),
    ]
}

test "events and holds are read" {
  expect with_rows("events.csv", "E1,case:1,ended,2020-01-01,\nE2,case:1,ended,,E1").events
    == [ended("E1", "case:1", "2020-01-01"), ended("E2", "case:1", "", "E1")]
  expect with_rows("holds.csv", "H,B;F,tax,case:1,2020-01-01,2021-01-01").holds == [
    Hold {
      id: "H",
      targets: [:item("B"), :item("F"), :category("tax"), :matter(matter("case:1"))],
      placed: date("2020-01-01"),
      lifted: date("2021-01-01"),
    },
  ]
}

test "a cell that can't be understood is refused" {
  expect complaint("schedules.csv", "A,tax,7,created").starts_with(`"keep" must be`)
  expect complaint("schedules.csv", "A,tax,7 years,").starts_with(`"after" must be`)
  expect complaint("inventory.csv", "R,file,,,,").starts_with(`"kind" must be`)
  expect complaint("inventory.csv", "R,record,,tax,acme,").starts_with(`"matters" must be`)
  expect complaint("events.csv", "E,case:1,,2020-01-01,").starts_with(`"action" must be`)
  expect complaint("holds.csv", "H,B,,,,").starts_with(`"placed" must be`)
  expect complaint("holds.csv", "H,B,,,2020-01-01,no").starts_with(`"lifted" must be`)
}

test "a container can't have categories or matters" {
  expect complaint("inventory.csv", each("B,box,,tax,,", "B,box,,,case:1,"))
    == "only a record can have categories or matters, so give them to this box's records"
}

fn date_cell(day: Date?) -> Text {
  if day is some(known) { "{known}" } else { "" }
}

fn item_row(item: Item) -> Text {
  filing = if item.kind is :record(own) { own } else { Filing { categories: [] } }
  lists = "{filing.categories.join(";")},{filing.matters.map(about => "{about}").join(";")}"
  "{item.id},{item.kind.noun()},{item.inside else ""},{lists},{date_cell(filing.created)}"
}

fn hold_row(hold: Hold) -> Text {
  var items = "", categories = "", matters = ""
  for target in hold.targets {
    match target {
      :item(id) => items.add("{id};")
      :category(id) => categories.add("{id};")
      :matter(about) => matters.add("{about};")
    }
  }

  "{hold.id},{items},{categories},{matters},{hold.placed},{date_cell(hold.lifted)}"
}

fn rows_of(office: Entries, file: Str) -> List<Text> {
  match file {
    "categories.csv" => office.categories.map(listed => "{listed.id},{listed.parent else ""}")
    "schedules.csv" => office.schedules.map(rule => match rule.retention {
      :permanent => "{rule.id},{rule.category},permanent,"
      :after(trigger, period) => "{rule.id},{rule.category},{period},{trigger}"
    })
    "inventory.csv" => office.items.map(item_row)
    "events.csv" => office.events.map(event => {
      Milestone { matter: about, action } = event.milestone
      "{event.id},{about},{action},{date_cell(event.date)},{event.corrects else ""}"
    })
    else => office.holds.map(hold_row)
  }
}

// Writes one of an office's files, with its columns in a random order.
fn written(edit rng: Rng, office: Entries, file: Str) -> Text {
  var order = List.filled_by(heading(file).split(',').count(), column => column), text = ""
  rng.shuffle(edit order)
  for line in [Text(heading(file))] + rows_of(office, file) {
    cells = line.split(',').list()
    text.add("{order.map(column => cells[column]).join(",")}\n")
  }

  text
}

test "an office reads back as it was written, in any order of columns" (seed: u32) {
  var rng = random.new(seed), office = any_office(edit rng)

  // A hold's three lists are read in this order.
  for edit hold in office.holds {
    hold.targets.sort_by(target => match target {
      :item(_) => 0
      :category(_) => 1
      :matter(_) => 2
    })
  }

  expect read_entries(file => written(edit rng, office, file)) == without_repeats(office)
}
