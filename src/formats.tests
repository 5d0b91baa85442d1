import ./samples { box, category, date, ended, matter, permanent, record, schedule }

table heading(file: Str) -> Str {
  "categories.csv" => "id,parent"
  "schedules.csv"  => "id,category,keep,after"
  "inventory.csv"  => "id,kind,inside,categories,matters,created"
  "events.csv"     => "id,matter,action,date,corrects"
  else             => "id,items,categories,matters,placed,lifted"
}

// Reads an office in which only one file has rows.
fn with_rows(file: Str, rows: Str) -> Entries {
  read_entries(name => "{heading(name)}\n{if name == file { rows } else { "" }}")
}

fn complaint(file: Str, row: Str) -> Text {
  _ = with_rows(file, row) catch e { return e.message }
  "none"
}

test "categories and schedules are read" {
  expect with_rows("categories.csv", "tax,\nvat,tax").categories
    == [category("tax"), category("vat", "tax")]
  expect with_rows(
    "schedules.csv",
    "A,tax,7 years,created\nB,tax,1 day,Contract Ended\nC,tax,Permanent,",
  ).schedules
    == [
      schedule("A", "tax", "7 years", "created"),
      schedule("B", "tax", "1 day", "contract ended"),
      permanent("C", "tax"),
    ]
}

test "items are read" {
  expect with_rows(
    "inventory.csv",
    "B,Box,,,,\nF,folder,B,,,2020-01-01\nR,record,F,tax; vat,Job:Ann; case:1,2020-02-03",
  ).items
    == [
      box("B"),
      Item { id: "F", kind: :folder, inside: "B" },
      record("R", "F", "tax vat", "job:ann case:1", "2020-02-03"),
    ]
}

test "events and holds are read" {
  expect with_rows("events.csv", "E1,case:1,ended,2020-01-01,\nE2,case:1,ended,,E1").events
    == [ended("E1", "case:1", "2020-01-01"), ended("E2", "case:1", "", "E1")]
  expect with_rows("holds.csv", "H,B;F,tax,case:1,2020-01-01,2021-01-01").holds == [
    Hold {
      id: "H",
      targets: [:item("B"), :item("F"), :category("tax"), :matter(matter("case:1"))],
      placed: date("2020-01-01"),
      lifted: date("2021-01-01"),
    },
  ]
}

test "a cell that can't be understood is refused" {
  expect complaint("schedules.csv", "A,tax,7,created").starts_with(`"keep" must be`)
  expect complaint("schedules.csv", "A,tax,7 years,").starts_with(`"after" must be`)
  expect complaint("inventory.csv", "R,file,,,,").starts_with(`"kind" must be`)
  expect complaint("inventory.csv", "R,record,,tax,acme,").starts_with(`"matters" must be`)
  expect complaint("events.csv", "E,case:1,,2020-01-01,").starts_with(`"action" must be`)
  expect complaint("holds.csv", "H,B,,,,").starts_with(`"placed" must be`)
  expect complaint("holds.csv", "H,B,,,2020-01-01,no").starts_with(`"lifted" must be`)
}

test "a container can't have categories or matters" {
  expect complaint("inventory.csv", each("B,box,,tax,,", "B,box,,,case:1,"))
    == "only a record can have categories or matters, so give them to this box's records"
}
