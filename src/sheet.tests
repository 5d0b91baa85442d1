import ./samples { date }

data Line { id: Id, due: Date?, tags: List<Id> }

fn read_lines(text: Str) -> List<Line> {
  read_rows("a.csv", text, ["id", "due", "tags"], row => Line {
    id: row.id("id"),
    due: row.optional_date("due"),
    tags: row.ids("tags"),
  })
}

fn complaint(text: Str) -> Text {
  _ = read_lines(text) catch e { return "{e}" }
  "none"
}

test "a spreadsheet's headings, spaces, blank rows and other columns are accepted" {
  expect read_lines(
    "\u{feff}Tags, ID ,note,Due\r\n x; y;;x ,a\u{a0},\"b, c\",2020-02-29\r\n,,,\r\n,b,,\r\n"
  )
    == [
      Line { id: "a", due: date("2020-02-29"), tags: ["x", "y"] },
      Line { id: "b", due: none, tags: [] },
    ]
}

test "a missing column is refused, even with no rows" {
  expect complaint("id,due,tag\n") == `a.csv, line 1: there's no column "tags"`
  expect complaint("") == `a.csv, line 1: there's no column "id"`
}

test "a bad cell is reported by its line and column" {
  expect complaint("id,due,tags\na,,\nb,2021-02-29,\n")
    == `a.csv, line 3: "due" must be a date such as 2027-01-31`
  expect complaint("id,due,tags\n,,x\n")
    == `a.csv, line 2: "id" must be an id, with no semicolon or control character`
  expect complaint("id,due,tags\na,,x\u{1b}\n")
    == `a.csv, line 2: "tags" must be ids, with semicolons between them`
}

test "a row with too few cells or too many is refused" {
  expect read_lines("id,due,tags\n{each("a,", "a,,x,y")}\n") fails SheetError { line: 2, .. }
}

test "a second column of the same name isn't ignored" {
  expect complaint("id,due,tags,{each("tags", " Tags")}\na,,x,y\n")
    == "a.csv, line 1: two columns have the same name"
}

test "a stray quote can't swallow the rows below it" {
  expect complaint("id,due,tags,note\na,,,\"open\nb,,,\n") == "a.csv, line 2: a quote isn't closed"
}
