// Reads the rows of a CSV file as a spreadsheet saves them, and says where a bad cell is.
import csv
import time { Date }
import unicode
import ./names { Id }

pub data SheetError { file: Text, line: Int, message: Text }

SheetError is Shown {
  fn text(self) -> Text { "{@file}, line {@line}: {@message}" }
}

pub type Row { file: Str, reader: read csv.Reader }

// Each of `columns` has to be there, since a misspelled heading would lose all that's below it.
// Other columns are ignored, and so are blank rows.
pub fn read_rows<T: Owned>(
  file: Str,
  text: Str,
  columns: [Str],
  read_row: fn(Row) -> T fails SheetError,
) -> List<T> fails SheetError {
  var rows = List<T>()
  {
    var reader = csv.named_reader(text, ',')
    reader.rename_columns(name => name.trim().lower_ascii())
    if columns.first_where(column => not reader.names.any(name => name == column))
        is some(missing) {
      fail SheetError { file, line: 1, message: "there's no column \"{missing}\"" }
    }

    while reader.next() {
      if not reader.row.all(cell => cell.is_blank()) { rows.push(read_row(Row { file, reader })) }
    }
  } catch csv.ParseError(e) {
    fail SheetError { file, line: e.line, message: "{e.kind.message()}" }
  }

  rows
}

pub fn Row.error(self, message: Str) -> SheetError {
  SheetError { file: @file, line: @reader.line, message }
}

pub fn Row.cell(self, column: Str) -> Str {
  unicode.trim(@reader.get(column) else panic("the columns were checked"))
}

// `form` says what `parse` accepts, as in "a date".
pub fn Row.required<T: Owned>(self, column: Str, form: Str, parse: fn(Str) -> T?) -> T
    fails SheetError {
  parse(@cell(column)) else fail @error("\"{column}\" must be {form}")
}

// An empty cell is none.
pub fn Row.optional<T: Owned>(self, column: Str, form: Str, parse: fn(Str) -> T?) -> T?
    fails SheetError {
  if @cell(column).is_empty() { none } else { @required(column, form, parse) }
}

// Reads a list with semicolons between its values, and drops any repeats.
pub fn Row.list<T: Key + Copy + Owned>(
  self,
  column: Str,
  form: Str,
  parse: fn(Str) -> T?,
) -> List<T> fails SheetError {
  var values = Set<T>()
  for part in @cell(column).split(';') {
    value = unicode.trim(part)
    if value.is_empty() { continue }
    values.add(
      parse(value) else fail @error("\"{column}\" must be {form}, with semicolons between them")
    )
  }

  values.keys()
}

const id_form = "an id, with no semicolon or control character"
const date_form = "a date such as 2027-01-31"

pub fn Row.id(self, column: Str) -> Id { @required(column, id_form, text => Id.of(text)) }
pub fn Row.optional_id(self, column: Str) -> Id? { @optional(column, id_form, text => Id.of(text)) }
pub fn Row.ids(self, column: Str) -> List<Id> { @list(column, "ids", text => Id.of(text)) }

pub fn Row.date(self, column: Str) -> Date {
  @required(column, date_form, text => Date.parse(text))
}

pub fn Row.optional_date(self, column: Str) -> Date? {
  @optional(column, date_form, text => Date.parse(text))
}
