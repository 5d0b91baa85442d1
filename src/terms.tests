import ./samples { category, date, ended, filing, permanent, schedule }

// Returns the end of each of a record's terms.
fn ends(under: Str, about: Str = "", created: Str = "") -> List<End> {
  plan = FilePlan.new(
    [
      category("tax"),
      category("vat", "tax"),
      category("deals"),
      category("deeds"),
      category("misc"),
    ],
    [
      schedule("T", "tax", "7 years", "created"),
      schedule("C", "deals", "6 months", "contract ended"),
      permanent("D", "deeds"),
    ],
  )
  log = EventLog.new([
    ended("E1", "contract:a", "2020-08-31"),
    ended("E2", "job:ann", "2001-01-01"),
  ])
  of_record(filing(under, about, created), plan, log).map(term => term.end)
}

fn through(last: Str) -> End { :through(date(last)) }

test "each category that a record is filed under gives it a term" {
  expect ends("vat deals deeds", "contract:a", "2010-05-01")
    == [through("2017-05-01"), through("2021-02-28"), :forever]
}

test "a trigger has to happen to every matter of its kind, and to no others" {
  expect ends("deals", "contract:a contract:b") == [through("2021-02-28"), :undetermined]
  expect ends("deals", "contract:a job:bo") == [through("2021-02-28")]
}

test "a record has no end while something that its schedule needs is missing" {
  expect ends("deals", each("", "job:ann", "contract:b")) == [:undetermined]
  expect ends("tax") == [:undetermined]
}

test "a record with no schedule has no end, whatever else it's filed under" {
  expect ends("") == [:undetermined]
  expect ends("tax misc", "", "2010-05-01") == [through("2017-05-01"), :undetermined]
}

test "a period that runs off the calendar lasts forever" {
  expect ends("tax", "", "9995-01-01") == [:forever]
}
