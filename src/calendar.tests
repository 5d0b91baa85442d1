import ./samples { date }

fn last_day(start: Str, period: Str) -> Text {
  read = Period.read(period) else panic("a test has a bad period")
  if read.last_day(date(start)) is some(last) { "{last}" } else { "never" }
}

test "a period ends on the same day of the month" {
  expect last_day("2020-03-15", "7 years") == "2027-03-15"
  expect last_day("2020-11-15", "3 months") == "2021-02-15"
  expect last_day("2023-02-28", "1 month") == "2023-03-28"
  expect last_day("2020-02-29", "4 years") == "2024-02-29"
}

test "a period that ends in a shorter month takes all of that month" {
  expect last_day("2023-01-31", "1 month") == "2023-02-28"
  expect last_day("2024-01-31", "1 month") == "2024-02-29"
  expect last_day("2023-01-31", "2 months") == "2023-03-31"
  expect last_day("2020-02-29", "1 year") == "2021-02-28"
  expect last_day("2096-02-29", "4 years") == "2100-02-28"
}

test "days are counted from the day after the start" {
  expect last_day("2024-02-28", "2 days") == "2024-03-01"
  expect last_day("2024-02-28", "0 days") == "2024-02-28"
}

test "a period that outlasts the calendar never ends" {
  expect last_day("9999-12-30", "1 day") == "9999-12-31"
  expect last_day("9999-12-31", "1 day") == "never"
  expect last_day("2020-01-01", "{Int.max_value()} {each("days", "months", "years")}") == "never"
}

test "a period reads back as it's printed" (period: Period) {
  expect Period.read("{period}") == period
}

test "a period needs a whole number and a unit" {
  expect Period.read(" 7  Years ") == Period { count: 7, unit: :years }
  expect Period.read(each("", "7", "years", "-1 days", "1.5 years", "7 weeks", "1 year 6 months"))
    is none
  expect Period.read("99999999999999999999 days") is none
}

test "no date is later than an undetermined end, and forever is later still" {
  expect End.through(date("9999-12-31")).rank() < End.undetermined.rank() < End.forever.rank()
}

test "an end can be found from its rank" (end: End) { expect End.of_rank(end.rank()) == end }
