import ./archive { Archive }
import ./assessment { Assessment }
import ./samples { box, date, ended, hold, matter, office, record }

// Explains the archive's first item on 2025-01-01.
fn first_lines(records: Archive) -> List<Text> {
  on = date("2025-01-01")
  item = records.items()[0]
  told = Assessment.new(records, on).explain(item.id) else panic("the item is listed")
  explanation(item, told, on).lines().map(line => Text(line))
}

test "an inherited schedule names the category that it comes from" {
  expect first_lines(office([record("R", "", "vat", created: "2010-05-01")])) == [
    "record R: may be destroyed since 2017-05-02",
    "  schedule T of tax, inherited by vat: 7 years after creation on 2010-05-01",
  ]
}

test "an event is named with what it corrects, and with the corrections that let it count" {
  events = [
    ended("E1", "contract:a", "2020-01-01"),
    ended("E2", "contract:a", "2025-01-02", "E1"),
    ended("E3", "contract:a", "2030-01-01"),
    ended("E4", "contract:a", "", "E3"),
  ]
  expect first_lines(office([record("R", "", "deals", "contract:a")], events)) == [
    "record R: retained through 2025-07-02",
    "  schedule C of deals: 6 months after contract:a ended on 2025-01-02 (event E2, correcting E1, still to come); event E3 was set aside by E4",
  ]
}

test "a container names each thing inside it that has no end date, and what's missing" {
  items = [
    box("B"),
    box("empty", "B"),
    record("R1", "B", ""),
    record("R2", "B", "misc"),
    record("R3", "B", "tax"),
    record("R4", "B", "deals"),
    record("R5", "B", "deals", "contract:a"),
    record("R6", "B", "tax", created: "2024-01-01"),
  ]
  events = [ended("E1", "contract:a", "2020-01-01"), ended("E2", "contract:a", "", "E1")]
  expect first_lines(office(items, events)) == [
    "box B: retained with no end date yet",
    "  via empty: no contents are listed, so nothing shows that they may go",
    "  via R1: filed under no category, so no schedule applies",
    "  via R2: no schedule applies to category misc",
    "  via R3: schedule T of tax: 7 years after creation, but no creation date is listed",
    "  via R4: schedule C of deals: 6 months after contract ended, but the record names no matter of that kind",
    "  via R5: schedule C of deals: 6 months after contract:a ended, which hasn't happened; event E1 was set aside by E2",
  ]
}

test "holds come before terms" {
  all_holds = [
    hold("H1", :item("R"), "2020-01-01"),
    hold("H2", :matter(matter("job:ann")), "2021-01-01", "2026-01-01"),
  ]
  expect first_lines(
    office([record("R", "", "deeds tax", "job:ann", "9999-01-01")], holds: all_holds)
  )
    == [
      "record R: on hold, and retained permanently",
      "  hold H1 on item R, from 2020-01-01 until it's lifted",
      "  hold H2 on matter job:ann, from 2021-01-01 through 2026-01-01",
      "  schedule D of deeds: permanent",
      "  schedule T of tax: 7 years after creation on 9999-01-01, which runs past the year 9999",
    ]
}

test "an event on the day that's assessed has already happened" {
  events = [ended("E", "contract:a", "2025-01-01")]
  expect first_lines(office([record("R", "", "deals", "contract:a")], events))[1]
    == "  schedule C of deals: 6 months after contract:a ended on 2025-01-01 (event E)"
}

test "every event that was set aside is named, in the order that they're listed" {
  events = [
    ended("E1", "contract:a", "2020-01-01"),
    ended("E2", "contract:a", "2019-01-01", "E1"),
    ended("E3", "contract:b", "2019-01-01", "E2"),
  ]
  expect first_lines(office([record("R", "", "deals", "contract:a")], events))[1]
    == "  schedule C of deals: 6 months after contract:a ended, which hasn't happened; event E1 was set aside by E2; event E2 was set aside by E3"
}

test "every report on the date that counts is named" {
  events = [
    ended("E1", "contract:a", "2024-10-01"),
    ended("E2", "contract:a", "2030-01-01"),
    ended("E3", "contract:a", "2024-10-01", "E2"),
    ended("E4", "contract:a", "2024-09-30"),
  ]
  expect first_lines(office([record("R", "", "deals", "contract:a")], events))[1]
    == "  schedule C of deals: 6 months after contract:a ended on 2024-10-01 (event E1; event E3, correcting E2)"
}
