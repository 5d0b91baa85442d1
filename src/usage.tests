// README.md's example, which imports only what a caller would.
import retention { Archive, Assessment, Category, Entries, Filing, Item, Period, Schedule }
import time { Date }

test "a box may go once its invoice is seven years old" {
  created = Date.of(2016, 2, 29) else panic("that's a date")
  today = Date.of(2027, 1, 6) else panic("that's a date")
  seven_years = Period { count: 7, unit: :years }
  archive = Archive.new(Entries {
    categories: [Category { id: "finance" }],
    schedules: [
      Schedule { id: "FIN-7", category: "finance", retention: :after(:created, seven_years) },
    ],
    items: [
      Item { id: "BOX-1", kind: :box },
      Item {
        id: "INV-2",
        inside: "BOX-1",
        kind: :record(Filing { categories: ["finance"], created }),
      },
    ],
    events: [],
    holds: [],
  })

  told = Assessment.new(archive, today).explain("BOX-1") else panic("it's listed")
  expect told.standing is :may_go(since) and "{since}" == "2023-03-01"
  expect told.terms[0].item == "INV-2" and told.holds.is_empty()
}
