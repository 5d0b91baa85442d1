# Retention

A library, with a small command, that decides when records and their containers may be destroyed
under inherited schedules, trigger events and legal holds, and explains every decision. It only
reads, and destroys nothing itself.

## The command
Build it with `stet build src/retention/main.stet -o tmp/retention`. It takes
`FOLDER [ITEM...] --on DATE [--brief]`, and explains the items that you name, or else all of them.
`--brief` leaves out the reasons.

    $ tmp/retention example INV-2 BOX-2 --on 2027-01-06
    record INV-2: may be destroyed since 2025-07-01
      hold AUDIT on category finance, from 2024-01-15 through 2025-06-30
      schedule FIN-7 of finance, inherited by invoices: 7 years after creation on 2016-02-29
    box BOX-2: on hold, and retained with no end date yet
      via PAY-1: hold TRIBUNAL on matter employee:ann, from 2024-09-01 until it's lifted
      via PAY-2: schedule PAY-6 of payroll: 6 years after employee:bo left, which hasn't happened

It exits with 1 for a mistake in the entries or an unknown item, with 2 for a wrong option or a file
that can't be read, and with 3 if output was lost. A million records take about 5 seconds and 1.2 GB.

## The files
FOLDER has five CSV files in UTF-8, as example/ does. Each needs all of its columns, and may have
others. Rows can be in any order. Dates look like 2027-01-31, and a list has semicolons between its
values. A *matter* is something that records are about, written as a kind and a name, such as
`contract:mill` or `employee:ann`.

| File | Columns | |
|-|-|-|
| categories.csv | id, parent | |
| schedules.csv | id, category, keep, after | `keep` is `permanent`, or a period such as `7 years`, `6 months` or `90 days`. `after` is `created`, or a kind of matter and an action, such as `contract ended`. |
| inventory.csv | id, kind, inside, categories, matters, created | `kind` is `record`, `folder` or `box`. Only a record has categories and matters, which are lists. |
| events.csv | id, matter, action, date, corrects | `corrects` is the id of an event that this one replaces, or withdraws if it has no date. |
| holds.csv | id, items, categories, matters, placed, lifted | The three lists say what it selects. `lifted` is empty until it's lifted. |

## How it decides
- **Schedules.** A category has its own schedules, or else those of the nearest category above it
  that has any. A record stays until the schedules of all its categories have run out. It stays with
  no end date if it has no category, or is under one that has no schedule.
- **Triggers.** `contract ended` has to have happened to every contract that the record is about,
  and it has to be about at least one. If it happened more than once, the latest date counts.
- **Month ends.** A period runs through the same day of its last month, or through the end of a
  month that's too short, and the record may go the next day. So one month from January 31 is kept
  through February's last day, and may go on March 1.
- **Corrections.** A corrected event no longer counts, on any date. To correct it again, correct the
  correction.
- **Holds.** A hold selects the items that it names, the records about its matters, and the records
  under its categories at any depth. It freezes those, all that's inside them and the containers
  around them, from the day that it's placed through the day that it's lifted.
- **Containers.** One may go once everything in it may. One with no listed contents stays.
- **Explanations** name every hold in force, and the schedules that end latest, with their events.
  A schedule that a later one outlasts isn't named, and nor is any if only holds keep the item. A
  lifted hold is named only if it was the last thing to keep the item.

NOTES.md has the open questions and the smaller rules.

## The library
Add it to your project with `stet add THIS_FOLDER office/retention`. retention.stet has all that a
caller needs. Build an `Archive` from `Entries`, which `read_csv` can read from the files' text. Make
an `Assessment` for a date, and ask it for an item's `standing`, or to `explain` it. Both answers are
data, and `headline` and `describe` put them into words.

```stet
import time { Date }
import office/retention { Archive, Assessment, Category, Entries, Filing, Item, Period, Schedule }

test "a box may go once its invoice is seven years old" {
  created = Date.of(2016, 2, 29) else panic("that's a date")
  today = Date.of(2027, 1, 6) else panic("that's a date")
  seven_years = Period { count: 7, unit: :years }
  archive = Archive.new(Entries {
    categories: [Category { id: "finance" }],
    schedules: [
      Schedule { id: "FIN-7", category: "finance", retention: :after(:created, seven_years) },
    ],
    items: [
      Item { id: "BOX-1", kind: :box },
      Item {
        id: "INV-2",
        inside: "BOX-1",
        kind: :record(Filing { categories: ["finance"], created }),
      },
    ],
    events: [],
    holds: [],
  })

  told = Assessment.new(archive, today).explain("BOX-1") else panic("it's listed")
  expect told.standing is :may_go(since) and "{since}" == "2023-03-01"
  expect told.terms[0].item == "INV-2" and told.holds.is_empty()
}
```

## What's proved
The proofs run from the `Entries` that `Archive.new` accepts to the `Standing` and the `Explanation`
that come back. src/proved.stet states the main rules in terms of the entries themselves.
- Every listed item has a standing, and nothing else does. Each item is in the container that its
  `inside` names, and each category is under its `parent`.
- An item may go exactly when no hold in force reaches it, and neither it nor anything inside it is
  still retained under the rules above. So lifting one hold leaves the others in force.
- If a container may go, so may everything inside it, at any depth.
- A category has its own schedules, or else just those of its parent.
- A record is retained exactly while one of its schedules is missing, permanent, untriggered or
  unexpired. A whole period has to have passed since its creation, or since every uncorrected report
  of its trigger, with month ends as above.
- An item has exactly the terms that the entries give it. A *term* is the end that one schedule, or
  the lack of one, gives a record, or that an empty container has. It cites the category, the
  schedule and every uncorrected event on the date that gave it that end, with the events that these
  correct and just those that were set aside and would have counted. It's permanent only if its
  schedule is, or if its period runs past the year 9999.
- The end that's given for a retained item is the latest of its terms and its contents' terms.
- The date since which an item may go is the day after it was last retained or held.
- An explanation has exactly the latest terms, or none if only holds keep the item. Its holds are
  exactly those in force that reach the item, or if it may go, those that reach it and were lifted
  on the day before it could.
- A date is refused exactly when a hold in force names an item or a category that wasn't entered, or
  a matter that's in no record and no dated, uncorrected event. The refusal names such a hold.

The proofs say nothing of a call that panics or never ends, and they don't show that `Archive.new`
accepts any entries. The walk that puts items and categories in order isn't proved. Its result is
checked on every run, which stops if an entry was missed or is out of place.

## What's only tested
- Reading the CSV files, and standardizing matters.
- That valid entries are accepted, and that each mistake in NOTES.md is refused for what it is.
- The order of items and of reasons, and that no reason is repeated.
- The wording, the command and its speed.

The tests compare standings, all that their reasons cite, and refusals with a separate slow model,
on random offices with and without mistakes. They write random offices as CSV and read them back.
They check that the order of the rows changes no standing and no reason, and add the library to
another project. They also run the built command on 200,000 records and on trees 100,000 deep, and
check that a long history of holds or events doesn't multiply the time for each item.
