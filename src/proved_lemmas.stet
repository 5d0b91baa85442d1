// Why the trees and indexes give the answers that the entries call for.
part of proved

proof fn nesting_is_in_the_tree(entries: Entries, records: Archive, chain: [Item]) {
  require records.is_of(entries), is_nesting(chain, entries)
  claim records.inventory.nodes.get(chain[0].id) is some(inner)
    and records.inventory.nodes.get(chain[chain.size - 1].id) is some(outer)
    and records.inventory.tree.is_within(inner, outer)
  decreases chain.size

  if chain.size > 1 { nesting_is_in_the_tree(entries, records, chain[1..]) }
}

proof fn retention_splits(assessed: Assessment, outer: Size) {
  spec records = assessed.archive

  require outer < records.inventory.items.size

  claim assessed.is_retained(outer, assessed.on)
    == (archive.stays(outer, records.inventory, records.plan, records.log, assessed.on)
      or any child, parent in records.inventory.tree.parents {
        parent == outer and assessed.is_retained(child, assessed.on)
      })

  prove every inner in 0..records.inventory.items.size {
    records.inventory.tree.is_within(inner, outer)
      == (inner == outer or any child, parent in records.inventory.tree.parents {
        parent == outer and records.inventory.tree.is_within(inner, child)
      })
  } by {
    records.inventory.tree.subtree_splits(inner, outer)
  }
}

proof fn periods_expire_once_passed(period: Period, start: Date, on: Date) {
  claim terms.is_unexpired(period, start, on) != has_passed(period, start, on)

  if period.last_day(start) is some(last) {
    time.epoch_day_is_monotonic(last, on)
    prove every other: Date {
      if period.ends_on(start, other) { time.epoch_day(other) == time.epoch_day(last) }
    }
  }
}

proof fn the_latest_report_decides(
  period: Period,
  milestone: Milestone,
  entries: Entries,
  log: EventLog,
  on: Date,
) {
  require log.events == entries.events
  claim terms.is_unexpired(period, log.latest(milestone), on)
    != has_passed_since(period, milestone, entries, on)

  if log.latest(milestone) is some(latest) { periods_expire_once_passed(period, latest, on) }
}

proof fn schedules_keep_until_they_run_out(
  schedule: Schedule,
  filing: Filing,
  entries: Entries,
  log: EventLog,
  on: Date,
) {
  require log.events == entries.events
  claim terms.keeps(schedule, filing, log, on) != has_run_out(schedule, filing, entries, on)

  if schedule.retention is :after(:created, period) and filing.created is some(date) {
    periods_expire_once_passed(period, date, on)
  }

  if schedule.retention is :after(:event(_, action), period) {
    prove every matter in filing.matters {
      terms.is_unexpired(period, log.latest(Milestone { matter, action }), on)
        != has_passed_since(period, Milestone { matter, action }, entries, on)
    } by {
      the_latest_report_decides(period, Milestone { matter, action }, entries, log, on)
    }
  }
}
