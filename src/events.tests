import ./samples { date, ended, ending }

fn latest_date(log: EventLog, matter: Str) -> Date? { log.latest(ending(matter)) }

fn cited(log: EventLog) -> List<Id> { log.history(ending("case:a")).latest.map(each => each.event) }

test "the latest event counts, in whatever order they're listed" {
  var events: List<Event> = [
    ended("E1", "case:a", "2020-01-01"),
    ended("E2", "case:a", "2022-01-01"),
  ]
  if each(true, false) { events.reverse() }
  log = EventLog.new(events)
  expect cited(log) == ["E2"]
  expect log.latest(ending("case:b")) is none
}

test "a correction replaces an event, with an earlier date or a later one" {
  corrected = each("2019-01-01", "2021-01-01")
  log = EventLog.new([ended("E2", "case:a", corrected, "E1"), ended("E1", "case:a", "2020-01-01")])
  expect log.history(ending("case:a")).latest
    == [Occurrence { event: "E2", date: date(corrected), corrects: "E1" }]
  expect log.history(ending("case:a")).set_aside.is_empty()
}

test "a correction can move an event to another matter" {
  log = EventLog.new([
    ended("E1", "case:a", "2020-01-01"),
    ended("E2", "case:b", "2020-01-01", "E1"),
  ])
  expect latest_date(log, "case:a") is none and latest_date(log, "case:b") == date("2020-01-01")
  expect log.history(ending("case:a")).set_aside == [SetAside { event: "E1", corrected_by: "E2" }]
}

test "a withdrawal is named only if the withdrawn event would have counted" {
  other = each("2019-01-01", "2021-01-01")
  log = EventLog.new([
    ended("E1", "case:a", "2020-01-01"),
    ended("E2", "case:a", "", "E1"),
    ended("E3", "case:a", other),
  ])
  expect latest_date(log, "case:a") == date(other)
  expect log.history(ending("case:a")).set_aside.is_empty() == (other == "2021-01-01")
}

test "withdrawing a correction doesn't bring the first event back" {
  log = EventLog.new([
    ended("E1", "case:a", "2020-01-01"),
    ended("E2", "case:a", "2021-01-01", "E1"),
    ended("E3", "case:a", "", "E2"),
  ])
  expect latest_date(log, "case:a") is none
}

test "events that have no single meaning are refused" {
  first = ended("E1", "case:a", "2020-01-01")
  second = ended("E2", "case:a", "2021-01-01", "E1")
  expect EventLog.new([first, first]) fails Problem { fault: :listed_twice, .. }
  expect EventLog.new([second]) fails Problem { fault: :unknown(:event, "E1"), .. }
  expect EventLog.new([ended("E1", "case:a", "")]) fails Problem { fault: :undated, .. }
  expect EventLog.new([Event { ..first, corrects: "E2" }, second]) fails Problem {
    fault: :circular,
    ..,
  }

  expect EventLog.new([first, second, Event { ..second, id: "E3" }]) fails Problem {
    id: "E3",
    fault: :rival_correction("E2"),
    ..,
  }
}

test "two reports on the latest date are both cited, in the order that they're listed" {
  first = ended("E1", "case:a", "2020-01-01")
  second = ended("E2", "case:a", "2020-01-01")
  expect cited(EventLog.new([first, second])) == ["E1", "E2"]
  expect cited(EventLog.new([second, first])) == ["E2", "E1"]
}
