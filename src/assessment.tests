import ./samples { box, date, ended, hold, matter, office, record }

fn standing(records: Archive, id: Id, on: Str) -> Standing? {
  Assessment.new(records, date(on)).standing(id)
}

fn through(last: Str) -> End { :through(date(last)) }

test "a record stays through its latest term, and may go the day after" {
  records = office(
    [record("R", "", "tax deals", "contract:a", "2010-05-01")],
    [ended("E", "contract:a", "2020-08-31")],
  )
  expect standing(records, "R", each("2000-01-01", "2018-01-01", "2021-02-28"))
    == :retained(through("2021-02-28"))
  expect standing(records, "R", each("2021-03-01", "9999-12-31")) == :may_go(date("2021-03-01"))
  expect standing(records, "nothing", "2021-03-01") is none
}

test "one record keeps every container around it, and none of its neighbors" {
  records = office([
    box("outer"),
    box("inner", "outer"),
    record("waiting", "inner", "deals", "contract:a"),
    record("old", "inner", "tax", created: "2000-01-01"),
  ])
  expect standing(records, each("outer", "inner", "waiting"), "9999-12-31")
    == :retained(:undetermined)
  expect standing(records, "old", "2020-01-01") == :may_go(date("2007-01-02"))
}

test "a hold reaches what's inside a container and what's around it, but not what's beside it" {
  records = office(
    [
      box("outer"),
      box("inner", "outer"),
      record("inside", "inner", "tax", created: "2000-01-01"),
      record("beside", "outer", "tax", created: "2000-01-01"),
    ],
    holds: [hold("H", :item("inner"), "2005-01-01")],
  )
  expect standing(records, each("outer", "inner", "inside"), "2020-01-01") == :held(none)
  expect standing(records, "inside", "2006-01-01") == :held(through("2007-01-01"))
  expect standing(records, "beside", "2020-01-01") == :may_go(date("2007-01-02"))
}

test "lifting one hold leaves another in force" {
  records = office([record("R", "", "vat", "job:ann", "2000-01-01")], holds: [
    hold("H1", :category("tax"), "2010-01-01", "2012-01-01"),
    hold("H2", :matter(matter("job:ann")), "2011-01-01", "2014-01-01"),
  ])
  expect standing(records, "R", "2009-12-31") == :may_go(date("2007-01-02"))
  expect standing(records, "R", each("2010-01-01", "2012-01-02", "2014-01-01")) == :held(none)
  expect standing(records, "R", "2014-01-02") == :may_go(date("2014-01-02"))
}

test "a hold that names something unknown is refused, but only while it's in force" {
  target = each(holds.Target.item("r"), :category("taxes"), :matter(matter("job:anne")))
  records = office([record("R", "", "tax", "job:ann", "2000-01-01")], holds: [
    hold("H", target, "2010-01-01", "2012-01-01"),
  ])
  expect standing(records, "R", "2011-01-01") fails Problem { subject: :hold, id: "H", .. }
  expect standing(records, "R", "2012-01-02") == :may_go(date("2007-01-02"))
}

test "a hold that copies a misspelling from a corrected event is refused" {
  correction =
    each(ended("E2", "contract:mill", "2010-01-01", "E1"), ended("E2", "contract:mil", "", "E1"))
  records = office(
    [record("R", "", "tax", "contract:mill", "2000-01-01")],
    [ended("E1", "contract:mil", "2010-01-01"), correction],
    [hold("H", :matter(matter("contract:mil")), "2020-01-01")],
  )
  expect standing(records, "R", "2021-01-01") fails Problem {
    id: "H",
    fault: :unknown_matter(_),
    ..,
  }
}

// Lists an item's reasons in short, as in "T on R" for schedule T or hold T on item R.
fn reasons(records: Archive, id: Id, on: Str) -> Text {
  told = Assessment.new(records, date(on)).explain(id) else panic("a test has an unknown item")
  of_terms = told.terms.map(reason => match reason.term.basis {
    :schedule(schedule, _, _) => "{schedule.id} on {reason.item}"
    else => "no schedule on {reason.item}"
  })

  (of_terms + told.holds.map(reason => "{reason.freeze.hold} on {reason.item}")).join(", ")
}

test "only the latest terms are named, with all that tie" {
  records = office(
    [
      box("B"),
      record("R1", "B", "tax deals", "contract:a", "2010-05-01"),
      record("R2", "B", "tax", created: "2014-02-28"),
      record("R3", "B", "tax", created: "2014-02-27"),
    ],
    [ended("E", "contract:a", "2020-08-31")],
  )
  on = each("2015-01-01", "2030-01-01")
  expect reasons(records, "R1", on) == "C on R1"
  expect reasons(records, "B", on) == "C on R1, T on R2"
}

test "a hold is named while it's in force, or if it was the last thing to keep the item" {
  records = office([box("B"), record("R", "B", "tax", created: "2000-01-01")], holds: [
    hold("early", :item("R"), "2001-01-01", "2002-01-01"),
    hold("H1", :item("B"), "2010-01-01", "2012-01-01"),
    hold("H2", :category("tax"), "2011-01-01", "2014-01-01"),
  ])
  id = each("B", "R")
  expect reasons(records, id, "2001-06-01") == "T on R, early on R"
  expect reasons(records, id, each("2003-01-01", "2009-01-01")) == "T on R"
  expect reasons(records, id, "2011-06-01") == "H1 on B, H2 on R"
  expect reasons(records, id, "2013-01-01") == "H2 on R"
  expect reasons(records, id, "2015-01-01") == "T on R, H2 on R"
}

test "a category, a matter or a target that's listed twice gives its reason once" {
  target = holds.Target.matter(matter("contract:a"))
  records = office([record("R", "", "deals deals", "contract:a contract:A")], holds: [
    holds.Hold { id: "H", targets: [target, target], placed: date("2020-01-01") },
  ])
  expect reasons(records, "R", "2021-01-01") == "C on R, H on R"
}
