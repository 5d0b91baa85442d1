import ./samples { box, date, office, record }

test "a container's retention is that of its latest record" {
  linked = office([
    box("B"),
    record("R1", "B", "tax", created: "2012-01-01"),
    record("R2", "B", "tax", created: "2010-01-01"),
  ])
  expect linked.own_terms[0].is_empty()
  expect linked.retention.highest[0] == date("2019-01-01").day_number()
}

test "an empty container has a term with no end" {
  expect office([box("B")]).own_terms[0] == [Term { basis: :empty_container, end: :undetermined }]
}

test "a record can't be filed under an unknown category" {
  expect office([record("R", "", "tax taxes")]) fails Problem {
    id: "R",
    fault: :unknown(:category, "taxes"),
    ..,
  }
}
