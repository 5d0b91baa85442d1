import ./samples { box, category, date, hold, matter, permanent, record }

fn sample_plan() -> FilePlan {
  FilePlan.new(
    [category("finance"), category("tax", "finance"), category("vat", "tax"), category("staff")],
    [permanent("T", "tax")],
  )
}

fn holds_on(item: Item) -> List<Id> {
  plan = sample_plan()
  register = HoldRegister.new(
    [
      hold("by-item", :item("B"), "2020-01-01"),
      hold("by-category", :category("finance"), "2020-01-01"),
      hold("by-matter", :matter(matter("job:ann")), "2020-01-01"),
    ],
    plan,
  )
  register.selecting(item, plan).map(freeze => freeze.hold)
}

test "a hold selects by item, by category or by matter" {
  expect holds_on(box("B")) == ["by-item"]
  expect holds_on(record("R", "", "staff", "job:bo job:ann")) == ["by-matter"]
  expect holds_on(record("R", "", "staff", "job:bo")).is_empty()
}

test "a category's hold reaches past one that has its own schedule" {
  expect holds_on(record("R", "", "staff vat")) == ["by-category"]
}

test "a hold selects a record once, though it's filed under two of the held categories" {
  expect holds_on(record("R", "", "tax vat")) == ["by-category"]
}

test "a hold is in force on its first day and its last" {
  freeze = Freeze {
    hold: "H",
    target: :item("B"),
    placed: date("2020-01-10"),
    lifted: date("2020-01-20"),
  }

  expect freeze.last_day_by(date("2020-01-09")) == no_rank
  expect freeze.last_day_by(date("2020-01-10")) == date("2020-01-10").day_number()
  expect freeze.last_day_by(date(each("2020-01-20", "2020-01-21")))
    == date("2020-01-20").day_number()
}

test "a hold that could never freeze anything is refused" {
  plan = sample_plan()
  good = hold("H", :item("B"), "2020-01-10")
  expect HoldRegister.new([good, good], plan) fails Problem { fault: :listed_twice, .. }
  expect HoldRegister.new([Hold { ..good, targets: [] }], plan) fails Problem {
    fault: :selects_nothing,
    ..,
  }

  expect HoldRegister.new([Hold { ..good, lifted: date("2020-01-09") }], plan) fails Problem {
    fault: :lifted_before_placed,
    ..,
  }
}
