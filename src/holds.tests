import ./samples { date, hold }

test "a hold is in force on its first day and its last" {
  freeze = Freeze {
    hold: "H",
    target: :item("B"),
    placed: date("2020-01-10"),
    lifted: date("2020-01-20"),
  }

  expect freeze.last_day_by(date("2020-01-09")) == no_rank
  expect freeze.last_day_by(date("2020-01-10")) == date("2020-01-10").day_number()
  expect freeze.last_day_by(date(each("2020-01-20", "2020-01-21")))
    == date("2020-01-20").day_number()
}

test "a hold that could never freeze anything is refused" {
  good = hold("H", :item("B"), "2020-01-10")
  expect HoldRegister.new([good, good]) fails Problem { fault: :listed_twice, .. }
  expect HoldRegister.new([Hold { ..good, targets: [] }]) fails Problem {
    fault: :selects_nothing,
    ..,
  }

  expect HoldRegister.new([Hold { ..good, lifted: date("2020-01-09") }]) fails Problem {
    fault: :lifted_before_placed,
    ..,
  }
}
