import ./samples { category, permanent, schedule }

fn FilePlan.ids_for(self, id: Id) -> List<Id> { @schedules_for(id).map(found => found.id) }

test "a category inherits the nearest schedules above it, unless it has its own" {
  plan = FilePlan.new(
    [
      category("vat", "tax"),
      category("tax", "finance"),
      category("finance"),
      category("invoices", "finance"),
      category("misc"),
    ],
    [
      permanent("F", "finance"),
      schedule("T1", "tax", "1 year", "created"),
      schedule("T2", "tax", "2 years", "audit closed"),
    ],
  )
  expect plan.ids_for("finance") == ["F"] and plan.ids_for("invoices") == ["F"]
  expect plan.ids_for("tax") == ["T1", "T2"] and plan.ids_for("vat") == ["T1", "T2"]
  expect plan.ids_for("misc").is_empty()
}

test "a schedule needs an id of its own, and a category that exists" {
  expect FilePlan.new([category("a")], [permanent("S", "a"), permanent("S", "a")]) fails Problem {
    subject: :schedule,
    fault: :listed_twice,
    ..,
  }

  expect FilePlan.new([category("a")], [permanent("S", "b")]) fails Problem {
    id: "S",
    fault: :unknown(:category, "b"),
    ..,
  }
}

test "a trigger is creation, or a kind of matter and an action" {
  expect Trigger.read(" Created") == :created
  expect Trigger.read("Loan  paid off") is some(:event(kind, action))
    and "{kind}|{action}" == "loan|paid off"
  expect Trigger.read(each("", "ended", "contract:acme ended")) is none
}
