import ./holds { Hold, HoldRegister }
import ./samples { box, category, date, hold, matter, permanent, record }

fn sample_plan() -> FilePlan {
  FilePlan.new(
    [category("finance"), category("tax", "finance"), category("vat", "tax"), category("staff")],
    [permanent("T", "tax")],
  )
}

// Lists the holds that were the last to select an item, as of 2025-01-01.
fn last_holds(item: Item, listed: [Hold]) -> List<Id> {
  plan = sample_plan()
  indexed = HoldIndex.new(HoldRegister.new(listed).freezes, plan, date("2025-01-01"))
  indexed.lasting_to(item, plan, indexed.last_day(item, plan)).map(freeze => freeze.hold)
}

fn holds_on(item: Item) -> List<Id> {
  last_holds(item, [
    hold("by-item", :item("B"), "2020-01-01"),
    hold("by-category", :category("finance"), "2020-01-01"),
    hold("by-matter", :matter(matter("job:ann")), "2020-01-01"),
  ])
}

test "a hold selects by item, by category or by matter" {
  expect holds_on(box("B")) == ["by-item"]
  expect holds_on(record("R", "", "staff", "job:bo job:ann")) == ["by-matter"]
  expect holds_on(record("R", "", "staff", "job:bo")).is_empty()
}

test "a category's hold reaches past one that has its own schedule" {
  expect holds_on(record("R", "", "staff vat")) == ["by-category"]
}

test "a hold selects a record once, though it's filed under two of the held categories" {
  expect holds_on(record("R", "", "tax vat")) == ["by-category"]
}

test "only the holds that lasted longest are found, on whichever category they are" {
  expect last_holds(record("R", "", "vat"), [
    hold("old", :category("finance"), "2020-01-01", "2021-01-01"),
    hold("top", :category("finance"), "2020-01-01", "2023-01-01"),
    hold("between", :category("tax"), "2020-01-01", "2022-01-01"),
    hold("own", :category("vat"), "2022-01-01", "2023-01-01"),
    hold("to-come", :category("vat"), "2026-01-01"),
  ]) == ["own", "top"]
}
