import ./samples { backing, change, date, package }

// There's no evidence in the second half of 2027.
fn plan_with_a_gap(on: Str) -> Plan {
  supports = [
    backing("twice", "old", "2027-01-01", "2027-06-30"),
    backing("twice", "old", "2028-01-01", "2028-06-30"),
  ]

  counted = Stock { boxes: 2_000, counted_on: date("2027-03-01"), sales_per_week: 70 }
  make(package([change("2027-01-01", "old")], supports), counted, date(on))
}

test "the last dates are those before a gap, and stock may wait through it" {
  found = plan_with_a_gap("2027-03-22")
  expect found.is_usable and found.can_fill
  expect found.filling == FillWindow {
    last_print: date("2027-03-02"),
    first_fill: date("2027-01-01"),
    last_fill: date("2027-03-22"),
  }

  expect found.shipping.map(it => it.last_ship) == [date("2027-03-27")]
  expect found.stock == Projection { boxes: 2_000, used: 220 + 820, stranded: 960 }
}

test "once a window has closed, a plan shows the next" {
  found = plan_with_a_gap("2027-03-23")
  expect found.is_usable and not found.can_fill
  expect found.filling?.first_fill == date("2028-01-01")
  expect not plan_with_a_gap("2027-07-01").is_usable
}

test "after the last window, a plan shows the dates that have passed" {
  found = plan_with_a_gap("2999-12-31")
  expect not found.is_usable and found.filling?.last_fill == date("2028-03-22")
}

test "a design isn't usable before its product has a recipe" {
  found = plan_with_a_gap("1900-01-01")
  expect found.recipe is none and not found.is_usable and not found.can_fill
}

test "the longest lead times work at both ends of the calendar" {
  lead = schedule.Lead { print_days: 3_650, fill_days: 3_650, ship_days: 3_650, shelf_days: 3_650 }
  supports = [backing("twice", "old", "1900-01-02", "2999-12-31")]
  box = Package { ..package([change("1900-01-01", "old")], supports), lead }
  counted = Stock { boxes: 1, counted_on: date("2999-12-31"), sales_per_week: 7 }
  found = make(box, counted, date("1900-01-01"))
  expect found.deadlines.map(it => it.needed_from) == [date("1900-01-01"), date("3000-01-01")]
  expect found.stock.stranded == 1
}
