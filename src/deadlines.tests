import ./samples { backing, change, date, day, package }

fn expiring() -> Package {
  package([change("2027-01-01", "old")], [backing("twice", "old", "2026-01-01", "2027-12-31")])
}

test "a deadline counts back through the shelf, the printer and the study" {
  expected = Deadline {
    claim_id: "twice",
    recipe: "old",
    needed_from: date("2028-01-01"),
    needed_through: none,
    filling_stops_on: date("2027-09-23"),
    due_on: date("2027-09-03"),
    start_by: date("2027-07-05"),
    is_late: false,
  }

  expect outstanding(expiring(), day("2027-07-05")) == [expected]
  expect outstanding(expiring(), day("2027-07-06")) == [Deadline { ..expected, is_late: true }]
}

test "a recipe change needs a study for the new recipe, and ends the need for the old one" {
  box = Package {
    ..expiring(),
    changes: [change("2027-01-01", "old"), change("2027-06-01", "new")],
  }

  found = outstanding(box, day("2027-03-01"))
  expect found.map(it => (it.recipe, it.filling_stops_on)) == [("new", date("2027-06-01"))]
}

test "a retired recipe needs evidence until its last box leaves the shelf" {
  box = package(
    [change("2027-01-01", "old"), change("2027-06-01", "new")],
    [
      backing("twice", "old", "2026-01-01", "2027-07-31"),
      backing("twice", "new", "2027-06-01", "2030-12-31"),
    ],
  )

  found = outstanding(box, day("2027-09-08"))
  expect found.map(it => it.needed_through) == [some(date("2027-09-08")), none]
  expect outstanding(box, day("2027-09-09")).map(it => it.recipe) == ["new"]
}

test "a lapse has one deadline, however often the product lists its recipe" {
  between = each("old", "new")
  changes: recipe_changes.Changes = [
    change("2027-01-01", "old"),
    change("2027-10-01", between),
    change("2027-11-01", "old"),
  ]

  found = outstanding(Package { ..expiring(), changes }, day("2027-08-01"))
  expect found.filter(it => it.recipe == "old") == outstanding(expiring(), day("2027-08-01"))
}
