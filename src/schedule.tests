import ./samples { backing, change, days, package }
import ./evidence

fn reformulated(supports: [evidence.Support]) -> Package {
  package([change("2027-01-01", "old"), change("2027-06-01", "new")], supports)
}

test "filling and shipping end in time for the shelf" {
  box = package(
    [change("2027-01-01", "old")],
    [backing("twice", "old", "2026-01-01", "2027-12-31")],
  )
  expect box.fill_windows() == [days("2027-01-01", "2027-09-22")]
  expect box.ship_windows("old") == [days("2027-01-01", "2027-09-27")]
}

test "a change to an untested recipe stops the filling, but old boxes can still be shipped" {
  box = reformulated([backing("twice", "old", "2026-01-01", "2027-12-31")])
  expect box.fill_windows() == [days("2027-01-01", "2027-05-31")]
  expect box.ship_windows("old") == [days("2027-01-01", "2027-09-27")]
  expect box.ship_windows("new").is_empty()
}

test "filling goes on through a change to a tested recipe" {
  box = reformulated([
    backing("twice", "old", "2026-01-01", "2027-12-31"),
    backing("twice", "new", "2027-06-01", "2028-12-31"),
  ])

  expect box.fill_windows() == [days("2027-01-01", "2028-09-22")]
}

test "the new recipe's study doesn't carry the old recipe's boxes through their shelf time" {
  box = reformulated([
    backing("twice", "old", "2026-01-01", "2027-05-31"),
    backing("twice", "new", "2027-06-01", "2028-12-31"),
  ])

  expect box.fill_windows() == [days("2027-01-01", "2027-02-20"), days("2027-06-01", "2028-09-22")]
}
