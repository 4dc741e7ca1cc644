import ./samples { backing, days }

fn case_of(claim_ids: [Code], supports: [Support]) -> Case {
  claims = claim_ids.map(id => PrintedClaim { id, study_days: 0, supports: copy supports })
  Case { claims, market: "us" }
}

fn open_in_2027(case: Case, life: Size) -> List<Span> {
  period = Period { recipe: "powder", days: days("2027-01-01", "2027-12-31") }
  spans.gaps(period.days, stops_in(case, period, life))
}

test "the last box leaves the shelf on the last day of its evidence" {
  case = case_of(["twice"], [backing("twice", "powder", "2026-01-01", "2027-06-30")])
  expect open_in_2027(case, 0) == [days("2027-01-01", "2027-06-30")]
  expect open_in_2027(case, 30) == [days("2027-01-01", "2027-05-31")]
}

test "a lapse after the period still stops its last boxes" {
  case = case_of(["twice"], [backing("twice", "powder", "2026-01-01", "2028-01-10")])
  expect open_in_2027(case, 10) == [days("2027-01-01", "2027-12-31")]
  expect open_in_2027(case, 11) == [days("2027-01-01", "2027-12-30")]
}

test "every claim needs evidence" {
  supports = [
    backing("twice", "powder", "2026-01-01", "2027-06-30"),
    backing("gentle", "powder", "2027-03-01", "2029-01-01"),
  ]

  expect open_in_2027(case_of(["twice", "gentle"], supports), 0)
    == [days("2027-03-01", "2027-06-30")]
  expect open_in_2027(case_of(["twice", "green"], supports), 0).is_empty()
}

test "one day between two studies stops every box that would be out on that day" {
  supports = [
    backing("twice", "powder", "2026-01-01", "2027-06-29"),
    backing("twice", "powder", "2027-07-01", "2029-01-01"),
  ]

  expect open_in_2027(case_of(["twice"], supports), 29)
    == [days("2027-01-01", "2027-05-31"), days("2027-07-01", "2027-12-31")]
}
