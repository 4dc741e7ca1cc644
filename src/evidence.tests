import ./samples { backing, days, study }

fn twice_in_us() -> Subject {
  Subject { claim_id: "twice", market: "us", recipe: "powder-1" }
}

test "a study supports only a recipe that it covers" {
  expect support(twice_in_us(), study("powder-1", "2027-01-01", "2027-12-31")) is not none
  expect support(twice_in_us(), study("powder-10", "2027-01-01", "2027-12-31")) is none
}

test "a lapse runs from the day after one study to the day before the next" {
  supports = [
    backing("twice", "powder-1", "2027-07-01", "2028-06-30"),
    backing("twice", "powder-1", "2026-01-01", "2027-03-31"),
  ]

  year = days("2027-01-01", "2027-12-31")
  expect lapses(supports, twice_in_us(), year) == [days("2027-04-01", "2027-06-30")]
}

test "evidence for another claim, market or recipe is no help" {
  supports = [backing("twice", "powder-1", "2020-01-01", "2030-01-01")]
  subject = each(
    Subject { ..twice_in_us(), claim_id: "gentle" },
    Subject { ..twice_in_us(), market: "ca" },
    Subject { ..twice_in_us(), recipe: "powder-2" },
  )

  year = days("2027-01-01", "2027-12-31")
  expect lapses(supports, subject, year) == [year]
}
