import ./samples { change, date, day, days }

fn reformulated() -> Changes {
  [change("2026-01-01", "powder-1"), change("2027-06-01", "powder-2")]
}

test "a recipe is in force from its day until the day before the next" {
  expect recipe_on(reformulated(), day("2025-12-31")) is none
  expect recipe_on(reformulated(), day("2027-05-31")) == "powder-1"
  expect recipe_on(reformulated(), day("2027-06-01")) == "powder-2"
  expect period(reformulated(), 0).days == days("2026-01-01", "2027-05-31")
  expect period(reformulated(), 1).days == days("2027-06-01", "3000-01-01")
}

test "changes can't be empty, out of order or on the same day" {
  expect Changes.of([]) is none
  expect Changes.of([change("2027-06-01", "b"), change("2026-01-01", "a")]) is none
  expect Changes.of([change("2027-06-01", "b"), change("2027-06-01", "a")]) is none
}

type Offset = Int where 0 <= it <= 9

// Each pair is a day in January and which of two recipes starts on it.
fn in_january(first: (Offset, Bool), rest: [(Offset, Bool)]) -> Changes {
  var starts = ([first] + copy rest).sorted_by(it => it.0)
  starts.dedup_by(it => it.0)
  starts.map(it => change("2027-01-1{it.0}", if it.1 { "a" } else { "b" }))
}

test "the first rewritten day is the one that a walk through the past finds" (
  before: ((Offset, Bool), List<(Offset, Bool)>),
  after: ((Offset, Bool), List<(Offset, Bool)>),
  today: Offset,
) {
  (stored, sent) = (in_january(before.0, before.1), in_january(after.0, after.1))
  past = List.filled_by(today, offset => date("2027-01-1{offset}"))
  expected = past.first_where(it => {
    recipe_on(stored, it.day_number()) is some(had) and recipe_on(sent, it.day_number()) != had
  })

  expect first_rewritten(stored, sent, date("2027-01-1{today}")) == expected
}
