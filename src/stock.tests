import ./samples { date, days }

fn used_and_stranded(boxes: Boxes, sales_per_week: Boxes, windows: [Span]) -> (Int, Int) {
  projection = project(Stock { boxes, counted_on: date("2027-03-01"), sales_per_week }, windows)
  (projection.used, projection.stranded)
}

test "only the days from the count on use boxes" {
  windows = [days("2026-01-01", "2026-06-30"), days("2027-01-01", "2027-03-10")]
  expect used_and_stranded(1_000, 70, windows) == (100, 900)
  expect used_and_stranded(100, 70, windows) == (100, 0)
  expect used_and_stranded(0, 70, windows) == (0, 0)
}

test "boxes wait through a gap, and parts of a box add up across it" {
  windows = [days("2027-03-01", "2027-03-04"), days("2027-05-01", "2027-05-04")]
  expect used_and_stranded(10, 1, windows) == (1, 9)
}

test "everything is stranded without a window, or without sales" {
  expect used_and_stranded(500, 70, []) == (0, 500)
  expect used_and_stranded(500, 0, [days("2027-01-01", "2999-12-31")]) == (0, 500)
}

test "the largest numbers fit" {
  most = 1_000_000_000_000
  stock = Stock { boxes: most, counted_on: date("1900-01-01"), sales_per_week: most }
  expect project(stock, [days("1900-01-01", "2999-12-31")]).stranded == 0
}
