import ./model { World }
import ./samples { date, days }

// Sales call for 10 boxes a day, and 100 were counted on 2027-03-01.
fn outlook_for(windows: [Span], orders: [(Code, Int, Str)]) -> Outlook {
  counted = Stock { boxes: 100, counted_on: date("2027-03-01"), sales_per_week: 70 }
  placed = orders.map(((id, boxes, day)) => (id, Order { boxes, arrives_on: date(day) }))
  outlook(counted, windows, placed)
}

test "the sales that were missed before an order arrived aren't made up" {
  found = outlook_for([days("2027-03-01", "2027-03-31")], [("a", 500, "2027-03-22")])
  expect found.orders.map(it => (it.used, it.stranded)) == [(100, 400)]
}

test "an order that arrives by the day of the count is part of it" {
  orders: List<(Code, Int, Str)> = [
    ("a", 5, "2027-03-02"),
    ("b", 5, "2027-03-01"),
    ("c", 5, "1900-01-01"),
  ]
  expect outlook_for([days("2027-03-01", "2027-03-31")], orders).orders.map(it => it.id) == ["a"]
}

// A world's own evidence seldom allows much filling, so this takes the days as they're given.
type Calendar = List<Bool> where it.size <= model.last_day

fn windows_of(calendar: Calendar) -> List<Span> {
  open = List.filled_by(calendar.size, day => day).filter(day => calendar[day])
  spans.union(open
    .map(day => model.on_day(day).day_number())
    .map(it => Span { first: it, last: it }))
}

test "an outlook agrees with handing out the boxes one by one" (world: World, calendar: Calendar) {
  expect outlook(world.stock(), windows_of(calendar), world.placed())
    == world.outlook(day => calendar.get(day) == true)
}
