import ./model { Offset, Short, World, on_day }
import ./samples { date, days }

// Sales call for 10 boxes a day, and 100 were counted on 2027-03-01.
fn outlook_for(windows: [Span], orders: [(Code, Int, Str)]) -> Outlook {
  counted = Stock { boxes: 100, counted_on: date("2027-03-01"), sales_per_week: 70 }
  placed = orders.map(((id, boxes, day)) => (id, Order { boxes, arrives_on: date(day) }))
  outlook(counted, windows, placed, 20, 1, date("2027-03-01"))
}

test "the sales that were missed before an order arrived aren't made up" {
  found = outlook_for([days("2027-03-01", "2027-03-31")], [("a", 500, "2027-03-22")])
  expect found.orders.map(it => (it.used, it.stranded)) == [(100, 400)]
}

test "an order that arrives by the day of the count is part of it" {
  orders: List<(Code, Int, Str)> = [
    ("a", 5, "2027-03-02"),
    ("b", 5, "2027-03-01"),
    ("c", 5, "1900-01-01"),
  ]
  expect outlook_for([days("2027-03-01", "2027-03-31")], orders).orders.map(it => it.id) == ["a"]
}

test "a day that an order only partly serves is short" {
  found = outlook_for([days("2027-03-01", "2027-03-31")], [("a", 115, "2027-03-11")])
  expect found.runs_out_on == date("2027-03-22") and found.next_order?.most_boxes == 95
}

test "the largest numbers fit, at both ends of the calendar" {
  (first, last) = (date("1900-01-01"), date("2999-12-31"))
  counted = Stock { boxes: largest_order, counted_on: first, sales_per_week: largest_order }
  windows = [days("1900-01-01", "2999-12-31")]
  orders: List<(Code, Order)> =
    List.filled_by(200, id => ("{id}", Order { boxes: largest_order, arrives_on: last }))

  early = outlook(counted, windows, orders, 3_650, 1, first)
  expect early.runs_out_on == date("1900-01-08") and early.next_order?.most_boxes == largest_order
  expect early.orders.sum(it => it.used) == 142_857_142_857
  expect outlook(counted, windows, [], 0, 1, last).next_order?.arrives_on == last
  expect outlook(counted, windows, [], 3_650, 1, last).next_order is none
}

test "the advice is the most whole pallets that hold up to a trillion boxes" {
  first = date("1900-01-01")
  counted = Stock { boxes: 0, counted_on: first, sales_per_week: largest_order }
  for (size, boxes, pallets) in [
    (7, 999_999_999_999, 142_857_142_857),
    (999_999, 999_999_999_999, 1_000_001),
  ] {
    advice = outlook(counted, [days("1900-01-01", "2999-12-31")], [], 0, size, first).next_order
    expect advice?.most_boxes == boxes and advice?.pallets == pallets
  }
}

// A world's own evidence seldom allows much filling, so this takes the days as they're given.
type Calendar = List<Bool> where it.size <= model.last_day

fn windows_of(calendar: Calendar) -> List<Span> {
  open = List.filled_by(calendar.size, day => day).filter(day => calendar[day])
  spans.union(open.map(day => on_day(day).day_number()).map(it => Span { first: it, last: it }))
}

// A world's stock often outlasts its sales, so this may leave less of it.
fn with_less_stock(world: World, quarterings: Short) -> World {
  World { ..world, boxes: world.boxes >> (2 * quarterings) }
}

test "an outlook agrees with handing out the boxes one by one" (
  drawn: World,
  quarterings: Short,
  calendar: Calendar,
  today: Offset,
) {
  world = with_less_stock(drawn, quarterings)
  (counted, windows, on) = (world.stock(), windows_of(calendar), on_day(today))
  for size in [1, world.boxes_per_pallet] {
    expect outlook(counted, windows, world.placed(), world.lead.0, size, on)
      == World { ..world, boxes_per_pallet: size }.outlook(day => calendar.get(day) == true, today)
  }
}

test "ordering what's advised strands nothing, whatever its id, and one more pallet would" (
  drawn: World,
  quarterings: Short,
  calendar: Calendar,
  today: Offset,
) {
  world = with_less_stock(drawn, quarterings)
  (counted, windows, on) = (world.stock(), windows_of(calendar), on_day(today))
  size = each(1, world.boxes_per_pallet)
  before = outlook(counted, windows, world.placed(), world.lead.0, size, on)
  advice = before.next_order else return
  id: Code = each("a", "po-7a", "z")
  for more in 0..=1 {
    added = Order { boxes: (advice.pallets + more) * size, arrives_on: advice.arrives_on }
    after = outlook(counted, windows, world.placed() + [(id, added)], world.lead.0, size, on).orders
    newly_stranded = after.sum(it => it.stranded) - before.orders.sum(it => it.stranded)
    expect more <= newly_stranded <= more * size
    if more == 0 { expect after.filter(it => it.id != id) == before.orders }
  }
}
