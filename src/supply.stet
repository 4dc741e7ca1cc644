// How far the counted boxes and the orders go. Think of the boxes that sales call for as numbered
// from 0, in the order of their days. The stock and each order then meet one run of those calls, so
// nothing has to go through the days one by one.
import json { Json }
import time { Date }
import ./fields { Code, Day, Days }
import ./recipe_changes { horizon }
import ./spans { Span }
import ./stock { Boxes, Stock }

pub const largest_order = 1_000_000_000_000

pub type OrderSize = Int where 1 <= it <= largest_order

// Printed boxes that are in hand from the start of `arrives_on`.
pub data Order is Json { boxes: OrderSize, arrives_on: Day }

pub data OrderUse is Json {
  id: Code,
  arrives_on: Day,
  boxes: OrderSize,
  used: Boxes,
  stranded: Boxes,
}

// `most_boxes` is the largest order that could arrive on that day without stranding any more boxes.
pub data NextOrder is Json { order_by: Date, arrives_on: Date, most_boxes: OrderSize }

pub data Outlook { orders: List<OrderUse>, runs_out_on: Date?, next_order: NextOrder? }

pub Outlook is Json { writes_null = true }

// Returns how many boxes sales call for from the count until `day` begins.
fn calls_before(stock: Stock, windows: [Span], day: Int) -> Int {
  counted = stock.counted_on.day_number()
  days = windows.sum(window => max(min(window.last + 1, day) - max(window.first, counted), 0))
  days * stock.sales_per_week / 7
}

// The boxes of the stock or of one order, which meet the calls from number `first` on.
data Run { first: Int, boxes: Boxes }

// Returns how many of its boxes have been used once there have been that many calls.
fn Run.used_by(self, calls: Int) -> Boxes { (calls - @first).clamp(0, @boxes) }

// Returns the orders that aren't part of the count, in the order of use.
fn in_order_of_use(stock: Stock, orders: [(Code, Order)]) -> List<(Code, Order)> {
  orders
    .filter(((_, order)) => order.arrives_on > stock.counted_on)
    .sorted_by(((id, order)) => (order.arrives_on, id[..]))
}

// Returns the stock's run, and then each order's. One starts when its boxes have arrived and the
// earlier ones are gone.
fn line_up(stock: Stock, windows: [Span], coming: [(Code, Order)]) -> List<Run> {
  var runs: List<Run> = [Run { first: 0, boxes: stock.boxes }]
  for at, (_, order) in coming {
    on_arrival = calls_before(stock, windows, order.arrives_on.day_number())
    runs.push(Run { first: max(runs[at].first + runs[at].boxes, on_arrival), boxes: order.boxes })
  }

  runs
}

// Returns how many of the calls before `day` get no box.
fn missed_before(stock: Stock, windows: [Span], runs: [Run], day: Int) -> Int {
  calls = calls_before(stock, windows, day)
  calls - runs.sum(run => run.used_by(calls))
}

// Returns the first day from `from` on that misses a call. It halves the days that are left, since
// they may be centuries.
fn first_short_day(stock: Stock, windows: [Span], runs: [Run], from: Int) -> Int? {
  missed = missed_before(stock, windows, runs, from)
  var first = from, end = horizon + 1
  if missed_before(stock, windows, runs, end) == missed { return none }
  while first + 1 < end {
    middle = first + (end - first) / 2
    if missed_before(stock, windows, runs, middle) == missed {
      first = middle
    } else {
      end = middle
    }
  }

  first
}

// Each call that's missed from an order's day on has room for one more box, whether that comes from
// the order itself or from a later one that it holds back.
fn next_order(stock: Stock, windows: [Span], runs: [Run], print_days: Days, on: Day) -> NextOrder? {
  earliest = max(on.day_number() + print_days, stock.counted_on.day_number() + 1)
  day = try first_short_day(stock, windows, runs, earliest)
  room = missed_before(stock, windows, runs, horizon + 1) - missed_before(stock, windows, runs, day)
  NextOrder {
    order_by: Date.from_day_number(day - print_days),
    arrives_on: Date.from_day_number(day),
    most_boxes: min(room, largest_order),
  }
}

// `windows` has the days on which boxes may be filled, and `orders` has each order with its id.
pub fn outlook(
  stock: Stock,
  windows: [Span],
  orders: [(Code, Order)],
  print_days: Days,
  on: Day,
) -> Outlook {
  coming = in_order_of_use(stock, orders)
  runs = line_up(stock, windows, coming)
  all_calls = calls_before(stock, windows, horizon + 1)
  uses = List.filled_by(coming.size, at => {
    (id, order) = coming[at]
    used = runs[at + 1].used_by(all_calls)
    OrderUse {
      id,
      arrives_on: order.arrives_on,
      boxes: order.boxes,
      used,
      stranded: order.boxes - used,
    }
  })

  runs_out = first_short_day(stock, windows, runs, on.day_number())
  Outlook {
    orders: uses,
    runs_out_on: runs_out.map(day => Date.from_day_number(day)),
    next_order: next_order(stock, windows, runs, print_days, on),
  }
}
