// How far the counted boxes and the orders go. Think of the boxes that sales call for as numbered
// from 0, in the order of their days. The stock and each order then meet one run of those calls, so
// nothing has to go through the days one by one.
part proofs/supply

import json { Json }
import time { Date }
import ./fields { Code, Day, Days, PalletSize }
import ./spans { Span, are_windows, horizon, is_in_any }
import ./stock { Boxes, Stock }
import ./usage { Pile, Sales, are_by_day, is_first_short, is_never_short, missed }

pub const largest_order = 1_000_000_000_000

pub type OrderSize = Int where 1 <= it <= largest_order

// Printed boxes that are in hand from the start of `arrives_on`.
pub data Order is Json { boxes: OrderSize, arrives_on: Day }

pub data OrderUse is Json {
  id: Code,
  arrives_on: Day,
  boxes: OrderSize,
  used: Boxes,
  stranded: Boxes,
}

// The largest order of whole pallets that could arrive on that day without stranding any more
// boxes. `most_boxes` is the number of boxes on them.
pub data NextOrder is Json { order_by: Date, arrives_on: Date, most_boxes: OrderSize, pallets: Int }

pub data Outlook { orders: List<OrderUse>, runs_out_on: Date?, next_order: NextOrder? }

pub Outlook is Json { writes_null = true }

pub spec fn sales_in(stock: Stock, windows: [Span]) -> Sales {
  opaque
  usage.sales_for(stock, day => is_in_any(windows, day))
}

// Returns how many boxes sales call for from the count until `day` begins.
fn calls_before(stock: Stock, windows: [Span], day: Int) -> Int {
  proved require are_windows(windows)
  claim result == sales_in(stock, windows).before(day) by { days_add_up(stock, windows, day) }

  spans.count_days(windows, stock.counted_on.day_number(), day) * stock.sales_per_week / 7
}

// The boxes of the stock or of one order, which meet the calls from number `first` on.
data Run { first: Int, boxes: Boxes }

// Returns how many of its boxes have been used once there have been that many calls.
fn Run.used_by(self, calls: Int) -> Boxes { (calls - @first).clamp(0, @boxes) }

// Returns the orders that aren't part of the count, in the order of use.
fn in_order_of_use(stock: Stock, orders: [(Code, Order)]) -> List<(Code, Order)> {
  claim are_by_day(piles_of(stock, result))
  claim every entry in result { orders.has(entry) and entry.1.arrives_on > stock.counted_on }
  claim every entry in orders { entry.1.arrives_on <= stock.counted_on or result.has(entry) }
  claim if orders.all_distinct(entry => entry.0) {
    every j in 0..result.size {
      every i in 0..j {
        (result[i].1.arrives_on, result[i].0) < (result[j].1.arrives_on, result[j].0)
      }
    }
  }

  orders
    .filter(((_, order)) => order.arrives_on > stock.counted_on)
    .sorted_by(((id, order)) => (order.arrives_on, id[..]))
}

// `runs` has the stock's run, and then each order's.
type Supply { stock: Stock, windows: [Span], runs: List<Run>, piles: ProofOnly<List<Pile>> }
  claim are_windows(@windows) and are_by_day(@piles) and @runs.size == @piles.size
  claim are_runs_of(@runs, sales_in(@stock, @windows), @piles)

spec fn Supply.sales(self) -> Sales { sales_in(@stock, @windows) }

// An order's run starts when its boxes have arrived and the earlier ones are gone.
fn line_up(stock: Stock, windows: [Span], coming: [(Code, Order)]) -> Supply {
  spec piles = piles_of(stock, coming)
  proved require are_windows(windows) and are_by_day(piles)
  claim result.stock == stock and result.windows == windows and result.piles == piles

  proof none_before_count(stock, windows)
  var runs: List<Run> = [Run { first: 0, boxes: stock.boxes }]
  for at, (_, order) in coming {
    invariant runs.size == at + 1 and are_runs_of(runs, sales_in(stock, windows), piles)

    on_arrival = calls_before(stock, windows, order.arrives_on.day_number())
    runs.push(Run { first: max(runs[at].first + runs[at].boxes, on_arrival), boxes: order.boxes })
  }

  Supply { stock, windows, runs, piles: proof_only(piles) }
}

// Returns how many of the calls before `day` get no box.
fn Supply.missed_before(self, day: Int) -> Int {
  claim result == missed(@sales(), @piles, day)

  calls = calls_before(@stock, @windows, day)
  proof runs_add_up(@runs, @sales(), @piles, calls)
  calls - @runs.sum(run => run.used_by(calls))
}

// Returns the first day from `from` on that misses a call. It halves the days that are left, since
// they may be centuries.
fn Supply.first_short_day(self, from: Int) -> Int? {
  claim if result is some(day) {
    is_first_short(@sales(), @piles, from, day) and day <= horizon
  } else {
    is_never_short(@sales(), @piles, from)
  }

  claim missed(@sales(), @piles, result else horizon + 1) == missed(@sales(), @piles, from)

  so_far = @missed_before(from)
  var first = from, end = horizon + 1
  proof misses_end(@stock, @windows, @piles, from)
  if @missed_before(end) == so_far { return none }
  while first + 1 < end {
    invariant from <= first < end <= horizon + 1
    invariant missed(@sales(), @piles, first) == so_far and missed(@sales(), @piles, end) != so_far

    middle = first + (end - first) / 2
    if @missed_before(middle) == so_far { first = middle } else { end = middle }
  }

  proof usage.none_short(@sales(), @piles, from, first)
  proof usage.misses_grow(@sales(), @piles, first, end)
  proof usage.short_if_missed(@sales(), @piles, first)
  first
}

// Each call that's missed from an order's day on has room for one more box, whether that comes from
// the order itself or from a later one that it holds back. A later day has no more room, so if
// a pallet doesn't fit on the first short day, there's no order to advise.
fn Supply.next_order(self, print_days: Days, boxes_per_pallet: PalletSize, on: Day) -> NextOrder? {
  spec from = max(on.day_number() + print_days, @stock.counted_on.day_number() + 1)
  claim if result is some(next) {
    usage.is_right_next_order(@sales(), @piles, from, print_days, boxes_per_pallet, next)
  } else {
    usage.is_right_to_advise_none(@sales(), @piles, from, boxes_per_pallet)
  }

  earliest = max(on.day_number() + print_days, @stock.counted_on.day_number() + 1)
  proof usage.no_pallet_fits(@sales(), @piles, earliest, boxes_per_pallet)
  day = try @first_short_day(earliest)
  room = @missed_before(horizon + 1) - @missed_before(day)
  pallets = min(room, largest_order) / boxes_per_pallet
  proof usage.short_if_missed(@sales(), @piles, day)
  proof usage.misses_grow(@sales(), @piles, day + 1, horizon + 1)
  if pallets == 0 { return none }

  most_boxes = pallets * boxes_per_pallet
  proof usage.room_is_most(@sales(), @piles, day, boxes_per_pallet, most_boxes)
  proof usage.room_is_safe(@sales(), @piles, Pile { day, boxes: most_boxes })
  NextOrder {
    order_by: Date.from_day_number(day - print_days),
    arrives_on: Date.from_day_number(day),
    most_boxes,
    pallets,
  }
}

pub spec fn lists(uses: [OrderUse], stock: Stock, orders: [(Code, Order)]) -> Bool {
  opaque
  usage.are_in_order_of_use(uses)
    and (every use in uses {
      use.arrives_on > stock.counted_on
        and orders.has((use.id, Order { boxes: use.boxes, arrives_on: use.arrives_on }))
    })
    and every entry in orders {
      entry.1.arrives_on <= stock.counted_on or any use in uses { use.id == entry.0 }
    }
}

// `windows` has the days on which boxes may be filled, and `orders` has each order with its id.
pub fn outlook(
  stock: Stock,
  windows: [Span],
  orders: [(Code, Order)],
  print_days: Days,
  boxes_per_pallet: PalletSize,
  on: Day,
) -> Outlook {
  proved require are_windows(windows)
  claim usage.is_right_outlook(
    sales_in(stock, windows),
    stock,
    print_days,
    boxes_per_pallet,
    on.day_number(),
    result,
  )
  claim if orders.all_distinct(entry => entry.0) { lists(result.orders, stock, orders) }

  coming = in_order_of_use(stock, orders)
  supply = line_up(stock, windows, coming)
  all_calls = calls_before(stock, windows, horizon + 1)
  uses = List.filled_by(coming.size, at => {
    (id, order) = coming[at]
    used = supply.runs[at + 1].used_by(all_calls)
    OrderUse {
      id,
      arrives_on: order.arrives_on,
      boxes: order.boxes,
      used,
      stranded: order.boxes - used,
    }
  })

  prove usage.piles_for(stock, uses) == supply.piles
  prove every at in 0..uses.size {
    uses[at].stranded == usage.stranded(supply.sales(), supply.piles, at + 1)
  } by {
    usage.uses_its_run(supply.sales(), supply.piles, at + 1, horizon + 1)
  }

  runs_out = supply.first_short_day(on.day_number())
  Outlook {
    orders: uses,
    runs_out_on: runs_out.map(day => Date.from_day_number(day)),
    next_order: supply.next_order(print_days, boxes_per_pallet, on),
  }
}
