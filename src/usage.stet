// How boxes are used, one day and one pile at a time. Only claims use this module, so keep it apart
// from supply.stet, which it judges.
part proofs/usage, proofs/advice

import ./fields { PalletSize }
import ./spans { horizon }
import ./stock { Boxes, Stock }
import ./supply { NextOrder, OrderSize, OrderUse, Outlook }

// `days` are those on which filling is allowed, from the count on.
pub spec data Sales { per_week: Boxes, days: List<Int> }

pub spec fn sales_for(stock: Stock, can_fill: fn(Int) -> Bool) -> Sales {
  days = range_list(stock.counted_on.day_number(), horizon + 1).filter(can_fill)
  Sales { per_week: stock.sales_per_week, days }
}

// The boxes that the days before this one call for in all.
pub spec fn Sales.before(self, day: Int) -> Int {
  opaque

  claim result >= 0

  @per_week * @days.count(earlier => earlier < day) / 7
}

// The counted boxes or an order's, which are in hand from the start of `day`. A list of piles is in
// the order of use.
pub spec data Pile { day: Int, boxes: Boxes }

pub spec fn are_by_day(piles: [Pile]) -> Bool {
  every j in 0..piles.size {
    every i in 0..j { piles[i].day <= piles[j].day }
  }
}

// What's left of the day's share once it has taken from the first `count` piles.
pub spec fn wanted(sales: Sales, piles: [Pile], count: Int, day: Int) -> Int {
  decreases (count, 0, 0)

  if count <= 0 { return sales.before(day + 1) - sales.before(day) }
  wanted(sales, piles, count - 1, day) - taken(sales, piles, count - 1, day)
}

// What the day takes from the pile at this position.
pub spec fn taken(sales: Sales, piles: [Pile], at: Int, day: Int) -> Int {
  decreases (at, max(day - (piles.get(at)?.day else day), 0), 2)

  pile = piles.get(at) else return 0
  if day < pile.day { return 0 }
  min(wanted(sales, piles, at, day), pile.boxes - used_before(sales, piles, at, day))
}

pub spec fn used_before(sales: Sales, piles: [Pile], at: Int, day: Int) -> Int {
  decreases (at, max(day - (piles.get(at)?.day else day), 0), 1)

  pile = piles.get(at) else return 0
  if day <= pile.day { return 0 }
  used_before(sales, piles, at, day - 1) + taken(sales, piles, at, day - 1)
}

pub spec fn is_short(sales: Sales, piles: [Pile], day: Int) -> Bool {
  wanted(sales, piles, piles.size, day) > 0
}

pub spec fn is_first_short(sales: Sales, piles: [Pile], from: Int, first: Int) -> Bool {
  from <= first
    and is_short(sales, piles, first)
    and every day in from..first { not is_short(sales, piles, day) }
}

pub spec fn is_never_short(sales: Sales, piles: [Pile], from: Int) -> Bool {
  every day: Int { day < from or not is_short(sales, piles, day) }
}

// No day after the horizon allows filling, so what's left then is never used.
pub spec fn stranded(sales: Sales, piles: [Pile], at: Int) -> Int {
  (piles.get(at)?.boxes else 0) - used_before(sales, piles, at, horizon + 1)
}

pub spec fn piles_for(stock: Stock, orders: [OrderUse]) -> [Pile] {
  [Pile { day: stock.counted_on.day_number(), boxes: stock.boxes }]
    + orders.map(order => Pile { day: order.arrives_on.day_number(), boxes: order.boxes })
}

pub spec fn are_in_order_of_use(orders: [OrderUse]) -> Bool {
  every j in 0..orders.size {
    every i in 0..j {
      (orders[i].arrives_on, orders[i].id) < (orders[j].arrives_on, orders[j].id)
    }
  }
}

// Each order's boxes add up, and the stranded ones are those that no day takes.
pub spec fn has_right_uses(sales: Sales, stock: Stock, orders: [OrderUse]) -> Bool {
  every at, order in orders {
    order.used + order.stranded == order.boxes
      and order.stranded == stranded(sales, piles_for(stock, orders), at + 1)
  }
}

spec fn all_stranded(sales: Sales, piles: [Pile]) -> Int {
  range_list(0, piles.size).sum(at => stranded(sales, piles, at))
}

// An order for this day could be used at this position. Among those of its day, its id decides.
spec fn is_place_for(piles: [Pile], at: Int, day: Int) -> Bool {
  0 <= at <= piles.size
    and (every i in 0..at { piles[i].day <= day })
    and every i in at..piles.size { day <= piles[i].day }
}

spec fn with_pile(piles: [Pile], at: Int, added: Pile) -> [Pile] {
  if 0 <= at <= piles.size { piles[..at] + [added] + piles[at..] } else { piles }
}

// An order of whole pallets for that day adds to the stranded boxes just if it has more boxes than
// `most`.
pub spec fn is_most(
  sales: Sales,
  piles: [Pile],
  day: Int,
  boxes_per_pallet: PalletSize,
  most: Int,
) -> Bool {
  opaque
  every boxes: OrderSize {
    every at in 0..=piles.size {
      if boxes % boxes_per_pallet == 0 and is_place_for(piles, at, day) {
        after = with_pile(piles, at, Pile { day, boxes })
        (all_stranded(sales, after) > all_stranded(sales, piles)) == (boxes > most)
      }
    }
  }
}

// The harm: ordering what's advised, and then finding some of it stranded, or more of another pile.
pub spec fn strands_nothing(sales: Sales, piles: [Pile], added: Pile) -> Bool {
  opaque
  every at in 0..=piles.size {
    if is_place_for(piles, at, added.day) {
      after = with_pile(piles, at, added)
      stranded(sales, after, at) == 0 and every i in 0..piles.size {
        stranded(sales, after, if i < at { i } else { i + 1 }) == stranded(sales, piles, i)
      }
    }
  }
}

pub spec fn is_right_next_order(
  sales: Sales,
  piles: [Pile],
  earliest: Int,
  print_days: Int,
  boxes_per_pallet: PalletSize,
  next: NextOrder,
) -> Bool {
  day = next.arrives_on.day_number()
  is_first_short(sales, piles, earliest, day)
    and next.order_by.day_number() + print_days == day
    and next.pallets >= 1
    and next.most_boxes == next.pallets * boxes_per_pallet
    and is_most(sales, piles, day, boxes_per_pallet, next.most_boxes)
    and strands_nothing(sales, piles, Pile { day, boxes: next.most_boxes })
}

// The harm: advising nothing when a pallet could be used. Any order of whole pallets that can still
// arrive would add to the stranded boxes. If they're sold by the box, no day is even short.
pub spec fn is_right_to_advise_none(
  sales: Sales,
  piles: [Pile],
  earliest: Int,
  boxes_per_pallet: PalletSize,
) -> Bool {
  opaque
  (every day in earliest..=horizon { is_most(sales, piles, day, boxes_per_pallet, 0) })
    and if boxes_per_pallet == 1 { is_never_short(sales, piles, earliest) }
}

// It's right for the orders that it lists.
pub spec fn is_right_outlook(
  sales: Sales,
  stock: Stock,
  print_days: Int,
  boxes_per_pallet: PalletSize,
  today: Int,
  found: Outlook,
) -> Bool {
  opaque
  piles = piles_for(stock, found.orders)
  earliest = max(today + print_days, stock.counted_on.day_number() + 1)
  are_by_day(piles)
    and has_right_uses(sales, stock, found.orders)
    and (if found.runs_out_on is some(day) {
      is_first_short(sales, piles, today, day.day_number())
    } else {
      is_never_short(sales, piles, today)
    })
    and if found.next_order is some(next) {
      is_right_next_order(sales, piles, earliest, print_days, boxes_per_pallet, next)
    } else {
      is_right_to_advise_none(sales, piles, earliest, boxes_per_pallet)
    }
}

// The harm: using a box that hasn't arrived, or on a day when filling isn't allowed.
pub proof fn no_box_is_used_out_of_time(sales: Sales, piles: [Pile], at: Int, day: Int) {
  require are_by_day(piles) and 0 <= at < piles.size

  claim taken(sales, piles, at, day) >= 0
  claim if taken(sales, piles, at, day) > 0 { piles[at].day <= day and sales.days.has(day) }

  takes_its_run(sales, piles, at, day)

  // A day without filling calls for no box.
  if not sales.days.has(day) { no_calls(sales, day, day + 1) }
}
