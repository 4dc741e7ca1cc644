// How many printed boxes will be used, and how many will be stranded.
part proofs/stock

import json { Json }
import ./fields { Day }
import ./spans { Span, are_apart, horizon, is_in_any }

pub type Boxes = Int where 0 <= it <= 1_000_000_000_000

// Printed boxes that were still empty as `counted_on` began.
pub data Stock is Json { boxes: Boxes, counted_on: Day, sales_per_week: Boxes }

pub data Projection is Json { boxes: Boxes, used: Boxes, stranded: Boxes }

// What would sell on the days of these windows from the count on, in sevenths of a box.
pub spec fn sevenths_sold(stock: Stock, windows: [Span]) -> Int {
  stock.sales_per_week * windows.sum(
    window => max(window.last - max(window.first, stock.counted_on.day_number()) + 1, 0)
  )
}

// The number of days from the count on when boxes may be filled.
pub spec fn filling_days(stock: Stock, can_fill: fn(Int) -> Bool) -> Int {
  range_list(stock.counted_on.day_number(), horizon + 1).count(can_fill)
}

// The used boxes are the whole ones that sell in that many days, up to the stock. The rest are
// stranded.
pub spec fn Projection.is_right_for(self, stock: Stock, days: Int) -> Bool {
  @boxes == stock.boxes
    and @used + @stranded == stock.boxes
    and @used == min(stock.sales_per_week * days / 7, stock.boxes)
}

// Boxes are filled as fast as they sell, on the days of `windows`, and wait on the others.
pub fn project(stock: Stock, windows: [Span]) -> Projection {
  claim result.boxes == stock.boxes and result.used + result.stranded == stock.boxes

  // No box is counted as used that wouldn't sell, and none is stranded that would.
  claim 7 * result.used <= sevenths_sold(stock, windows)
  claim if result.stranded > 0 { sevenths_sold(stock, windows) < 7 * (result.used + 1) }

  // Adding up the windows counts each of their days once.
  claim if are_apart(windows) and every window in windows { window.last <= horizon } {
    result.is_right_for(stock, filling_days(stock, day => is_in_any(windows, day)))
  } by {
    windows_add_up(windows, stock.counted_on.day_number(), horizon + 1)
  }

  counted = stock.counted_on.day_number()
  days = windows.sum(window => max(window.last + 1 - max(window.first, counted), 0))
  used = min(days * stock.sales_per_week / 7, stock.boxes)
  Projection { boxes: stock.boxes, used, stranded: stock.boxes - used }
}
