// How many printed boxes will be used, and how many will be stranded.
import json { Json }
import ./fields { Day }
import ./spans { Span, are_windows, horizon, is_in_any }

pub type Boxes = Int where 0 <= it <= 1_000_000_000_000

// Printed boxes that were still empty as `counted_on` began.
pub data Stock is Json { boxes: Boxes, counted_on: Day, sales_per_week: Boxes }

pub data Projection is Json { boxes: Boxes, used: Boxes, stranded: Boxes }

// The number of days from the count on when boxes may be filled.
pub spec fn filling_days(stock: Stock, can_fill: fn(Int) -> Bool) -> Int {
  range_list(stock.counted_on.day_number(), horizon + 1).count(can_fill)
}

// The used boxes are the whole ones that sell in that many days, up to the stock. The rest are
// stranded.
pub spec fn Projection.is_right_for(self, stock: Stock, days: Int) -> Bool {
  @boxes == stock.boxes
    and @used + @stranded == stock.boxes
    and @used == min(stock.sales_per_week * days / 7, stock.boxes)
}

// Boxes are filled as fast as they sell, on the days of `windows`, and wait on the others.
pub fn project(stock: Stock, windows: [Span]) -> Projection {
  proved require are_windows(windows)
  claim result.is_right_for(stock, filling_days(stock, day => is_in_any(windows, day)))

  days = spans.count_days(windows, stock.counted_on.day_number(), horizon + 1)
  used = min(days * stock.sales_per_week / 7, stock.boxes)
  Projection { boxes: stock.boxes, used, stranded: stock.boxes - used }
}
