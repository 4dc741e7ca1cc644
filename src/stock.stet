// How many printed boxes will be used, and how many will be stranded.
import json { Json }
import ./fields { Day }
import ./spans { Span }

pub type Boxes = Int where 0 <= it <= 1_000_000_000_000

// Printed boxes that were still empty as `counted_on` began.
pub data Stock is Json { boxes: Boxes, counted_on: Day, sales_per_week: Boxes }

pub data Projection is Json { boxes: Boxes, used: Boxes, stranded: Boxes }

// What would sell on the days of these windows from the count on, in sevenths of a box.
pub spec fn sevenths_sold(stock: Stock, windows: [Span]) -> Int {
  stock.sales_per_week * windows.sum(
    window => max(window.last - max(window.first, stock.counted_on.day_number()) + 1, 0)
  )
}

// Boxes are filled as fast as they sell, on the days of `windows`, and wait on the others.
pub fn project(stock: Stock, windows: [Span]) -> Projection {
  claim result.boxes == stock.boxes and result.used + result.stranded == stock.boxes

  // No box is counted as used that wouldn't sell, and none is stranded that would.
  claim 7 * result.used <= sevenths_sold(stock, windows)
  claim if result.stranded > 0 { sevenths_sold(stock, windows) < 7 * (result.used + 1) }

  counted = stock.counted_on.day_number()
  days = windows.sum(window => max(window.last + 1 - max(window.first, counted), 0))
  used = min(days * stock.sales_per_week / 7, stock.boxes)
  Projection { boxes: stock.boxes, used, stranded: stock.boxes - used }
}
