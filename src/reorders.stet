// The next orders of all designs and markets in one list, by when they must be placed.
import format { Flat }
import json { Json }
import time { Date }
import ./agenda { Position }
import ./fields { Code, Day }
import ./gather
import ./records { Page, PageSize }
import ./state { Listing, ListingKey, State }
import ./supply { NextOrder }

pub data Reorder is Json { design: Code, market: Code, runs_out_on: Date, order: Flat<NextOrder> }

// Returns none if the listing's plan has no next order.
fn reorder_for(state: State, key: ListingKey, listing: Listing, on: Day) -> Reorder? {
  outlook = gather.outlook_for(state, key, listing, on)
  order = try outlook.next_order
  runs_out_on = outlook.runs_out_on else panic("the next order arrives on a short day")
  Reorder { design: key.0, market: key.1, runs_out_on, order: Flat(order) }
}

fn ranked(state: State, on: Day) -> List<Reorder> {
  var found = List<Reorder>()
  for row in state.listings.all() {
    if reorder_for(state, row.key(), row.value(), on) is some(reorder) { found.push(reorder) }
  }

  found.sort_by(it => (it.order.value.order_by, it.design[..], it.market[..]))
  found
}

// Returns the reorders from position `start` on, and where the next page starts if there's one.
pub fn page(state: State, on: Day, start: Position, limit: PageSize) -> Page<Reorder> {
  all = ranked(state, on)
  end = start + limit
  items = all[min(start, all.size)..min(end, all.size)]
  Page { items: copy items, next: if all.size > end { "{end}" } else { none } }
}
