// The next orders of all designs and markets in one list, by when they must be placed.
import format { Flat }
import json { Json }
import time { Date }
import ./agenda { Position }
import ./fields { Code, Day }
import ./gather
import ./promises { offer_for }
import ./records { Page, PageSize }
import ./state { Listing, ListingKey, State }
import ./supply { NextOrder, Outlook }

pub data Reorder is Json { design: Code, market: Code, runs_out_on: Date, order: Flat<NextOrder> }

spec fn Reorder.key(self) -> ListingKey { (@design, @market) }

spec fn is_outlook_of(state: State, key: ListingKey, on: Day, outlook: Outlook) -> Bool {
  state.listings.row(key) is some(listing)
    and offer_for(state, key, listing) is some(offer)
    and promises.is_right_outlook(state, offer, outlook, on.day_number())
}

// It says what a right plan says, for the stored listing that it names.
spec fn Reorder.is_right(self, state: State, on: Day) -> Bool {
  opaque
  any outlook: Outlook {
    is_outlook_of(state, @key(), on, outlook)
      and outlook.runs_out_on == @runs_out_on
      and outlook.next_order == @order.value
  }
}

spec fn needs_no_order(state: State, key: ListingKey, on: Day) -> Bool {
  opaque
  any outlook: Outlook {
    is_outlook_of(state, key, on, outlook) and outlook.next_order is none
  }
}

// The list is in order with no repeats, its items are right, and it leaves out no next order.
spec fn is_right_list(all: [Reorder], state: State, on: Day) -> Bool {
  (every j in 0..all.size {
    every i in 0..j {
      (all[i].order.value.order_by, all[i].design, all[i].market)
        < (all[j].order.value.order_by, all[j].design, all[j].market)
    }
  })
    and all.all_distinct(reorder => reorder.key())
    and (every reorder in all { reorder.is_right(state, on) })
    and every key: ListingKey {
      state.listings.row(key) is none
        or needs_no_order(state, key, on)
        or any reorder in all { reorder.key() == key }
    }
}

// Returns none if the listing's plan has no next order.
fn reorder_for(state: State, key: ListingKey, listing: Listing, on: Day) -> Reorder? {
  proved require state.listings.row(key) == listing

  claim if result is some(reorder) {
    reorder.key() == key and reorder.is_right(state, on)
  } else {
    needs_no_order(state, key, on)
  }

  outlook = gather.outlook_for(state, key, listing, on)
  order = try outlook.next_order
  runs_out_on = outlook.runs_out_on else panic("the next order arrives on a short day")
  Reorder { design: key.0, market: key.1, runs_out_on, order: Flat(order) }
}

fn ranked(state: State, on: Day) -> List<Reorder> {
  claim is_right_list(result, state, on)

  var found = List<Reorder>()
  for row in state.listings.all() {
    invariant found.all_distinct(reorder => reorder.key())
    invariant every reorder in found {
      reorder.is_right(state, on) and _rest.rows_left().get(reorder.key()) is none
    }

    invariant every key: ListingKey {
      state.listings.row(key) is none
        or _rest.rows_left().get(key) is not none
        or needs_no_order(state, key, on)
        or any reorder in found { reorder.key() == key }
    }

    if reorder_for(state, row.key(), row.value(), on) is some(reorder) { found.push(reorder) }
  }

  found.sort_by(it => (it.order.value.order_by, it.design[..], it.market[..]))
  found
}

// Returns the reorders from position `start` on, and where the next page starts if there's one.
pub fn page(state: State, on: Day, start: Position, limit: PageSize) -> Page<Reorder> {
  spec whole = ranked(state, on)
  claim is_right_list(whole, state, on)
  claim result.items == whole[min(start, whole.size)..min(start + limit, whole.size)]
  claim if whole.size > start + limit {
    result.next is some(next) and next == signed_decimal(start + limit)
  } else {
    result.next is none
  }

  all = ranked(state, on)
  end = start + limit
  items = all[min(start, all.size)..min(end, all.size)]
  Page { items: copy items, next: if all.size > end { "{end}" } else { none } }
}
