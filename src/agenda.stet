// The deadlines of all designs and markets in one list, by when their studies must start.
part proofs/agenda

import format { Flat }
import json { Json }
import ./deadlines { Deadline }
import ./fields { Code, Day }
import ./gather
import ./promises { offer_for }
import ./records { Page, PageSize }
import ./state { Listing, ListingKey, State }

pub data DeadlineView is Json { design: Code, market: Code, deadline: Flat<Deadline> }

spec fn is_sooner(a: DeadlineView, b: DeadlineView) -> Bool {
  a.deadline.value.start_by < b.deadline.value.start_by
}

// Where a view goes in a list that's in order, which is after any that it ties with.
spec fn place_for(view: DeadlineView, ranked: [DeadlineView]) -> Int {
  claim 0 <= result <= ranked.size

  ranked.find_where(other => is_sooner(view, other)) else ranked.size
}

spec fn by_urgency(views: [DeadlineView]) -> [DeadlineView] {
  claim result.size == views.size

  last = views.last() else return []
  ranked = by_urgency(views[..views.size - 1])
  at = place_for(last, ranked)
  ranked[..at] + [last] + ranked[at..]
}

spec fn top(views: [DeadlineView], count: Int) -> [DeadlineView] {
  views[..max(min(count, views.size), 0)]
}

spec fn is_in_order(views: [DeadlineView]) -> Bool {
  every j in 0..views.size {
    every i in 0..j { not is_sooner(views[j], views[i]) }
  }
}

// It's a real deadline of the stored listing that it names.
spec fn DeadlineView.is_real(self, state: State, on: Day) -> Bool {
  opaque
  state.listings.row((@design, @market)) is some(listing)
    and offer_for(state, (@design, @market), listing) is some(offer)
    and promises.is_real(state, offer, @deadline.value, on.day_number())
}

spec fn deadlines_under(views: [DeadlineView], key: ListingKey) -> [Deadline] {
  views.filter(view => (view.design, view.market) == key).map(view => view.deadline.value)
}

// They have every deadline that this listing needs, under its own design and market.
spec fn leave_none_out(views: [DeadlineView], state: State, key: ListingKey, on: Day) -> Bool {
  opaque
  state.listings.row(key) is some(listing)
    and offer_for(state, key, listing) is some(offer)
    and promises.is_complete(state, offer, deadlines_under(views, key), on.day_number())
}

// It's never none. It's optional so that `all_views` can call it, though it may panic (`stet doc
// PROVE-MORE.grows`).
fn views_for(state: State, key: ListingKey, listing: Listing, on: Day) -> List<DeadlineView>? {
  claim result is some(views)
    and if state.listings.row(key) == listing {
      views.all(view => view.is_real(state, on)) and leave_none_out(views, state, key, on)
    }

  (design, market) = key
  found = gather.deadlines_for(state, key, listing, on)
  found.map(deadline => DeadlineView { design, market, deadline: Flat(deadline) })
}

spec fn all_views(state: State, keys: [ListingKey], on: Day) -> [DeadlineView] {
  keys.flat_map(key => if state.listings.row(key) is some(listing) {
    views_for(state, key, listing, on) else []
  } else {
    []
  })
}

// The list that the pages are cut from. The code never holds all of it.
spec fn whole_list(state: State, on: Day) -> [DeadlineView] {
  by_urgency(all_views(state, state.listings.entries().map(entry => entry.0), on))
}

// The list is in order, has only real deadlines, and leaves out none of any listing.
spec fn is_right_list(views: [DeadlineView], state: State, on: Day) -> Bool {
  is_in_order(views)
    and (every view in views { view.is_real(state, on) })
    and every key: ListingKey {
      state.listings.row(key) is none or leave_none_out(views, state, key, on)
    }
}

// Returns the first `count` deadlines of all designs and markets.
fn most_urgent(state: State, on: Day, count: Size) -> List<DeadlineView> {
  claim result == top(whole_list(state, on), count)
  claim is_right_list(whole_list(state, on), state, on)

  spec keys = state.listings.entries().map(entry => entry.0)
  prove every j in 0..keys.size {
    every i in 0..j { keys[i] < keys[j] }
  }

  var found = List<DeadlineView>()
  spec var seen: [DeadlineView] = []
  spec var at = 0
  for row in state.listings.all() {
    invariant every i in 0..at { _rest.rows_left().get(keys[i]) is none }
    invariant every i in at..keys.size { _rest.rows_left().get(keys[i]) is not none }
    invariant seen == all_views(state, keys[..at], on)

    // What has been dropped would never have made the top.
    invariant top(by_urgency(found), count) == top(by_urgency(seen), count)

    // What has been seen is right for the listings so far.
    invariant (every view in seen { view.is_real(state, on) })
      and every earlier in keys[..at] { leave_none_out(seen, state, earlier, on) }

    key = row.key()
    prove keys.has(key)
    prove at < keys.size and key == keys[at]
    views = views_for(state, key, row.value(), on) else panic("it's never none")
    proof same_top(found, seen, views, count)
    prove every earlier in keys[..at] { leave_none_out(seen + views, state, earlier, on) } by {
      more_views(seen, seen + views, state, earlier, on)
    }

    proof more_views(views, seen + views, state, key, on)
    spec seen = seen + views
    spec at += 1
    found.append(views)
    if found.size > 2 * count {
      proof trimming_is_harmless(found, count)
      keep_most_urgent(edit found, count)
    }
  }

  // The walk has missed no listing.
  prove at == keys.size
    and every key: ListingKey { state.listings.row(key) is none or keys.has(key) }
  proof ranking_is_right(seen, state, on)
  keep_most_urgent(edit found, count)
  found
}

// The sort is stable, so ties stay in the order of their designs and markets on every page.
fn keep_most_urgent(edit found: List<DeadlineView>, count: Size) {
  claim found == top(by_urgency(old found), count)

  found.sort_by(view => view.deadline.value.start_by)
  proof is_stable_sort(old found)
  proof stable_sorts_agree(found, by_urgency(old found), old found, (a, b) => is_sooner(a, b))
  found.truncate(count)
}

pub type Position = Int where 0 <= it <= 1_000_000_000

// Returns the deadlines from position `start` on, and where the next page starts if there's one.
pub fn page(state: State, on: Day, start: Position, limit: PageSize) -> Page<DeadlineView> {
  spec all = whole_list(state, on)
  claim is_right_list(all, state, on)
  claim result.items == all[min(start, all.size)..min(start + limit, all.size)]
  claim if all.size > start + limit {
    result.next is some(next) and next == signed_decimal(start + limit)
  } else {
    result.next is none
  }

  // One more than the page needs shows whether there's another page.
  end = start + limit
  found = most_urgent(state, on, end + 1)
  items = found.first_items(end)[min(start, found.size)..]
  Page { items: copy items, next: if found.size > end { "{end}" } else { none } }
}
