// Goes through every design in every market, for a page of one of the lists that span them all.
part proofs/catalog

import ./fields { Day }
import ./promises { Offer, offer_for }
import ./ranking { Draft, RankPaging, Ranked, is_page_of }
import ./records { Page }
import ./state { Listing, ListingKey, State }

// An item of such a list. A listing may have any number of them.
pub trait Item: Ranked {
  // The listing that it names.
  spec key(self) -> ListingKey

  // They're right for that design in that market, and leave nothing out.
  spec are_right(items: [Self], state: State, offer: Offer, on: Day) -> Bool

  for_listing(state: State, key: ListingKey, listing: Listing, on: Day) -> List<Self> uses nothing
    claim are_items_of(result, state, key, listing, on)
}

// They all name this listing, and are the right ones for it, each once.
pub spec fn are_items_of<T: Item>(
  items: [T],
  state: State,
  key: ListingKey,
  listing: Listing,
  on: Day,
) -> Bool {
  items.all_distinct(item => item.rank())
    and (every item in items { item.key() == key })
    and offer_for(state, key, listing) is some(offer)
    and T.are_right(items, state, offer, on)
}

// It's never none. It's optional so that `all_items` can call it, though it may panic (`stet doc
// PROVE-MORE.grows`).
fn items_of<T: Item>(state: State, key: ListingKey, listing: Listing, on: Day) -> List<T>? {
  claim result is some(items) and are_items_of(items, state, key, listing, on)

  T.for_listing(state, key, listing, on)
}

spec fn all_items<T: Item>(state: State, keys: [ListingKey], on: Day) -> [T] {
  keys.flat_map(key => if state.listings.row(key) is some(listing) {
    items_of<T>(state, key, listing, on) else []
  } else {
    []
  })
}

// What the pages are cut from, in no special order. The code never holds all of it.
pub spec fn whole_list<T: Item>(state: State, on: Day) -> [T] {
  all_items<T>(state, state.listings.entries().map(entry => entry.0), on)
}

// The listing is stored, and the items that name it are just the right ones.
spec fn is_right_under<T: Item>(all: [T], state: State, key: ListingKey, on: Day) -> Bool {
  opaque
  state.listings.row(key) is some(listing)
    and offer_for(state, key, listing) is some(offer)
    and T.are_right(all.filter(item => item.key() == key), state, offer, on)
}

// The list has each stored listing's items once, and no others.
pub spec fn is_right_list<T: Item>(all: [T], state: State, on: Day) -> Bool {
  all.all_distinct(item => item.rank())
    and (every item in all { state.listings.row(item.key()) is not none })
    and every key: ListingKey {
      state.listings.row(key) is none or is_right_under(all, state, key, on)
    }
}

// Returns the first items that rank after `paging.from`.
pub fn page<T: Item>(state: State, on: Day, paging: RankPaging<T.Rank>) -> Page<T, T.Rank> {
  claim is_right_list(whole_list<T>(state, on), state, on)
  claim is_page_of(result, whole_list<T>(state, on), paging.from, paging.limit)

  spec keys = state.listings.entries().map(entry => entry.0)
  prove every j in 0..keys.size {
    every i in 0..j { keys[i] < keys[j] }
  }

  var draft = Draft<T>.new(paging.from, paging.limit)
  spec var seen: [T] = []
  spec var at = 0
  for row in state.listings.all() {
    invariant every i in 0..at { _rest.rows_left().get(keys[i]) is none }
    invariant every i in at..keys.size { _rest.rows_left().get(keys[i]) is not none }
    invariant seen == all_items<T>(state, keys[..at], on)
    invariant draft.offered == seen and draft.from == paging.from and draft.limit == paging.limit

    // What has been seen is right for the listings so far.
    invariant every earlier in keys[..at] { is_right_under(seen, state, earlier, on) }
    invariant every item in seen {
      state.listings.row(item.key()) is not none and _rest.rows_left().get(item.key()) is none
    }

    invariant seen.all_distinct(item => item.rank())

    key = row.key()
    prove keys.has(key)
    prove at < keys.size and key == keys[at]
    items = items_of<T>(state, key, row.value(), on) else panic("it's never none")
    prove every earlier in keys[..at] { is_right_under(seen + items, state, earlier, on) } by {
      earlier_stay_right(seen, items, state, earlier, on)
    }

    proof added_are_right(seen, items, state, key, on)
    spec seen = seen + items
    spec at += 1
    draft.offer(items)
  }

  // The walk has missed no listing.
  prove at == keys.size
    and every key: ListingKey { state.listings.row(key) is none or keys.has(key) }
  draft.finish()
}
