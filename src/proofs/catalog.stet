// Why one listing's items are still right once they're in a list with other listings'.
part of catalog

proof fn earlier_stay_right<T: Item>(
  seen: [T],
  added: [T],
  state: State,
  key: ListingKey,
  on: Day,
) {
  require is_right_under(seen, state, key, on)
  require every item in added { item.key() != key }
  claim is_right_under(seen + added, state, key, on)
}

proof fn added_are_right<T: Item>(seen: [T], added: [T], state: State, key: ListingKey, on: Day) {
  require state.listings.row(key) is some(listing)
    and offer_for(state, key, listing) is some(offer)
    and T.are_right(added, state, offer, on)
  require (every item in seen { item.key() != key }) and every item in added { item.key() == key }
  claim is_right_under(seen + added, state, key, on)
}
