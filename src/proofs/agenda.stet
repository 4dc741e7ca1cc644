// Why dropping all but the most urgent deadlines along the way loses none that belongs on the page.
part of agenda

// Where each item of `by_urgency` came from.
spec fn sources(views: [DeadlineView]) -> [Int] {
  claim result.size == views.size

  last = views.last() else return []
  earlier = sources(views[..views.size - 1])
  at = place_for(last, by_urgency(views[..views.size - 1]))
  earlier[..at] + [views.size - 1] + earlier[at..]
}

proof fn ranks_in_order(views: [DeadlineView]) {
  claim is_in_order(by_urgency(views))

  if views.size > 0 { ranks_in_order(views[..views.size - 1]) }
}

proof fn has_sources(views: [DeadlineView]) {
  claim every i, source in sources(views) {
    0 <= source < views.size and by_urgency(views)[i] == views[source]
  }

  claim every j in 0..views.size {
    every i in 0..j {
      sources(views)[i] < sources(views)[j] or is_sooner(by_urgency(views)[i], by_urgency(views)[j])
    }
  }

  claim sources(views).all_distinct(source => source)

  if views.size > 0 {
    has_sources(views[..views.size - 1])
    ranks_in_order(views[..views.size - 1])
  }
}

proof fn is_stable_sort(views: [DeadlineView]) {
  claim by_urgency(views).sorted((a, b) => is_sooner(a, b))
  claim keeps_ties(by_urgency(views), views, (a, b) => is_sooner(a, b))

  ranks_in_order(views)
  has_sources(views)
  keeps_ties_by_indexes(by_urgency(views), views, sources(views), (a, b) => is_sooner(a, b))
}

proof fn ranking_twice(views: [DeadlineView]) {
  require is_in_order(views)
  claim by_urgency(views) == views

  if views.size > 0 { ranking_twice(views[..views.size - 1]) }
}

proof fn trimming_is_harmless(views: [DeadlineView], count: Size) {
  claim top(by_urgency(top(by_urgency(views), count)), count) == top(by_urgency(views), count)

  ranks_in_order(views)
  ranking_twice(top(by_urgency(views), count))
}

proof fn same_top(a: [DeadlineView], b: [DeadlineView], more: [DeadlineView], count: Size) {
  require top(by_urgency(a), count) == top(by_urgency(b), count)
  claim top(by_urgency(a + more), count) == top(by_urgency(b + more), count)

  if more.last() is some(last) {
    rest = more[..more.size - 1]
    same_top(a, b, rest, count)
    one_more(a + rest, b + rest, last, count)
  }
}

proof fn one_more(a: [DeadlineView], b: [DeadlineView], view: DeadlineView, count: Size) {
  require top(by_urgency(a), count) == top(by_urgency(b), count)
  claim top(by_urgency(a + [view]), count) == top(by_urgency(b + [view]), count)
}

proof fn more_views(
  few: [DeadlineView],
  many: [DeadlineView],
  state: State,
  key: ListingKey,
  on: Day,
) {
  require leave_none_out(few, state, key, on)
  require every view in few { many.has(view) }
  claim leave_none_out(many, state, key, on)

  prove every deadline in deadlines_under(few, key) { deadlines_under(many, key).has(deadline) }
}

proof fn ranking_is_right(views: [DeadlineView], state: State, on: Day) {
  require every view in views { view.is_real(state, on) }
  require every key: ListingKey {
    state.listings.row(key) is none or leave_none_out(views, state, key, on)
  }

  claim is_right_list(by_urgency(views), state, on)

  is_stable_sort(views)
  prove every key: ListingKey {
    if state.listings.row(key) is not none { leave_none_out(by_urgency(views), state, key, on) }
  } by {
    more_views(views, by_urgency(views), state, key, on)
  }
}
