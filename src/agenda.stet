// The deadlines of all designs and markets in one list, by when their studies must start.
part proofs/agenda

import format { Flat }
import json { Json }
import time { Date }
import ./deadlines { Deadline }
import ./fields { Code, Day }
import ./gather
import ./promises { offer_for }
import ./ranking { Draft, RankPaging, Ranked, is_page_of }
import ./records { Page }
import ./state { Listing, ListingKey, State }

pub data DeadlineView is Json { design: Code, market: Code, deadline: Flat<Deadline> }

// A deadline's place in the list. Its text is a page's `next`.
pub data Rank is Ordered {
  start_by: Date,
  design: Code,
  market: Code,
  claim_id: Code,
  recipe: Code,
  needed_from: Date,
}

pub Rank is Shown, FromText {
  misfit = "must be the next of an earlier page"

  fn text(self) -> Text {
    "{@start_by}.{@design}.{@market}.{@claim_id}.{@recipe}.{@needed_from}"
  }

  fn read(text: Str) -> Rank? {
    [start_by, design, market, claim_id, recipe, needed_from] =
      text.split('.').list() else return none
    Rank {
      start_by: try Date.read(start_by),
      design: try Code.of(design),
      market: try Code.of(market),
      claim_id: try Code.of(claim_id),
      recipe: try Code.of(recipe),
      needed_from: try Date.read(needed_from),
    }
  }
}

pub DeadlineView is Ranked {
  fn rank(self) -> Rank {
    Deadline { start_by, claim_id, recipe, needed_from, .. } = @deadline.value
    Rank { start_by, design: @design, market: @market, claim_id, recipe, needed_from }
  }
}

// It's a real deadline of the stored listing that it names.
spec fn DeadlineView.is_real(self, state: State, on: Day) -> Bool {
  opaque
  state.listings.row((@design, @market)) is some(listing)
    and offer_for(state, (@design, @market), listing) is some(offer)
    and promises.is_real(state, offer, @deadline.value, on.day_number())
}

spec fn deadlines_under(views: [DeadlineView], key: ListingKey) -> [Deadline] {
  views.filter(view => (view.design, view.market) == key).map(view => view.deadline.value)
}

// They have every deadline that this listing needs, under its own design and market.
spec fn leave_none_out(views: [DeadlineView], state: State, key: ListingKey, on: Day) -> Bool {
  opaque
  state.listings.row(key) is some(listing)
    and offer_for(state, key, listing) is some(offer)
    and promises.is_complete(state, offer, deadlines_under(views, key), on.day_number())
}

// It's never none. It's optional so that `all_views` can call it, though it may panic (`stet doc
// PROVE-MORE.grows`).
fn views_for(state: State, key: ListingKey, listing: Listing, on: Day) -> List<DeadlineView>? {
  claim result is some(views)
    and if state.listings.row(key) == listing {
      views.all(view => view.is_real(state, on)) and leave_none_out(views, state, key, on)
    }

  claim result is some(views)
    and views.all_distinct(view => view.rank())
    and every view in views { (view.design, view.market) == key }

  (design, market) = key
  found = gather.deadlines_for(state, key, listing, on)
  found.map(deadline => DeadlineView { design, market, deadline: Flat(deadline) })
}

spec fn all_views(state: State, keys: [ListingKey], on: Day) -> [DeadlineView] {
  keys.flat_map(key => if state.listings.row(key) is some(listing) {
    views_for(state, key, listing, on) else []
  } else {
    []
  })
}

// What the pages are cut from, in no special order. The code never holds all of it.
spec fn whole_list(state: State, on: Day) -> [DeadlineView] {
  all_views(state, state.listings.entries().map(entry => entry.0), on)
}

// The list has only real deadlines, repeats none, and leaves out none of any listing.
spec fn is_right_list(views: [DeadlineView], state: State, on: Day) -> Bool {
  views.all_distinct(view => view.rank())
    and (every view in views { view.is_real(state, on) })
    and every key: ListingKey {
      state.listings.row(key) is none or leave_none_out(views, state, key, on)
    }
}

// Returns the first deadlines that rank after `from`.
pub fn page(state: State, on: Day, paging: RankPaging<Rank>) -> Page<DeadlineView, Rank> {
  claim is_right_list(whole_list(state, on), state, on)
  claim is_page_of(result, whole_list(state, on), paging.from, paging.limit)
  claim every j in 0..result.items.size {
    every i in 0..j {
      result.items[i].deadline.value.start_by <= result.items[j].deadline.value.start_by
    }
  }

  spec keys = state.listings.entries().map(entry => entry.0)
  prove every j in 0..keys.size {
    every i in 0..j { keys[i] < keys[j] }
  }

  var draft = Draft<DeadlineView>.new(paging.from, paging.limit)
  spec var seen: [DeadlineView] = []
  spec var at = 0
  for row in state.listings.all() {
    invariant every i in 0..at { _rest.rows_left().get(keys[i]) is none }
    invariant every i in at..keys.size { _rest.rows_left().get(keys[i]) is not none }
    invariant seen == all_views(state, keys[..at], on)
    invariant draft.offered == seen and draft.from == paging.from and draft.limit == paging.limit

    // What has been seen is right for the listings so far.
    invariant (every view in seen { view.is_real(state, on) })
      and every earlier in keys[..at] { leave_none_out(seen, state, earlier, on) }
    invariant every view in seen { _rest.rows_left().get((view.design, view.market)) is none }
    invariant seen.all_distinct(view => view.rank())

    key = row.key()
    prove keys.has(key)
    prove at < keys.size and key == keys[at]
    views = views_for(state, key, row.value(), on) else panic("it's never none")
    prove every earlier in keys[..at] { leave_none_out(seen + views, state, earlier, on) } by {
      more_views(seen, seen + views, state, earlier, on)
    }

    proof more_views(views, seen + views, state, key, on)
    spec seen = seen + views
    spec at += 1
    draft.offer(views)
  }

  // The walk has missed no listing.
  prove at == keys.size
    and every key: ListingKey { state.listings.row(key) is none or keys.has(key) }
  draft.finish()
}

// Following `next` to the end shows a deadline that stays in the list just once.
pub proof fn shown_once(
  pages: [Page<DeadlineView, Rank>],
  lists: [List<DeadlineView>],
  limits: [Int],
  view: DeadlineView,
) {
  require ranking.are_followed(pages, lists, limits)
    and pages.last() is some(last)
    and last.next is none
  require every list in lists { list.has(view) }
  claim pages.sum(each_page => each_page.items.count_of(view)) == 1

  ranking.shown_when_passed(pages, lists, limits, view)
}
