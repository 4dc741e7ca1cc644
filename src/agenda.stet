// The deadlines of all designs and markets in one list, by when their studies must start.
import format { Flat }
import json { Json }
import time { Date }
import ./catalog { is_right_list, whole_list }
import ./deadlines { Deadline }
import ./fields { Code, Day }
import ./gather
import ./promises { Offer }
import ./ranking { RankPaging, Ranked, is_page_of }
import ./records { Page }
import ./state { Listing, ListingKey, State }

pub data DeadlineView is Json { design: Code, market: Code, deadline: Flat<Deadline> }

// A deadline's place in the list. Its text is a page's `next`.
pub data Rank is Ordered {
  start_by: Date,
  design: Code,
  market: Code,
  claim_id: Code,
  recipe: Code,
  needed_from: Date,
}

pub Rank is Shown, FromText {
  misfit = "must be the next of an earlier page"

  fn text(self) -> Text {
    "{@start_by}.{@design}.{@market}.{@claim_id}.{@recipe}.{@needed_from}"
  }

  fn read(text: Str) -> Rank? {
    [start_by, design, market, claim_id, recipe, needed_from] =
      text.split('.').list() else return none
    Rank {
      start_by: try Date.read(start_by),
      design: try Code.of(design),
      market: try Code.of(market),
      claim_id: try Code.of(claim_id),
      recipe: try Code.of(recipe),
      needed_from: try Date.read(needed_from),
    }
  }
}

pub DeadlineView is Ranked {
  fn rank(self) -> Rank {
    Deadline { start_by, claim_id, recipe, needed_from, .. } = @deadline.value
    Rank { start_by, design: @design, market: @market, claim_id, recipe, needed_from }
  }
}

pub DeadlineView is catalog.Item {
  spec fn key(self) -> ListingKey { (@design, @market) }

  spec fn are_right(items: [DeadlineView], state: State, offer: Offer, on: Day) -> Bool {
    opaque
    found = items.map(view => view.deadline.value)
    promises.are_right_deadlines(state, offer, found, on.day_number())
  }

  fn for_listing(state: State, key: ListingKey, listing: Listing, on: Day) -> List<DeadlineView> {
    (design, market) = key
    found = gather.deadlines_for(state, key, listing, on)
    found.map(deadline => DeadlineView { design, market, deadline: Flat(deadline) })
  }
}

pub fn page(state: State, on: Day, paging: RankPaging<Rank>) -> Page<DeadlineView, Rank> {
  spec all = whole_list<DeadlineView>(state, on)
  claim is_right_list(all, state, on)
  claim is_page_of(result, all, paging.from, paging.limit)
  claim every j in 0..result.items.size {
    every i in 0..j {
      result.items[i].deadline.value.start_by <= result.items[j].deadline.value.start_by
    }
  }

  catalog.page<DeadlineView>(state, on, paging)
}

// Following `next` to the end shows a deadline that stays in the list just once.
pub proof fn shown_once(
  pages: [Page<DeadlineView, Rank>],
  lists: [List<DeadlineView>],
  limits: [Int],
  view: DeadlineView,
) {
  require ranking.are_followed(pages, lists, limits)
    and pages.last() is some(last)
    and last.next is none
  require every list in lists { list.has(view) }
  claim pages.sum(each_page => each_page.items.count_of(view)) == 1

  ranking.shown_when_passed(pages, lists, limits, view)
}
