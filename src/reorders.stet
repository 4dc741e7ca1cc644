// The next orders of all designs and markets in one list, by when they must be placed.
import format { Flat }
import json { Json }
import time { Date }
import ./catalog { is_right_list, whole_list }
import ./fields { Code, Day }
import ./gather
import ./promises { Offer, offer_for }
import ./ranking { RankPaging, Ranked, is_page_of }
import ./records { Page }
import ./recount
import ./state { Listing, ListingKey, State }
import ./supply { NextOrder, Outlook }

pub data Reorder is Json { design: Code, market: Code, runs_out_on: Date, order: Flat<NextOrder> }

// Finding `needs_recount` takes nearly as long as finding the order, so it's only added to the
// reorders that are on a page.
pub data ReorderView is Json { reorder: Flat<Reorder>, needs_recount: Bool }

// A reorder's place in the list. Its text is a page's `next`.
pub data Rank is Ordered { order_by: Date, design: Code, market: Code }

pub Rank is Shown, FromText {
  misfit = "must be the next of an earlier page"

  fn text(self) -> Text { "{@order_by}.{@design}.{@market}" }

  fn read(text: Str) -> Rank? {
    [order_by, design, market] = text.split('.').list() else return none
    Rank {
      order_by: try Date.read(order_by),
      design: try Code.of(design),
      market: try Code.of(market),
    }
  }
}

pub Reorder is Ranked {
  fn rank(self) -> Rank {
    Rank { order_by: @order.value.order_by, design: @design, market: @market }
  }
}

pub Reorder is catalog.Item {
  spec fn key(self) -> ListingKey { (@design, @market) }

  // There's one that says what a right plan says, or none if that has no next order.
  spec fn are_right(items: [Reorder], state: State, offer: Offer, on: Day) -> Bool {
    opaque
    any outlook: Outlook {
      promises.is_right_outlook(state, offer, outlook, on.day_number())
        and if outlook.next_order is some(order) {
          items.size == 1
            and items[0].order.value == order
            and items[0].runs_out_on == outlook.runs_out_on
        } else {
          items.is_empty()
        }
    }
  }

  fn for_listing(state: State, key: ListingKey, listing: Listing, on: Day) -> List<Reorder> {
    outlook = gather.outlook_for(state, key, listing, on)
    order = outlook.next_order else return []
    runs_out_on = outlook.runs_out_on else panic("the next order arrives on a short day")
    [Reorder { design: key.0, market: key.1, runs_out_on, order: Flat(order) }]
  }
}

fn cut_page(state: State, on: Day, paging: RankPaging<Rank>) -> Page<Reorder, Rank> {
  spec all = whole_list<Reorder>(state, on)
  claim is_right_list(all, state, on)
  claim is_page_of(result, all, paging.from, paging.limit)
  claim every j in 0..result.items.size {
    every i in 0..j {
      (result.items[i].order.value.order_by, result.items[i].design, result.items[i].market)
        < (result.items[j].order.value.order_by, result.items[j].design, result.items[j].market)
    }
  }

  catalog.page<Reorder>(state, on, paging)
}

fn reorder_view(state: State, reorder: Reorder) -> ReorderView {
  claim result.reorder.value == reorder
  claim state.listings.row(reorder.key()) is some(listing)
    and if offer_for(state, reorder.key(), listing) is some(offer) {
      result.needs_recount == promises.needs_recount(state, offer)
    }

  key: ListingKey = (reorder.design, reorder.market)
  listing = state.listings.get(key) else panic("a reorder's listing exists")
  ReorderView { reorder: Flat(reorder), needs_recount: recount.is_needed(state, key, listing) }
}

pub fn page(state: State, on: Day, paging: RankPaging<Rank>) -> Page<ReorderView, Rank> {
  spec cut = cut_page(state, on, paging)
  claim result.next == cut.next and result.items.size == cut.items.size
  claim every at, view in result.items { view == reorder_view(state, cut.items[at]) }

  found = cut_page(state, on, paging)
  Page { items: found.items.map(reorder => reorder_view(state, reorder)), next: found.next }
}

// Following `next` to the end shows a reorder that stays in the list just once.
pub proof fn shown_once(
  pages: [Page<Reorder, Rank>],
  lists: [List<Reorder>],
  limits: [Int],
  reorder: Reorder,
) {
  require ranking.are_followed(pages, lists, limits)
    and pages.last() is some(last)
    and last.next is none
  require every list in lists { list.has(reorder) }
  claim pages.sum(each_page => each_page.items.count_of(reorder)) == 1

  ranking.shown_when_passed(pages, lists, limits, reorder)
}
