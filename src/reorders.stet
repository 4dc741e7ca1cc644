// The next orders of all designs and markets in one list, by when they must be placed.
import format { Flat }
import json { Json }
import time { Date }
import ./fields { Code, Day }
import ./gather
import ./promises { offer_for }
import ./ranking { Draft, RankPaging, Ranked, is_page_of }
import ./records { Page }
import ./recount
import ./state { Listing, ListingKey, State }
import ./supply { NextOrder, Outlook }

pub data Reorder is Json { design: Code, market: Code, runs_out_on: Date, order: Flat<NextOrder> }

// Finding `needs_recount` takes nearly as long as finding the order, so it's only added to the
// reorders that are on a page.
pub data ReorderView is Json { reorder: Flat<Reorder>, needs_recount: Bool }

// A reorder's place in the list. Its text is a page's `next`.
pub data Rank is Ordered { order_by: Date, design: Code, market: Code }

pub Rank is Shown, FromText {
  misfit = "must be the next of an earlier page"

  fn text(self) -> Text { "{@order_by}.{@design}.{@market}" }

  fn read(text: Str) -> Rank? {
    [order_by, design, market] = text.split('.').list() else return none
    Rank {
      order_by: try Date.read(order_by),
      design: try Code.of(design),
      market: try Code.of(market),
    }
  }
}

pub Reorder is Ranked {
  fn rank(self) -> Rank {
    Rank { order_by: @order.value.order_by, design: @design, market: @market }
  }
}

spec fn Reorder.key(self) -> ListingKey { (@design, @market) }

spec fn is_outlook_of(state: State, key: ListingKey, on: Day, outlook: Outlook) -> Bool {
  state.listings.row(key) is some(listing)
    and offer_for(state, key, listing) is some(offer)
    and promises.is_right_outlook(state, offer, outlook, on.day_number())
}

// It says what a right plan says, for the stored listing that it names.
spec fn Reorder.is_right(self, state: State, on: Day) -> Bool {
  opaque
  any outlook: Outlook {
    is_outlook_of(state, @key(), on, outlook)
      and outlook.runs_out_on == @runs_out_on
      and outlook.next_order == @order.value
  }
}

spec fn needs_no_order(state: State, key: ListingKey, on: Day) -> Bool {
  opaque
  any outlook: Outlook {
    is_outlook_of(state, key, on, outlook) and outlook.next_order is none
  }
}

// The list has no repeats, its items are right, and it leaves out no next order.
spec fn is_right_list(all: [Reorder], state: State, on: Day) -> Bool {
  all.all_distinct(reorder => reorder.key())
    and (every reorder in all { reorder.is_right(state, on) })
    and every key: ListingKey {
      state.listings.row(key) is none
        or needs_no_order(state, key, on)
        or any reorder in all { reorder.key() == key }
    }
}

// Returns none if the listing's plan has no next order.
fn reorder_for(state: State, key: ListingKey, listing: Listing, on: Day) -> Reorder? {
  proved require state.listings.row(key) == listing

  claim if result is some(reorder) {
    reorder.key() == key and reorder.is_right(state, on)
  } else {
    needs_no_order(state, key, on)
  }

  outlook = gather.outlook_for(state, key, listing, on)
  order = try outlook.next_order
  runs_out_on = outlook.runs_out_on else panic("the next order arrives on a short day")
  Reorder { design: key.0, market: key.1, runs_out_on, order: Flat(order) }
}

fn whole_list(state: State, on: Day) -> List<Reorder> {
  claim is_right_list(result, state, on)

  var found = List<Reorder>()
  for row in state.listings.all() {
    invariant found.all_distinct(reorder => reorder.key())
    invariant every reorder in found {
      reorder.is_right(state, on) and _rest.rows_left().get(reorder.key()) is none
    }

    invariant every key: ListingKey {
      state.listings.row(key) is none
        or _rest.rows_left().get(key) is not none
        or needs_no_order(state, key, on)
        or any reorder in found { reorder.key() == key }
    }

    if reorder_for(state, row.key(), row.value(), on) is some(reorder) { found.push(reorder) }
  }

  found
}

// Returns the first reorders that rank after `from`.
fn cut_page(state: State, on: Day, paging: RankPaging<Rank>) -> Page<Reorder, Rank> {
  spec all = whole_list(state, on)
  claim is_right_list(all, state, on)
  claim is_page_of(result, all, paging.from, paging.limit)
  claim every j in 0..result.items.size {
    every i in 0..j {
      (result.items[i].order.value.order_by, result.items[i].design, result.items[i].market)
        < (result.items[j].order.value.order_by, result.items[j].design, result.items[j].market)
    }
  }

  var draft = Draft<Reorder>.new(paging.from, paging.limit)
  draft.offer(whole_list(state, on))
  draft.finish()
}

fn reorder_view(state: State, reorder: Reorder) -> ReorderView {
  claim result.reorder.value == reorder
  claim state.listings.row(reorder.key()) is some(listing)
    and if offer_for(state, reorder.key(), listing) is some(offer) {
      result.needs_recount == promises.needs_recount(state, offer)
    }

  key: ListingKey = (reorder.design, reorder.market)
  listing = state.listings.get(key) else panic("a reorder's listing exists")
  ReorderView { reorder: Flat(reorder), needs_recount: recount.is_needed(state, key, listing) }
}

pub fn page(state: State, on: Day, paging: RankPaging<Rank>) -> Page<ReorderView, Rank> {
  spec cut = cut_page(state, on, paging)
  claim result.next == cut.next and result.items.size == cut.items.size
  claim every at, view in result.items { view == reorder_view(state, cut.items[at]) }

  found = cut_page(state, on, paging)
  Page { items: found.items.map(reorder => reorder_view(state, reorder)), next: found.next }
}

// Following `next` to the end shows a reorder that stays in the list just once.
pub proof fn shown_once(
  pages: [Page<Reorder, Rank>],
  lists: [List<Reorder>],
  limits: [Int],
  reorder: Reorder,
) {
  require ranking.are_followed(pages, lists, limits)
    and pages.last() is some(last)
    and last.next is none
  require every list in lists { list.has(reorder) }
  claim pages.sum(each_page => each_page.items.count_of(reorder)) == 1

  ranking.shown_when_passed(pages, lists, limits, reorder)
}
