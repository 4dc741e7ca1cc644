// The routes that answer with plans, deadlines and reorders.
import error
import format { Flat }
import json { Json }
import time
import server/http { Request, SignedIn }
import server/verbs { Verbs }
import ./agenda { DeadlineView }
import ./fields { Code, Day }
import ./gather
import ./plan { Plan }
import ./promises { is_right_plan, is_supported, offer_for }
import ./ranking
import ./records { Page, Paging }
import ./recount
import ./reorders { Reorder }
import ./state { database, Listing, ListingKey, State }

pub fn add_routes(edit router: http.Router<Text>) {
  router.read("GET /designs/:id/markets/:market/plan", show_plan)

  // These work out many plans, and give other requests their turns as they do.
  router.with(http.Options { cpu: 30s }, group => {
    group.read("GET /plans", list_plans)
    group.read("GET /deadlines", list_deadlines)
    group.read("GET /reorders", list_reorders)
  })
}

// The day to look from, which is today in UTC unless the caller names another.
fn day_to_use(asked: Day?) -> Day {
  claim if asked is some(day) {
    result == day
  } else {
    any Clock.now() returned now { result == time.date(now) }
  }

  asked else fields.day_of(Clock.now())
}

data PlanView is Json { design: Code, market: Code, plan: Flat<Plan>, needs_recount: Bool }

// It's the right plan for the stored listing that it names.
spec fn PlanView.is_right(self, state: State, on: Day) -> Bool {
  state.listings.row((@design, @market)) is some(listing)
    and offer_for(state, (@design, @market), listing) is some(offer)
    and is_right_plan(state, offer, @plan.value, on)
    and @needs_recount == promises.needs_recount(state, offer)
}

fn plan_view(state: State, key: ListingKey, listing: Listing, on: Day) -> PlanView {
  claim (result.design, result.market) == key
  claim if state.listings.row(key) == listing { result.is_right(state, on) }

  // The spec's three rules. `is_supported` counts only a study that covers the recipe.
  claim if result.plan.value.is_usable {
    state.designs.row(key.0) is some(design)
      and result.plan.value.recipe is some(recipe)
      and every claim_id in design.claims {
        is_supported(state, claim_id, key.1, recipe, on.day_number())
      }
  }

  claim result.plan.value.stock.used + result.plan.value.stock.stranded == listing.stock.boxes

  (design, market) = key
  found = gather.plan_for(state, key, listing, on)
  PlanView {
    design,
    market,
    plan: Flat(found),
    needs_recount: recount.is_needed(state, key, listing),
  }
}

fn find_plan(state: State, key: ListingKey, on: Day) -> PlanView? {
  claim (result is none) == (state.listings.row(key) is none)
  claim if result is some(view) {
    (view.design, view.market) == key and view.is_right(state, on)
  }

  plan_view(state, key, try state.listings.get(key), on)
}

fn page_of_plans(state: State, paging: Paging, on: Day) -> Page<PlanView> {
  claim every view in result.items { view.is_right(state, on) }

  page = state.listings.all().page(paging.from, paging.limit, (key, _) => find_plan(state, key, on))
  Page { items: page.items, next: page.next }
}

data AsOf is http.Query { on: Day? }

fn show_plan(_: SignedIn<Text>, request: Request, id: Code, market: Code, as_of: AsOf) -> PlanView {
  claim if succeeds {
    any find_plan(_, key, day) returned found {
      found == result and key == (id, market) and day_to_use(as_of.on) returned day
    }
  }

  on = day_to_use(as_of.on)
  database.read(request, state => error.found(find_plan(state, (id, market), on)))
}

fn list_plans(_: SignedIn<Text>, request: Request, as_of: AsOf, paging: Paging) -> Page<PlanView> {
  claim if succeeds {
    any page_of_plans(_, asked, day) returned found {
      found == result and asked == paging and day_to_use(as_of.on) returned day
    }
  }

  on = day_to_use(as_of.on)
  database.read(request, state => page_of_plans(state, paging, on))
}

// `from` is the `next` of the page before.
data RankPaging<Rank> { from: Rank?, limit: ranking.PageSize = 50 }
RankPaging<Rank: http.Query> is http.Query

fn list_deadlines(
  _: SignedIn<Text>,
  request: Request,
  as_of: AsOf,
  paging: RankPaging<agenda.Rank>,
) -> Page<DeadlineView, agenda.Rank> {
  claim if succeeds {
    any agenda.page(_, day, from, limit) returned found {
      found == result
        and from == paging.from
        and limit == paging.limit
        and day_to_use(as_of.on) returned day
    }
  }

  on = day_to_use(as_of.on)
  database.read(request, state => agenda.page(state, on, paging.from, paging.limit))
}

data ReorderView is Json { reorder: Flat<Reorder>, needs_recount: Bool }

fn reorder_view(state: State, reorder: Reorder) -> ReorderView {
  claim result.reorder.value == reorder
  claim state.listings.row(reorder.key()) is some(listing)
    and if offer_for(state, reorder.key(), listing) is some(offer) {
      result.needs_recount == promises.needs_recount(state, offer)
    }

  key: ListingKey = (reorder.design, reorder.market)
  listing = state.listings.get(key) else panic("a reorder's listing exists")
  ReorderView { reorder: Flat(reorder), needs_recount: recount.is_needed(state, key, listing) }
}

// Finding `needs_recount` takes nearly as long as finding the order, so it's only done for the
// reorders that are on the page.
fn page_of_reorders(
  state: State,
  on: Day,
  paging: RankPaging<reorders.Rank>,
) -> Page<ReorderView, reorders.Rank> {
  spec cut = reorders.page(state, on, paging.from, paging.limit)
  claim result.next == cut.next and result.items.size == cut.items.size
  claim every at, view in result.items { view == reorder_view(state, cut.items[at]) }

  page = reorders.page(state, on, paging.from, paging.limit)
  Page { items: page.items.map(reorder => reorder_view(state, reorder)), next: page.next }
}

fn list_reorders(
  _: SignedIn<Text>,
  request: Request,
  as_of: AsOf,
  paging: RankPaging<reorders.Rank>,
) -> Page<ReorderView, reorders.Rank> {
  claim if succeeds {
    any page_of_reorders(_, day, asked) returned found {
      found == result and asked == paging and day_to_use(as_of.on) returned day
    }
  }

  on = day_to_use(as_of.on)
  database.read(request, state => page_of_reorders(state, on, paging))
}
