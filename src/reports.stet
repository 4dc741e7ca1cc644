// The routes that answer with plans, deadlines and reorders.
import error
import format { Flat }
import json { Json }
import time
import server/http { Request, SignedIn }
import server/verbs { Verbs }
import ./agenda { DeadlineView }
import ./fields { Code, Day }
import ./gather
import ./plan { Plan }
import ./promises { is_right_plan, is_supported, offer_for }
import ./ranking { RankPaging }
import ./records { Page, Paging }
import ./recount
import ./reorders { ReorderView }
import ./state { database, Listing, ListingKey, State }

pub fn add_routes(edit router: http.Router<Text>) {
  router.read("GET /designs/:id/markets/:market/plan", show_plan)

  // These work out many plans, and give other requests their turns as they do.
  router.with(http.Options { cpu: 30s }, group => {
    group.read("GET /plans", list_plans)
    group.read("GET /deadlines", list_deadlines)
    group.read("GET /reorders", list_reorders)
  })
}

// The day to look from, which is today in UTC unless the caller names another.
fn day_to_use(asked: Day?) -> Day {
  claim if asked is some(day) {
    result == day
  } else {
    any Clock.now() returned now { result == time.date(now) }
  }

  asked else fields.day_of(Clock.now())
}

data PlanView is Json { design: Code, market: Code, plan: Flat<Plan>, needs_recount: Bool }

// It's the right plan for the stored listing that it names.
spec fn PlanView.is_right(self, state: State, on: Day) -> Bool {
  state.listings.row((@design, @market)) is some(listing)
    and offer_for(state, (@design, @market), listing) is some(offer)
    and is_right_plan(state, offer, @plan.value, on)
    and @needs_recount == promises.needs_recount(state, offer)
}

fn plan_view(state: State, key: ListingKey, listing: Listing, on: Day) -> PlanView {
  claim (result.design, result.market) == key
  claim if state.listings.row(key) == listing { result.is_right(state, on) }

  // The spec's three rules. `is_supported` counts only a study that covers the recipe.
  claim if result.plan.value.is_usable {
    state.designs.row(key.0) is some(design)
      and result.plan.value.recipe is some(recipe)
      and every claim_id in design.claims {
        is_supported(state, claim_id, key.1, recipe, on.day_number())
      }
  }

  claim result.plan.value.stock.used + result.plan.value.stock.stranded == listing.stock.boxes

  (design, market) = key
  found = gather.plan_for(state, key, listing, on)
  PlanView {
    design,
    market,
    plan: Flat(found),
    needs_recount: recount.is_needed(state, key, listing),
  }
}

fn find_plan(state: State, key: ListingKey, on: Day) -> PlanView? {
  claim (result is none) == (state.listings.row(key) is none)
  claim if result is some(view) {
    (view.design, view.market) == key and view.is_right(state, on)
  }

  plan_view(state, key, try state.listings.get(key), on)
}

fn page_of_plans(state: State, paging: Paging, on: Day) -> Page<PlanView> {
  claim every view in result.items { view.is_right(state, on) }

  page = state.listings.all().page(paging.from, paging.limit, (key, _) => find_plan(state, key, on))
  Page { items: page.items, next: page.next }
}

data AsOf is http.Query { on: Day? }

fn show_plan(_: SignedIn<Text>, request: Request, id: Code, market: Code, as_of: AsOf) -> PlanView {
  claim if succeeds {
    any find_plan(_, key, day) returned found {
      found == result and key == (id, market) and day_to_use(as_of.on) returned day
    }
  }

  on = day_to_use(as_of.on)
  database.read(request, state => error.found(find_plan(state, (id, market), on)))
}

fn list_plans(_: SignedIn<Text>, request: Request, as_of: AsOf, paging: Paging) -> Page<PlanView> {
  claim if succeeds {
    any page_of_plans(_, asked, day) returned found {
      found == result and asked == paging and day_to_use(as_of.on) returned day
    }
  }

  on = day_to_use(as_of.on)
  database.read(request, state => page_of_plans(state, paging, on))
}

fn list_deadlines(
  _: SignedIn<Text>,
  request: Request,
  as_of: AsOf,
  paging: RankPaging<agenda.Rank>,
) -> Page<DeadlineView, agenda.Rank> {
  claim if succeeds {
    any agenda.page(_, day, asked) returned found {
      found == result and asked == paging and day_to_use(as_of.on) returned day
    }
  }

  on = day_to_use(as_of.on)
  database.read(request, state => agenda.page(state, on, paging))
}

fn list_reorders(
  _: SignedIn<Text>,
  request: Request,
  as_of: AsOf,
  paging: RankPaging<reorders.Rank>,
) -> Page<ReorderView, reorders.Rank> {
  claim if succeeds {
    any reorders.page(_, day, asked) returned found {
      found == result and asked == paging and day_to_use(as_of.on) returned day
    }
  }

  on = day_to_use(as_of.on)
  database.read(request, state => reorders.page(state, on, paging))
}
