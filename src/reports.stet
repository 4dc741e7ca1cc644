// The routes that answer with plans.
import error
import format { Flat }
import json { Json }
import time
import server/http { Request, SignedIn }
import server/verbs { Verbs }
import ./fields { Code, Day }
import ./gather
import ./plan { Plan }
import ./state { database }

pub fn add_routes(edit router: http.Router<Text>) {
  router.read("GET /designs/:id/markets/:market/plan", show_plan)
}

// The day to look from, which is today in UTC unless the caller names another.
fn day_to_use(asked: Day?) -> Day {
  asked else Day.of(time.date(Clock.now())) else panic("the clock is in the years 1900 to 2999")
}

data PlanQuery is http.Query { on: Day? }

data PlanView is Json { design: Code, market: Code, plan: Flat<Plan> }

fn show_plan(
  _: SignedIn<Text>,
  request: Request,
  id: Code,
  market: Code,
  query: PlanQuery,
) -> PlanView {
  on = day_to_use(query.on)
  database.read(request, state => {
    listing = error.found(state.listings.get((id, market)))
    found = plan.make(gather.package(state, id, market, listing), listing.stock, on)
    PlanView { design: id, market, plan: Flat(found) }
  })
}
