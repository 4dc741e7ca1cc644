// The routes for what legal reviewers enter. The rules in state.stet refuse a change that doesn't
// fit the other records.
import error
import json { Json }
import server/http { Request, Response, SignedIn }
import server/verbs { Verbs }
import ./access { caller_name, write_as_legal }
import ./evidence { Study }
import ./fields { Code, Codes, Day, Words }
import ./records { Entry, Page, Paging, Sent }
import ./state { Claim, database, Market, State }

pub fn add_routes(edit router: http.Router<Text>) {
  router.read("GET /markets", list_markets)
  router.read("GET /markets/:id", show_market)

  // allow(mass-assignment): the sender is meant to set every field.
  router.write("PUT /markets/:id", put_market)
  router.write("DELETE /markets/:id", remove_market)

  router.read("GET /claims", list_claims)
  router.read("GET /claims/:id", show_claim)

  // allow(mass-assignment): the sender is meant to set every field.
  router.write("PUT /claims/:id", put_claim)
  router.write("DELETE /claims/:id", remove_claim)

  router.read("GET /studies", list_studies)
  router.read("GET /studies/:id", show_study)
  router.write("PUT /studies/:id", put_study)
  router.write("DELETE /studies/:id", remove_study)
}

fn list_markets(_: SignedIn<Text>, request: Request, paging: Paging) -> Page<Entry<Market>> {
  database.read(request, state => records.list(state.markets, paging))
}

fn show_market(_: SignedIn<Text>, id: Code) -> Entry<Market> {
  Entry(id, error.found(database.state().markets.get(id)))
}

fn put_market(caller: SignedIn<Text>, request: Request, id: Code, sent: Sent<Market>) -> Response {
  market = sent.row_for(id)
  write_as_legal(caller, request, (state, _) => records.put(edit state.markets, id, market))
}

fn remove_market(caller: SignedIn<Text>, request: Request, id: Code) -> Response {
  write_as_legal(caller, request, (state, _) => records.remove(edit state.markets, id))
}

fn list_claims(_: SignedIn<Text>, request: Request, paging: Paging) -> Page<Entry<Claim>> {
  database.read(request, state => records.list(state.claims, paging))
}

fn show_claim(_: SignedIn<Text>, id: Code) -> Entry<Claim> {
  Entry(id, error.found(database.state().claims.get(id)))
}

fn put_claim(caller: SignedIn<Text>, request: Request, id: Code, sent: Sent<Claim>) -> Response {
  row = sent.row_for(id)
  write_as_legal(caller, request, (state, _) => records.put(edit state.claims, id, row))
}

fn remove_claim(caller: SignedIn<Text>, request: Request, id: Code) -> Response {
  write_as_legal(
    caller,
    request,
    (state, _) => records.retire(edit state.claims, edit state.removed_claims, id),
  )
}

fn list_studies(_: SignedIn<Text>, request: Request, paging: Paging) -> Page<Entry<Study>> {
  database.read(request, state => records.list(state.studies, paging))
}

fn show_study(_: SignedIn<Text>, id: Code) -> Entry<Study> {
  Entry(id, error.found(database.state().studies.get(id)))
}

// A study as it's sent. `saved_at` says which version was read, and `reviewer` is ignored.
data SentStudy is Json {
  title: Words,
  recipes: Codes,
  valid_from: Day,
  valid_through: Day,
  reviewer: Text?,
  saved_at: Moment?,
} where valid_from <= valid_through, "valid_through can't be before valid_from"

fn SentStudy.saved_by(self, reviewer: Text?, saved_at: Moment?) -> Study {
  SentStudy { title, recipes, valid_from, valid_through, .. } = self
  Study { title, recipes, valid_from, valid_through, reviewer, saved_at }
}

fn put_study(
  caller: SignedIn<Text>,
  request: Request,
  id: Code,
  sent: Sent<SentStudy>,
) -> Response {
  study = sent.row_for(id)
  write_as_legal(caller, request, (state, tx) => {
    save_study(edit state, id, study, caller_name(state, tx), tx.now)
  })
}

fn save_study(
  edit state: State,
  id: Code,
  sent: SentStudy,
  reviewer: Text,
  now: Moment,
) -> Response {
  claim fails
    == (sent.saved_at is not none and sent.saved_at != (old state).studies.row(id)?.saved_at)
  claim if fails { state.studies.row(id) == (old state).studies.row(id) }

  if sent.saved_at is not none and sent.saved_at != state.studies.get(id)?.saved_at {
    fail error.conflict(
      "The study has been changed or removed since that copy was read. Read it again.",
      code: "stale_copy",
    )
  }

  if state.studies.get(id) is some(stored)
      and sent.saved_by(stored.reviewer, stored.saved_at) == stored {
    return http.json_of(200, Entry(id, stored))
  }

  saved_at = next_saved_at(state.last_saved_at(id), now)
  records.put(edit state.studies, id, sent.saved_by(reviewer, saved_at))
}

// No two versions of a study may share a time, even if the clock stands still or is set back.
fn next_saved_at(last: Moment?, now: Moment) -> Moment {
  earlier = last else return now
  if earlier < now { return now }
  Moment.checked_from_ms(earlier.ms() + 1) else panic("it's within 18,000 years of 1970")
}

fn remove_study(caller: SignedIn<Text>, request: Request, id: Code) -> Response {
  write_as_legal(caller, request, (state, _) => {
    if state.last_saved_at(id) is some(moment) { state.removed_studies.put(id, moment) }
    records.remove(edit state.studies, id)
  })
}
