// The routes for what legal reviewers enter.
import error
import server/http { Request, Response, SignedIn }
import server/verbs { Verbs }
import ./access { write_as_legal }
import ./fields { Code }
import ./records { Entry, Page, Paging }
import ./state { database, Market }

pub fn add_routes(edit router: http.Router<Text>) {
  router.read("GET /markets", list_markets)
  router.read("GET /markets/:id", show_market)

  // allow(mass-assignment): the sender is meant to set every field.
  router.write("PUT /markets/:id", put_market)
  router.write("DELETE /markets/:id", remove_market)
}

fn list_markets(_: SignedIn<Text>, request: Request, paging: Paging) -> Page<Entry<Market>> {
  database.read(request, state => records.list(state.markets, paging))
}

fn show_market(_: SignedIn<Text>, id: Code) -> Entry<Market> {
  Entry(id, error.found(database.state().markets.get(id)))
}

fn put_market(caller: SignedIn<Text>, request: Request, id: Code, market: Market) -> Response {
  write_as_legal(caller, request, (state, _) => records.put(edit state.markets, id, market))
}

fn remove_market(caller: SignedIn<Text>, request: Request, id: Code) -> Response {
  write_as_legal(caller, request, (state, _) => records.remove(edit state.markets, id))
}
