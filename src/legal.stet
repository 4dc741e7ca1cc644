// The routes for what legal reviewers enter.
import server/http { Request, Response, SignedIn }
import server/verbs { Verbs }
import ./fields { Code }
import ./state { database, Market }

pub fn add_routes(edit router: http.Router<Text>) { router.write("PUT /markets/:id", put_market) }

fn put_market(caller: SignedIn<Text>, request: Request, id: Code, market: Market) -> Response {
  database.write(request, caller, (state, _) => {
    status: u16 = if state.markets.has(id) { 200 } else { 201 }
    state.markets.put(id, market)
    http.json_of(status, market)
  })
}
