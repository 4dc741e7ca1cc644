// The routes by which legal reviewers link a claim to a study, for one recipe in one market.
import error
import json { Json }
import server/http { Request, Response, SignedIn }
import server/verbs { Verbs }
import ./access { caller_name, write_as_legal }
import ./fields { Code }
import ./records { Page, Paging }
import ./recount
import ./state { database, Link, LinkKey }

pub fn add_routes(edit router: http.Router<Text>) {
  router.read("GET /claims/:id/links", list)
  router.write("PUT /claims/:id/links/:market/:recipe/:study", link)
  router.write("DELETE /claims/:id/links/:market/:recipe/:study", unlink)
}

data LinkView is Json { market: Code, recipe: Code, study: Code, reviewer: Text, linked_at: Moment }

fn view(key: LinkKey, stored: Link) -> LinkView {
  (_, market, recipe, study) = key
  LinkView { market, recipe, study, reviewer: stored.reviewer, linked_at: stored.linked_at }
}

fn list(_: SignedIn<Text>, request: Request, id: Code, paging: Paging) -> Page<LinkView> {
  database.read(request, state => {
    if not state.claims.has(id) { fail error.not_found() }
    page = state.links.all().under(id).page(paging.from, paging.limit, (key, row) => view(key, row))
    Page { items: page.items, next: page.next }
  })
}

// The rules in state.stet refuse the link unless the study covers the recipe.
fn link(
  caller: SignedIn<Text>,
  request: Request,
  id: Code,
  market: Code,
  recipe: Code,
  study: Code,
) -> Response {
  write_as_legal(caller, request, (state, tx) => {
    key: LinkKey = (id, market, recipe, study)
    if state.links.get(key) is some(earlier) { return http.json_of(200, view(key, earlier)) }

    added = Link { reviewer: caller_name(state, tx), linked_at: tx.now }
    state.links.insert(key, added)
    http.json_of(201, view(key, added))
  })
}

fn unlink(
  caller: SignedIn<Text>,
  request: Request,
  id: Code,
  market: Code,
  recipe: Code,
  study: Code,
) -> Response {
  write_as_legal(caller, request, (state, tx) => {
    // An earlier change has a later time if the clock has been set back.
    earlier = recount.last_change(state, id, market) else tx.now
    state.unlinked.put((id, market), max(earlier, tx.now))
    records.remove(edit state.links, (id, market, recipe, study))
  })
}
