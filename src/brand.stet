// The routes for what brand managers enter. The rules in state.stet refuse a change that doesn't
// fit the other records.
import error
import server/http { Request, Response, SignedIn }
import server/verbs { Verbs }
import ./access { write_as_brand }
import ./fields { Code }
import ./records { Entry, Page, Paging }
import ./state { database, Design, Listing, Product, Recipe }

pub fn add_routes(edit router: http.Router<Text>) {
  router.read("GET /recipes", list_recipes)
  router.read("GET /recipes/:id", show_recipe)

  // allow(mass-assignment): the sender is meant to set every field.
  router.write("PUT /recipes/:id", put_recipe)
  router.write("DELETE /recipes/:id", remove_recipe)

  router.read("GET /products", list_products)
  router.read("GET /products/:id", show_product)

  // allow(mass-assignment): the sender is meant to set every field.
  router.write("PUT /products/:id", put_product)
  router.write("DELETE /products/:id", remove_product)

  router.read("GET /designs", list_designs)
  router.read("GET /designs/:id", show_design)

  // allow(mass-assignment): the sender is meant to set every field.
  router.write("PUT /designs/:id", put_design)
  router.write("DELETE /designs/:id", remove_design)

  router.read("GET /designs/:id/markets", list_listings)
  router.read("GET /designs/:id/markets/:market", show_listing)

  // allow(mass-assignment): the sender is meant to set every field.
  router.write("PUT /designs/:id/markets/:market", put_listing)
  router.write("DELETE /designs/:id/markets/:market", remove_listing)
}

fn list_recipes(_: SignedIn<Text>, request: Request, paging: Paging) -> Page<Entry<Recipe>> {
  database.read(request, state => records.list(state.recipes, paging))
}

fn show_recipe(_: SignedIn<Text>, id: Code) -> Entry<Recipe> {
  Entry(id, error.found(database.state().recipes.get(id)))
}

fn put_recipe(caller: SignedIn<Text>, request: Request, id: Code, sent: Recipe) -> Response {
  write_as_brand(caller, request, (state, _) => records.put(edit state.recipes, id, sent))
}

fn remove_recipe(caller: SignedIn<Text>, request: Request, id: Code) -> Response {
  write_as_brand(
    caller,
    request,
    (state, _) => records.retire(edit state.recipes, edit state.removed_recipes, id),
  )
}

fn list_products(_: SignedIn<Text>, request: Request, paging: Paging) -> Page<Entry<Product>> {
  database.read(request, state => records.list(state.products, paging))
}

fn show_product(_: SignedIn<Text>, id: Code) -> Entry<Product> {
  Entry(id, error.found(database.state().products.get(id)))
}

fn put_product(caller: SignedIn<Text>, request: Request, id: Code, sent: Product) -> Response {
  write_as_brand(caller, request, (state, _) => records.put(edit state.products, id, sent))
}

fn remove_product(caller: SignedIn<Text>, request: Request, id: Code) -> Response {
  write_as_brand(caller, request, (state, _) => records.remove(edit state.products, id))
}

fn list_designs(_: SignedIn<Text>, request: Request, paging: Paging) -> Page<Entry<Design>> {
  database.read(request, state => records.list(state.designs, paging))
}

fn show_design(_: SignedIn<Text>, id: Code) -> Entry<Design> {
  Entry(id, error.found(database.state().designs.get(id)))
}

fn put_design(caller: SignedIn<Text>, request: Request, id: Code, sent: Design) -> Response {
  write_as_brand(caller, request, (state, _) => records.put(edit state.designs, id, sent))
}

fn remove_design(caller: SignedIn<Text>, request: Request, id: Code) -> Response {
  write_as_brand(
    caller,
    request,
    (state, _) => records.retire(edit state.designs, edit state.removed_designs, id),
  )
}

// A listing's id is its market's.
fn list_listings(
  _: SignedIn<Text>,
  request: Request,
  id: Code,
  paging: Paging,
) -> Page<Entry<Listing>> {
  database.read(request, state => {
    if not state.designs.has(id) { fail error.not_found() }
    rows = state.listings.all().under(id)
    page = rows.page(paging.from, paging.limit, ((_, market), row) => Entry(market, row))
    Page { items: page.items, next: page.next }
  })
}

fn show_listing(_: SignedIn<Text>, id: Code, market: Code) -> Entry<Listing> {
  Entry(market, error.found(database.state().listings.get((id, market))))
}

fn put_listing(
  caller: SignedIn<Text>,
  request: Request,
  id: Code,
  market: Code,
  sent: Listing,
) -> Response {
  write_as_brand(caller, request, (state, _) => {
    status: u16 = if state.listings.has((id, market)) { 200 } else { 201 }
    state.listings.put((id, market), sent)
    http.json_of(status, Entry(market, sent))
  })
}

fn remove_listing(caller: SignedIn<Text>, request: Request, id: Code, market: Code) -> Response {
  write_as_brand(caller, request, (state, _) => records.remove(edit state.listings, (id, market)))
}
