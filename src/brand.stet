// The routes for what brand managers enter. The rules in state.stet refuse a change that doesn't
// fit the other records.
import error
import server/http { Request, Response, SignedIn }
import server/verbs { Verbs }
import ./access { write_as_brand }
import ./fields { Code }
import ./records { Entry, Page, Paging }
import ./state { database, Design, Product, Recipe }

pub fn add_routes(edit router: http.Router<Text>) {
  router.read("GET /recipes", list_recipes)
  router.read("GET /recipes/:id", show_recipe)

  // allow(mass-assignment): the sender is meant to set every field.
  router.write("PUT /recipes/:id", put_recipe)
  router.write("DELETE /recipes/:id", remove_recipe)

  router.read("GET /products", list_products)
  router.read("GET /products/:id", show_product)

  // allow(mass-assignment): the sender is meant to set every field.
  router.write("PUT /products/:id", put_product)
  router.write("DELETE /products/:id", remove_product)

  router.read("GET /designs", list_designs)
  router.read("GET /designs/:id", show_design)

  // allow(mass-assignment): the sender is meant to set every field.
  router.write("PUT /designs/:id", put_design)
  router.write("DELETE /designs/:id", remove_design)
}

fn list_recipes(_: SignedIn<Text>, request: Request, paging: Paging) -> Page<Entry<Recipe>> {
  database.read(request, state => records.list(state.recipes, paging))
}

fn show_recipe(_: SignedIn<Text>, id: Code) -> Entry<Recipe> {
  Entry(id, error.found(database.state().recipes.get(id)))
}

fn put_recipe(caller: SignedIn<Text>, request: Request, id: Code, sent: Recipe) -> Response {
  write_as_brand(caller, request, (state, _) => records.put(edit state.recipes, id, sent))
}

fn remove_recipe(caller: SignedIn<Text>, request: Request, id: Code) -> Response {
  write_as_brand(caller, request, (state, _) => records.remove(edit state.recipes, id))
}

fn list_products(_: SignedIn<Text>, request: Request, paging: Paging) -> Page<Entry<Product>> {
  database.read(request, state => records.list(state.products, paging))
}

fn show_product(_: SignedIn<Text>, id: Code) -> Entry<Product> {
  Entry(id, error.found(database.state().products.get(id)))
}

fn put_product(caller: SignedIn<Text>, request: Request, id: Code, sent: Product) -> Response {
  write_as_brand(caller, request, (state, _) => records.put(edit state.products, id, sent))
}

fn remove_product(caller: SignedIn<Text>, request: Request, id: Code) -> Response {
  write_as_brand(caller, request, (state, _) => records.remove(edit state.products, id))
}

fn list_designs(_: SignedIn<Text>, request: Request, paging: Paging) -> Page<Entry<Design>> {
  database.read(request, state => records.list(state.designs, paging))
}

fn show_design(_: SignedIn<Text>, id: Code) -> Entry<Design> {
  Entry(id, error.found(database.state().designs.get(id)))
}

fn put_design(caller: SignedIn<Text>, request: Request, id: Code, sent: Design) -> Response {
  write_as_brand(caller, request, (state, _) => records.put(edit state.designs, id, sent))
}

fn remove_design(caller: SignedIn<Text>, request: Request, id: Code) -> Response {
  write_as_brand(caller, request, (state, _) => records.remove(edit state.designs, id))
}
