// The routes for what brand managers enter. The rules in state.stet refuse a change that doesn't
// fit the other records.
import error
import time
import server/http { Request, Response, SignedIn }
import server/verbs { Verbs }
import ./access { write_as_brand }
import ./fields { Code, Day }
import ./recipe_changes { is_filled_with, is_rewritten }
import ./records { Entry, Page, Paging, Sent }
import ./state { database, Design, Listing, ListingKey, Product, Recipe, State }
import ./supply { Order }

pub fn add_routes(edit router: http.Router<Text>) {
  router.read("GET /recipes", list_recipes)
  router.read("GET /recipes/:id", show_recipe)

  // allow(mass-assignment): the sender is meant to set every field.
  router.write("PUT /recipes/:id", put_recipe)
  router.write("DELETE /recipes/:id", remove_recipe)

  router.read("GET /products", list_products)
  router.read("GET /products/:id", show_product)

  // allow(mass-assignment): the sender is meant to set every field.
  router.write("PUT /products/:id", put_product)
  router.write("DELETE /products/:id", remove_product)

  router.read("GET /designs", list_designs)
  router.read("GET /designs/:id", show_design)

  // allow(mass-assignment): the sender is meant to set every field.
  router.write("PUT /designs/:id", put_design)
  router.write("DELETE /designs/:id", remove_design)

  router.read("GET /designs/:id/markets", list_listings)
  router.read("GET /designs/:id/markets/:market", show_listing)

  // allow(mass-assignment): the sender is meant to set every field.
  router.write("PUT /designs/:id/markets/:market", put_listing)
  router.write("DELETE /designs/:id/markets/:market", remove_listing)

  router.read("GET /designs/:id/markets/:market/orders", list_orders)
  router.read("GET /designs/:id/markets/:market/orders/:order", show_order)

  // allow(mass-assignment): the sender is meant to set every field.
  router.write("PUT /designs/:id/markets/:market/orders/:order", put_order)
  router.write("DELETE /designs/:id/markets/:market/orders/:order", remove_order)
}

fn list_recipes(_: SignedIn<Text>, request: Request, paging: Paging) -> Page<Entry<Recipe>> {
  database.read(request, state => records.list(state.recipes, paging))
}

fn show_recipe(_: SignedIn<Text>, id: Code) -> Entry<Recipe> {
  Entry(id, error.found(database.state().recipes.get(id)))
}

fn put_recipe(caller: SignedIn<Text>, request: Request, id: Code, sent: Sent<Recipe>) -> Response {
  recipe = sent.row_for(id)
  write_as_brand(caller, request, (state, _) => records.put(edit state.recipes, id, recipe))
}

fn remove_recipe(caller: SignedIn<Text>, request: Request, id: Code) -> Response {
  write_as_brand(
    caller,
    request,
    (state, _) => records.retire(edit state.recipes, edit state.removed_recipes, id),
  )
}

fn list_products(_: SignedIn<Text>, request: Request, paging: Paging) -> Page<Entry<Product>> {
  database.read(request, state => records.list(state.products, paging))
}

fn show_product(_: SignedIn<Text>, id: Code) -> Entry<Product> {
  Entry(id, error.found(database.state().products.get(id)))
}

// A Bool would also take other words, such as 1.
type TrueOrFalse = Text where it == "true" or it == "false", "must be true or false"

data Correction is http.Query { correct_past: TrueOrFalse = "false" }

fn Correction.corrects_past(self) -> Bool { @correct_past == "true" }

// `reason` ends with what to send instead.
fn past_changed(reason: error.Sentence) -> error.Error {
  error.conflict("{reason}, or add ?correct_past=true to correct the past.", code: "past_changed")
}

fn put_product(
  caller: SignedIn<Text>,
  request: Request,
  id: Code,
  asked: Correction,
  sent: Sent<Product>,
) -> Response {
  product = sent.row_for(id)
  write_as_brand(caller, request, (state, tx) => {
    save_product(edit state, id, product, asked.corrects_past(), fields.day_of(tx.now))
  })
}

// Boxes from a past day may still be on shelves, and their deadlines rest on that day's recipe.
fn save_product(
  edit state: State,
  id: Code,
  sent: Product,
  corrects_past: Bool,
  today: Day,
) -> Response {
  claim fails
    == (not corrects_past and (old state).products.row(id) is some(stored) and any day: Int {
      day < today.day_number() and is_rewritten(stored.recipes, sent.recipes, day)
    })

  claim if succeeds { state.products.row(id) == sent }

  // Boxes that have been filled are never forgotten by accident.
  claim if not corrects_past and (old state).products.row(id) is some(stored) {
    state.products.row(id) is some(saved) and every recipe: Code {
      every day: Int {
        if day < today.day_number() and is_filled_with(stored.recipes, recipe, day) {
          is_filled_with(saved.recipes, recipe, day)
        }
      }
    }
  }

  if not corrects_past
      and state.products.get(id) is some(stored)
      and recipe_changes.first_rewritten(stored.recipes, sent.recipes, today) is some(first) {
    // A message can hold numbers, but not a date or other text.
    time.Date { year, month, day } = first
    date: error.Sentence = "{year}-{month / 10}{month % 10}-{day / 10}{day % 10}"
    fail past_changed(
      "{date} has passed, and would get another recipe or none. Keep the earlier recipes in the list"
    )
  }

  records.put(edit state.products, id, sent)
}

fn remove_product(caller: SignedIn<Text>, request: Request, id: Code) -> Response {
  write_as_brand(caller, request, (state, _) => records.remove(edit state.products, id))
}

fn list_designs(_: SignedIn<Text>, request: Request, paging: Paging) -> Page<Entry<Design>> {
  database.read(request, state => records.list(state.designs, paging))
}

fn show_design(_: SignedIn<Text>, id: Code) -> Entry<Design> {
  Entry(id, error.found(database.state().designs.get(id)))
}

fn put_design(caller: SignedIn<Text>, request: Request, id: Code, sent: Sent<Design>) -> Response {
  design = sent.row_for(id)
  write_as_brand(caller, request, (state, _) => records.put(edit state.designs, id, design))
}

fn remove_design(caller: SignedIn<Text>, request: Request, id: Code) -> Response {
  write_as_brand(
    caller,
    request,
    (state, _) => records.retire(edit state.designs, edit state.removed_designs, id),
  )
}

// A listing's id is its market's.
fn list_listings(
  _: SignedIn<Text>,
  request: Request,
  id: Code,
  paging: Paging,
) -> Page<Entry<Listing>> {
  database.read(request, state => {
    if not state.designs.has(id) { fail error.not_found() }
    records.page(state.listings.all().under(id), paging, ((_, market), row) => Entry(market, row))
  })
}

fn show_listing(_: SignedIn<Text>, id: Code, market: Code) -> Entry<Listing> {
  Entry(market, error.found(database.state().listings.get((id, market))))
}

fn put_listing(
  caller: SignedIn<Text>,
  request: Request,
  id: Code,
  market: Code,
  asked: Correction,
  sent: Sent<Listing>,
) -> Response {
  listing = sent.row_for(market)
  write_as_brand(caller, request, (state, tx) => {
    save_listing(edit state, (id, market), listing, asked.corrects_past(), fields.day_of(tx.now))
  })
}

// A plan takes the sales rate to have held since the count.
fn save_listing(
  edit state: State,
  key: ListingKey,
  sent: Listing,
  corrects_past: Bool,
  today: Day,
) -> Response {
  claim fails
    == (not corrects_past
      and (old state).listings.row(key) is some(stored)
      and sent.stock.sales_per_week != stored.stock.sales_per_week
      and sent.stock.counted_on == stored.stock.counted_on
      and stored.stock.counted_on.day_number() < today.day_number())

  claim if succeeds { state.listings.row(key) == sent }

  // While a count stands, the boxes that were sold before today never change by accident.
  claim if not corrects_past and (old state).listings.row(key) is some(stored) {
    state.listings.row(key) is some(saved)
      and if saved.stock.counted_on == stored.stock.counted_on {
        every days in 0..=today.day_number() - stored.stock.counted_on.day_number() {
          saved.stock.sales_per_week * days / 7 == stored.stock.sales_per_week * days / 7
        }
      }
  }

  if not corrects_past
      and state.listings.get(key) is some(stored)
      and sent.stock.sales_per_week != stored.stock.sales_per_week
      and sent.stock.counted_on == stored.stock.counted_on
      and sent.stock.counted_on < today {
    fail past_changed(
      "A new sales_per_week would apply to every day since counted_on. Send a new count with it"
    )
  }

  records.put_as(edit state.listings, key, key.1, sent)
}

fn remove_listing(caller: SignedIn<Text>, request: Request, id: Code, market: Code) -> Response {
  write_as_brand(caller, request, (state, _) => records.remove(edit state.listings, (id, market)))
}

fn list_orders(
  _: SignedIn<Text>,
  request: Request,
  id: Code,
  market: Code,
  paging: Paging,
) -> Page<Entry<Order>> {
  database.read(request, state => {
    if not state.listings.has((id, market)) { fail error.not_found() }
    rows = state.orders.all().under((id, market))
    records.page(rows, paging, ((_, _, order), row) => Entry(order, row))
  })
}

fn show_order(_: SignedIn<Text>, id: Code, market: Code, order: Code) -> Entry<Order> {
  Entry(order, error.found(database.state().orders.get((id, market, order))))
}

fn put_order(
  caller: SignedIn<Text>,
  request: Request,
  id: Code,
  market: Code,
  order: Code,
  sent: Sent<Order>,
) -> Response {
  row = sent.row_for(order)
  write_as_brand(caller, request, (state, _) => {
    records.put_as(edit state.orders, (id, market, order), order, row)
  })
}

fn remove_order(
  caller: SignedIn<Text>,
  request: Request,
  id: Code,
  market: Code,
  order: Code,
) -> Response {
  write_as_brand(
    caller,
    request,
    (state, _) => records.remove(edit state.orders, (id, market, order)),
  )
}
