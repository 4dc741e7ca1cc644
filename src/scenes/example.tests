// The records that most scenes start from. The design big holds suds, which is made from powder-1,
// and says "twice" in the market us. The study wash backs that through 2027. So filling is allowed
// through 2027-09-22, which is 206 days from the count, at 100 boxes a day.
import server/scenarios { Reply, TestClient }
import ./bodies { ad_claim, design, listing, market, product, recipe, study }
import ./steps { add, date_at, hire }

pub const wash_link = "/claims/twice/links/us/powder-1/wash"
pub const us_listing = "/designs/big/markets/us"
pub const us_orders = "/designs/big/markets/us/orders"
pub const us_plan = "/designs/big/markets/us/plan"

// Enters the market, the claim and the study, without a link, and the recipes powder-1 and
// powder-2. Returns lee, who is a legal reviewer, and bo, who is a brand manager.
pub fn set_up_evidence(wash: Text = study()) -> (TestClient, TestClient) {
  (lee, bo) = (hire("lee", "legal_reviewer"), hire("bo", "brand_manager"))
  add(bo, "/recipes/powder-1", recipe())
  add(bo, "/recipes/powder-2", recipe("9% surfactant"))
  add(lee, "/markets/us", market())
  add(lee, "/claims/twice", ad_claim())
  add(lee, "/studies/wash", wash)
  (lee, bo)
}

// The same, and then the rest of the example.
pub fn set_up_example(
  wash: Text = study(),
  suds: Text = product(),
  big: Text = design(),
  stock: Text = listing(),
  is_linked: Bool = true,
) -> (TestClient, TestClient) {
  (lee, bo) = set_up_evidence(wash)
  add(bo, "/products/suds", suds)
  add_design(bo, "big", big, stock)
  if is_linked { add(lee, wash_link) }
  (lee, bo)
}

// Adds a design, and its stock in the market us.
pub fn add_design(bo: TestClient, id: Str, body: Text = design(), stock: Text = listing()) {
  add(bo, "/designs/{id}", body)
  add(bo, "/designs/{id}/markets/us", stock)
}

// Adds a study of one recipe, and links it to "twice" in the market us.
pub fn add_linked_study(lee: TestClient, id: Str, of: Str, valid_from: Str, valid_through: Str) {
  add(
    lee,
    "/studies/{id}",
    study(recipes: [of], valid_from: valid_from, valid_through: valid_through),
  )
  add(lee, "/claims/twice/links/us/{of}/{id}")
}

// Returns the plan's `runs_out_on`, and then its `next_order` as (order_by, arrives_on, most_boxes,
// pallets).
pub fn advice(client: TestClient, on: Str = "2027-03-01") -> Text {
  plan = client.get("{us_plan}?on={on}")
  runs_out_on = date_at(plan, "runs_out_on")
  if plan.json_at("next_order") == "null" { return "{runs_out_on} null" }
  dates = ["order_by", "arrives_on"].map(field => plan.text_at("next_order.{field}"))
  (boxes, pallets) = (plan.int_at("next_order.most_boxes"), plan.int_at("next_order.pallets"))
  "{runs_out_on} ({dates.join(", ")}, {boxes}, {pallets})"
}

// Returns each order's id, with its used and stranded boxes.
pub fn order_uses(plan: Reply) -> List<Text> {
  List.filled_by(plan.int_at("orders.size"), at => {
    (used, stranded) = (plan.int_at("orders.{at}.used"), plan.int_at("orders.{at}.stranded"))
    "{plan.text_at("orders.{at}.id")} {used} {stranded}"
  })
}
