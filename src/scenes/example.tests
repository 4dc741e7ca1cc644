// The records that most scenes start from. The design big holds suds, which is made from powder-1,
// and says "twice" in the market us. The study wash backs that through 2027. So filling is allowed
// through 2027-09-22, which is 206 days from the count, at 100 boxes a day.
import server/scenarios { TestClient }
import ./bodies { ad_claim, design, listing, market, product, recipe, study }
import ./steps { add, hire }

pub const wash_link = "/claims/twice/links/us/powder-1/wash"
pub const us_listing = "/designs/big/markets/us"
pub const us_orders = "/designs/big/markets/us/orders"
pub const us_plan = "/designs/big/markets/us/plan"

// Enters the market, the claim and the study, without a link, and the recipes powder-1 and
// powder-2. Returns lee, who is a legal reviewer, and bo, who is a brand manager.
pub fn set_up_evidence(wash: Text = study()) -> (TestClient, TestClient) {
  (lee, bo) = (hire("lee", "legal_reviewer"), hire("bo", "brand_manager"))
  add(bo, "/recipes/powder-1", recipe())
  add(bo, "/recipes/powder-2", recipe("9% surfactant"))
  add(lee, "/markets/us", market())
  add(lee, "/claims/twice", ad_claim())
  add(lee, "/studies/wash", wash)
  (lee, bo)
}

// The same, and then the rest of the example.
pub fn set_up_example(
  wash: Text = study(),
  suds: Text = product(),
  big: Text = design(),
  stock: Text = listing(),
  is_linked: Bool = true,
) -> (TestClient, TestClient) {
  (lee, bo) = set_up_evidence(wash)
  add(bo, "/products/suds", suds)
  add_design(bo, "big", big, stock)
  if is_linked { add(lee, wash_link) }
  (lee, bo)
}

// Adds a design, and its stock in the market us.
pub fn add_design(bo: TestClient, id: Str, body: Text = design(), stock: Text = listing()) {
  add(bo, "/designs/{id}", body)
  add(bo, "/designs/{id}/markets/us", stock)
}

// Adds a study of one recipe, and links it to "twice" in the market us.
pub fn add_linked_study(lee: TestClient, id: Str, of: Str, valid_from: Str, valid_through: Str) {
  add(
    lee,
    "/studies/{id}",
    study(recipes: [of], valid_from: valid_from, valid_through: valid_through),
  )
  add(lee, "/claims/twice/links/us/{of}/{id}")
}
