// Two searches of the whole server, which find each new route by themselves. The tests of each
// subject are in scenes/.
import server/access_test { Customer }
import server/request_search
import server/scenarios
import ./scenes/bodies { ad_claim, design, listing, market, order, product, recipe, study }
import ./scenes/steps { add, hire, log_in, new_person, update, with_server }

with scenarios

// Adds a team with a person in each role, and a record of every kind. All teams work for one
// company, so they share everything.
fn set_up_team(name: Str) -> Customer {
  admin = log_in("admin")
  (lee, bo) = (hire("{name}-lee", "legal_reviewer"), hire("{name}-bo", "brand_manager"))
  reader = hire("{name}-reader", "reader")
  spare_id = admin.post("/people", new_person("{name}-spare", "reader")).text_at("id")
  update(admin, "/people/{spare_id}/role", `{"role":"legal_reviewer"}`)

  both: List<Text> = [name, "{name}-2"]
  for id in both { add(bo, "/recipes/{id}", recipe()) }
  add(bo, "/products/{name}", product([("2027-01-01", name)]))
  add(lee, "/markets/{name}", market())
  for id in both { add(lee, "/claims/{id}", ad_claim()) }
  add(lee, "/studies/{name}", study(recipes: both))
  add(lee, "/claims/{name}/links/{name}/{name}/{name}")
  add(bo, "/designs/{name}", design(product_id: name, claims: both, boxes_per_pallet: 1_200))
  add(bo, "/designs/{name}/markets/{name}", listing(boxes: 50_000))
  update(bo, "/designs/{name}", bo.get("/designs/{name}").body)

  // The search seldom removes a record by chance, since most are in use.
  for (client, kind, body) in [
    (lee, "markets", market()),
    (lee, "claims", ad_claim("Gentle on wool", study_days: 30)),
    (lee, "studies", study(recipes: [name])),
    (bo, "recipes", recipe("9% surfactant")),
    (bo, "products", product([("2027-01-01", name)])),
    (bo, "designs", design(product_id: name, claims: [name])),
  ] {
    add(client, "/{kind}/{name}-spare", body)
    expect client.delete("/{kind}/{name}-spare").status() == 204
  }

  spare_link = "/claims/{name}-2/links/{name}/{name}/{name}"
  add(lee, spare_link)
  expect lee.delete(spare_link).status() == 204
  expect bo.delete("/designs/{name}/markets/{name}").status() == 204
  add(bo, "/designs/{name}/markets/{name}", listing(boxes: 50_000))

  orders = "/designs/{name}/markets/{name}/orders"
  for id in ["{name}", "{name}-spare"] { add(bo, "{orders}/{id}", order()) }
  expect bo.delete("{orders}/{name}-spare").status() == 204

  evidence_routes = "PUT DELETE /markets/* /claims/* /studies/*"
  brand_routes = "PUT DELETE /recipes/* /products/* /designs/*"
  Customer {
    people: [lee, bo, reader],
    staff: [admin],
    staff_only: ["POST PUT DELETE /people/*"],
    refused: [
      (lee, brand_routes),
      (bo, evidence_routes),
      (reader, "POST PUT DELETE /* except /login /logout /password"),
    ],
  }
}

test "each route refuses strangers and the wrong roles" {
  set_time_limit(5m)
  access_test.run(with_server, set_up_team, [:shared("/*")])
}

test "no sequence of requests causes a panic or a 500" (seed: request_search.Seed) {
  set_time_limit(3m)
  request_search.run(with_server, seed, set_up_team)
}
