// These tests run the real server on a simulated network, disk and clock.
import json
import tasks
import time
import server/access_test { Customer }
import server/request_search
import server/scenarios {
  Reply, TestClient, anonymous, as_user, day, kill, move_clock, power_loss, start,
}
import ./fields
import ./model { Today, World, on_day }
import ./scenes/steps {
  SmallPage, add, all_pages, conflict, designs_on, hire, items_on, log_in, new_person,
  with_january_server, with_server, with_server_on,
}
import ./state { Claim, Design, Listing, Product }

with scenarios

const one_recipe = `{"name":"Suds","recipes":[{"from":"2027-01-01","recipe":"old"}]}`

const wash_trial =
  `{"title":"Wash trial","recipes":["old"],"valid_from":"2026-01-01","valid_through":"2027-12-31"}`

const big_box =
  `{"name":"Big box","product":"suds","claims":["twice"],"print_days":20,"fill_days":5}`

const us_sales = `{"ship_days":15,"shelf_days":80,"stock":{"boxes":50000,"counted_on":"2027-03-01","sales_per_week":700}}`

fn order(boxes: Int, arrives_on: Str) -> Text {
  json.object().put("boxes", boxes).put("arrives_on", arrives_on).finish()
}

// The body of a design like "big", with this JSON as its `boxes_per_pallet`.
fn packed_by(size: Str) -> Text { big_box.replace("}", `,"boxes_per_pallet":` + size + "}") }

// Enters the world's design as "big", in both of its markets. Returns a legal reviewer.
fn enter(world: World) -> TestClient {
  (lee, bo) = (hire("lee", "legal_reviewer"), hire("bo", "brand_manager"))
  for recipe in model.Recipe.all { add(bo, "/recipes/{recipe}", `{"formula":"12% soap"}`) }
  for wording in model.Wording.all {
    add(lee, "/claims/{wording}", json.encode(Claim {
      wording: wording.name,
      study_days: wording.study_days,
    }))
  }

  (print_days, fill_days, ship_days, shelf_days) = world.lead
  claims: fields.Codes = if world.says_gentle { ["twice", "gentle"] } else { ["twice"] }
  add(bo, "/products/suds", json.encode(Product { name: "Suds", recipes: world.changes() }))
  add(bo, "/designs/big", json.encode(Design {
    name: "Big box",
    product: "suds",
    claims,
    print_days,
    fill_days,
    boxes_per_pallet: world.boxes_per_pallet,
  }))

  for market in ["us", "ca"] {
    add(lee, "/markets/{market}", `{"name":"A"}`)
    add(bo, "/designs/big/markets/{market}", json.encode(Listing {
      ship_days,
      shelf_days,
      stock: world.stock(),
    }))
  }

  for (market, orders) in [("us", world.placed()), ("ca", world.abroad().placed())] {
    for (id, sent) in orders {
      add(bo, "/designs/big/markets/{market}/orders/{id}", json.encode(sent))
    }
  }

  for id, link in world.links {
    study = link.study()
    add(
      lee,
      "/studies/{id}",
      json.object()
        .put("title", study.title)
        .put("recipes", study.recipes)
        .put("valid_from", study.valid_from)
        .put("valid_through", study.valid_through)
        .finish(),
    )
    reply = lee.put("/claims/{link.wording}/links/{link.market()}/{link.linked_to}/{id}", "")
    expect reply.status()
      == if link.covers_both or link.covers == link.linked_to { 201 } else { 409 }
  }

  lee
}

// Puts the design and the market before an object's own fields.
fn under(market: Str, object: Str) -> Text {
  `{"design":"big","market":` + json.quote(market) + "," + object[1..]
}

// Puts `needs_recount` after an object's own fields.
fn with_recount(object: Str, is_needed: Bool) -> Text {
  object[..object.size - 1] + `,"needs_recount":` + "{is_needed}}"
}

test "the server's plans, deadlines and reorders agree with the model" (
  world: World,
  today: Today,
  limit: SmallPage,
) {
  set_time_limit(2m)
  with_server(() => {
    lee = enter(world)
    var plans = List<Text>(), deadlines = List<(time.Date, Text)>()
    var reorders = List<(time.Date, Text)>()
    for (market, local) in [("ca", world.abroad()), ("us", world)] {
      // The links are entered on 2027-03-01, which is after every count.
      (expected, is_outdated) = (local.plan(today), local.has_links())
      plans.push(under(market, with_recount(json.encode(expected), is_outdated)))
      expect lee.get("/designs/big/markets/{market}/plan?on={on_day(today)}").body == plans.last()
      for it in expected.deadlines {
        deadlines.push((it.start_by, under(market, json.encode(it))))
      }

      outlook = expected.outlook.value
      if outlook.next_order is some(next) {
        item = `{"runs_out_on":` + json.encode(outlook.runs_out_on) + "," + json.encode(next)[1..]
        reorders.push((next.order_by, under(market, with_recount(item, is_outdated))))
      }
    }

    query = "on={on_day(today)}&limit={limit}"
    expect all_pages(lee, "/plans?{query}") == plans

    // Ties go by market, claim, recipe and first needed day, which is the order of their JSON.
    expect all_pages(lee, "/deadlines?{query}") == deadlines.sorted().map(it => it.1)
    expect all_pages(lee, "/reorders?{query}") == reorders.sorted_by(it => it.0).map(it => it.1)
  })
}

// Adds a team with a person in each role, and a record of every kind, for the two searches below.
// All teams work for one company, so they share everything.
fn set_up_team(name: Str) -> Customer {
  admin = log_in("admin")
  (lee, bo) = (hire("{name}-lee", "legal_reviewer"), hire("{name}-bo", "brand_manager"))
  reader = hire("{name}-reader", "reader")
  spare_id = admin.post("/people", new_person("{name}-spare", "reader")).text_at("id")
  expect admin.put("/people/{spare_id}/role", `{"role":"legal_reviewer"}`).status() == 200

  for id in ["{name}", "{name}-2"] { add(bo, "/recipes/{id}", `{"formula":"12% soap"}`) }
  add(bo, "/products/{name}", one_recipe.replace("old", name))
  add(lee, "/markets/{name}", `{"name":"USA"}`)
  for id in ["{name}", "{name}-2"] {
    add(lee, "/claims/{id}", `{"wording":"Lasts twice as long","study_days":60}`)
  }

  both = json.encode(["{name}", "{name}-2"])
  add(lee, "/studies/{name}", wash_trial.replace(`["old"]`, both))
  add(lee, "/claims/{name}/links/{name}/{name}/{name}", "")
  add(bo, "/designs/{name}", packed_by("1200").replace("suds", name).replace(`["twice"]`, both))
  add(bo, "/designs/{name}/markets/{name}", us_sales)
  expect bo.put("/designs/{name}", bo.get("/designs/{name}").body).status() == 200

  // The search seldom removes a record by chance, since most are in use.
  for (client, kind, body) in [
    (lee, "markets", `{"name":"USA"}`),
    (lee, "claims", `{"wording":"Gentle on wool","study_days":30}`),
    (lee, "studies", wash_trial.replace("old", name)),
    (bo, "recipes", `{"formula":"9% soap"}`),
    (bo, "products", one_recipe.replace("old", name)),
    (bo, "designs", big_box.replace("suds", name).replace("twice", name)),
  ] {
    add(client, "/{kind}/{name}-spare", body)
    expect client.delete("/{kind}/{name}-spare").status() == 204
  }

  spare_link = "/claims/{name}-2/links/{name}/{name}/{name}"
  add(lee, spare_link, "")
  expect lee.delete(spare_link).status() == 204
  expect bo.delete("/designs/{name}/markets/{name}").status() == 204
  add(bo, "/designs/{name}/markets/{name}", us_sales)

  orders = "/designs/{name}/markets/{name}/orders"
  for id in ["{name}", "{name}-spare"] { add(bo, "{orders}/{id}", order(500, "2027-04-01")) }
  expect bo.delete("{orders}/{name}-spare").status() == 204

  evidence_routes = "PUT DELETE /markets/* /claims/* /studies/*"
  brand_routes = "PUT DELETE /recipes/* /products/* /designs/*"
  Customer {
    people: [lee, bo, reader],
    staff: [admin],
    staff_only: ["POST PUT DELETE /people/*"],
    refused: [
      (lee, brand_routes),
      (bo, evidence_routes),
      (reader, "POST PUT DELETE /* except /login /logout /password"),
    ],
  }
}

test "each route refuses strangers and the wrong roles" {
  set_time_limit(5m)
  access_test.run(with_server, set_up_team, [:shared("/*")])
}

test "no sequence of requests causes a panic or a 500" (seed: request_search.Seed) {
  set_time_limit(3m)
  request_search.run(with_server, seed, set_up_team)
}
