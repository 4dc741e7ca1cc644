// These tests run the real server on a simulated network, disk and clock.
import json
import tasks
import time
import server/access_test { Customer }
import server/request_search
import server/scenarios {
  Reply, TestClient, anonymous, as_user, day, kill, move_clock, power_loss, start,
}
import ./fields
import ./model { Today, World, on_day }
import ./samples
import ./scenes/steps {
  SmallPage, add, all_pages, conflict, designs_on, hire, items_on, log_in, new_person,
  with_january_server, with_server, with_server_on,
}
import ./state { Claim, Design, Listing, Product }
import ./stock { Stock }

with scenarios

const one_recipe = `{"name":"Suds","recipes":[{"from":"2027-01-01","recipe":"old"}]}`

const wash_trial =
  `{"title":"Wash trial","recipes":["old"],"valid_from":"2026-01-01","valid_through":"2027-12-31"}`

// Enters a claim, and a study of the recipe "old" that's not linked to it yet. Returns a legal
// reviewer and a brand manager.
fn set_up_evidence() -> (TestClient, TestClient) {
  (lee, bo) = (hire("lee", "legal_reviewer"), hire("bo", "brand_manager"))
  add(bo, "/recipes/old", `{"formula":"12% soap"}`)
  add(bo, "/recipes/new", `{"formula":"9% soap"}`)
  add(lee, "/markets/us", `{"name":"USA"}`)
  add(lee, "/claims/twice", `{"wording":"Lasts twice as long","study_days":60}`)
  add(lee, "/studies/wash", wash_trial)
  (lee, bo)
}

const wash_link = "/claims/twice/links/us/old/wash"

const big_box =
  `{"name":"Big box","product":"suds","claims":["twice"],"print_days":20,"fill_days":5}`

const us_sales = `{"ship_days":15,"shelf_days":80,"stock":{"boxes":50000,"counted_on":"2027-03-01","sales_per_week":700}}`

// Also enters a design, and its stock for the market "us".
fn set_up_design() -> (TestClient, TestClient) {
  (lee, bo) = set_up_evidence()
  add(bo, "/products/suds", one_recipe)
  add(bo, "/designs/big", big_box)
  add(bo, "/designs/big/markets/us", us_sales)
  (lee, bo)
}

const us_plan = "/designs/big/markets/us/plan"

test "plans are listed by design, and deadlines by when their studies must start" {
  with_server(() => {
    (lee, bo) = set_up_design()
    add(lee, wash_link, "")
    for (id, print_days) in [("c", 10), ("d", 40), ("e", 20), ("f", 5), ("g", 30), ("h", 40)] {
      add(bo, "/designs/{id}", big_box.replace("20", "{print_days}"))
      add(bo, "/designs/{id}/markets/us", us_sales)
    }

    plans = lee.get("/plans?limit=2&on=2027-04-01")
    expect plans.json_at("items.0") == lee.get("{us_plan}?on=2027-04-01").body
    expect lee.get("/plans?from={plans.text_at("next")}").text_at("items.0.design") == "d"

    var from = ""
    for design in ["d", "h", "g", "big", "e", "c", "f"] {
      page = lee.get("/deadlines?limit=1&from={from}")
      expect page.int_at("items.size") == 1 and page.text_at("items.0.design") == design
      expect (page.json_at("next") == "null") == (design == "f")
      if design != "f" { from = page.text_at("next") }
    }

    expect lee.get("/deadlines?from=").text_at("items.0.start_by") == "2027-06-15"
    expect bo.delete("/designs/f/markets/us").status() == 204
    expect lee.get("/deadlines?from={from}").body == `{"items":[],"next":null}`
  })
}

// Enters README.md's example, but with 5,000 boxes. Filling is allowed through 2027-09-22, which is
// 206 days at 100 boxes a day.
fn set_up_low_stock() -> (TestClient, TestClient) {
  (lee, bo) = set_up_design()
  add(lee, wash_link, "")
  count_stock(bo, 5_000, "2027-03-01", 700)
  (lee, bo)
}

fn sales(boxes: Int, counted_on: Str, sales_per_week: Int) -> Text {
  counted = Stock { boxes, counted_on: samples.date(counted_on), sales_per_week }
  json.encode(Listing { ship_days: 15, shelf_days: 80, stock: counted })
}

fn count_stock(bo: TestClient, boxes: Int, counted_on: Str, sales_per_week: Int) {
  expect bo.put("/designs/big/markets/us", sales(boxes, counted_on, sales_per_week)).status() == 200
}

const us_orders = "/designs/big/markets/us/orders"

fn order(boxes: Int, arrives_on: Str) -> Text {
  json.object().put("boxes", boxes).put("arrives_on", arrives_on).finish()
}

test "reorders are listed by when they must be placed, and then by design" {
  with_server(() => {
    (_, bo) = set_up_low_stock()
    for (id, boxes) in [("bag", 5_000), ("small", 3_000), ("tub", 50_000)] {
      add(bo, "/designs/{id}", big_box)
      add(bo, "/designs/{id}/markets/us", sales(boxes, "2027-03-01", 700))
    }

    small = `{"design":"small","market":"us","runs_out_on":"2027-03-31","order_by":"2027-03-11","arrives_on":"2027-03-31","most_boxes":17600,"pallets":17600,"needs_recount":false}`
    big = `{"design":"big","market":"us","runs_out_on":"2027-04-20","order_by":"2027-03-31","arrives_on":"2027-04-20","most_boxes":15600,"pallets":15600,"needs_recount":false}`
    bag = big.replace("big", "bag")
    reader = hire("ann", "reader")
    expect reader.get("/reorders?on=2027-03-01").json_at("items") == "[{small},{bag},{big}]"
    expect reader.get("/reorders").json_at("items") == "[{small},{bag},{big}]"

    first = reader.get("/reorders?on=2027-03-01&limit=2")
    expect first.json_at("items") == "[{small},{bag}]"
    second = reader.get("/reorders?on=2027-03-01&limit=2&from={first.text_at("next")}")
    expect second.json_at("items") == "[{big}]" and second.json_at("next") == "null"
    expect reader.get("/reorders?limit=3").json_at("next") == "null"
    expect reader.get("/reorders?on=2027-09-03").json_at("items") == "[]"

    add(bo, "{us_orders}/po-1", order(15_600, "2027-04-20"))
    expect reader.get("/reorders").json_at("items") == "[{small},{bag}]"
    expect reader.get("/reorders?from={first.text_at("next")}").body == `{"items":[],"next":null}`
  })
}

test "reorders that tie are listed by design before market" {
  with_server(() => {
    (lee, bo) = set_up_low_stock()
    add(lee, "/markets/ca", `{"name":"Canada"}`)
    add(lee, wash_link.replace("us", "ca"), "")
    add(bo, "/designs/big-2", big_box)
    for listing in ["big-2/markets/ca", "big/markets/ca"] {
      add(bo, "/designs/{listing}", sales(5_000, "2027-03-01", 700))
    }

    page = lee.get("/reorders")
    expect [0, 1, 2].map(
      at => (page.text_at("items.{at}.design"), page.text_at("items.{at}.market"))
    ) == [("big", "ca"), ("big", "us"), ("big-2", "ca")]
  })
}

// The body of a design like "big", with this JSON as its `boxes_per_pallet`.
fn packed_by(size: Str) -> Text { big_box.replace("}", `,"boxes_per_pallet":` + size + "}") }

fn set_pallet_size(bo: TestClient, size: Int) {
  saved = bo.put("/designs/big", packed_by("{size}"))
  expect saved.status() == 200 and saved.int_at("boxes_per_pallet") == size
}

test "reorders are in each design's own pallets" {
  with_server(() => {
    (_, bo) = set_up_low_stock()
    set_pallet_size(bo, 1_200)
    add(bo, "/designs/small", packed_by("800"))
    add(bo, "/designs/small/markets/us", sales(3_000, "2027-03-01", 700))

    small = `{"design":"small","market":"us","runs_out_on":"2027-03-31","order_by":"2027-03-11","arrives_on":"2027-03-31","most_boxes":17600,"pallets":22,"needs_recount":false}`
    big = `{"design":"big","market":"us","runs_out_on":"2027-04-20","order_by":"2027-03-31","arrives_on":"2027-04-20","most_boxes":15600,"pallets":13,"needs_recount":false}`
    expect bo.get("/reorders?on=2027-03-01").json_at("items") == "[{small},{big}]"
  })
}

// Enters the world's design as "big", in both of its markets. Returns a legal reviewer.
fn enter(world: World) -> TestClient {
  (lee, bo) = (hire("lee", "legal_reviewer"), hire("bo", "brand_manager"))
  for recipe in model.Recipe.all { add(bo, "/recipes/{recipe}", `{"formula":"12% soap"}`) }
  for wording in model.Wording.all {
    add(lee, "/claims/{wording}", json.encode(Claim {
      wording: wording.name,
      study_days: wording.study_days,
    }))
  }

  (print_days, fill_days, ship_days, shelf_days) = world.lead
  claims: fields.Codes = if world.says_gentle { ["twice", "gentle"] } else { ["twice"] }
  add(bo, "/products/suds", json.encode(Product { name: "Suds", recipes: world.changes() }))
  add(bo, "/designs/big", json.encode(Design {
    name: "Big box",
    product: "suds",
    claims,
    print_days,
    fill_days,
    boxes_per_pallet: world.boxes_per_pallet,
  }))

  for market in ["us", "ca"] {
    add(lee, "/markets/{market}", `{"name":"A"}`)
    add(bo, "/designs/big/markets/{market}", json.encode(Listing {
      ship_days,
      shelf_days,
      stock: world.stock(),
    }))
  }

  for (market, orders) in [("us", world.placed()), ("ca", world.abroad().placed())] {
    for (id, sent) in orders {
      add(bo, "/designs/big/markets/{market}/orders/{id}", json.encode(sent))
    }
  }

  for id, link in world.links {
    study = link.study()
    add(
      lee,
      "/studies/{id}",
      json.object()
        .put("title", study.title)
        .put("recipes", study.recipes)
        .put("valid_from", study.valid_from)
        .put("valid_through", study.valid_through)
        .finish(),
    )
    reply = lee.put("/claims/{link.wording}/links/{link.market()}/{link.linked_to}/{id}", "")
    expect reply.status()
      == if link.covers_both or link.covers == link.linked_to { 201 } else { 409 }
  }

  lee
}

// Puts the design and the market before an object's own fields.
fn under(market: Str, object: Str) -> Text {
  `{"design":"big","market":` + json.quote(market) + "," + object[1..]
}

// Puts `needs_recount` after an object's own fields.
fn with_recount(object: Str, is_needed: Bool) -> Text {
  object[..object.size - 1] + `,"needs_recount":` + "{is_needed}}"
}

test "the server's plans, deadlines and reorders agree with the model" (
  world: World,
  today: Today,
  limit: SmallPage,
) {
  set_time_limit(2m)
  with_server(() => {
    lee = enter(world)
    var plans = List<Text>(), deadlines = List<(time.Date, Text)>()
    var reorders = List<(time.Date, Text)>()
    for (market, local) in [("ca", world.abroad()), ("us", world)] {
      // The links are entered on 2027-03-01, which is after every count.
      (expected, is_outdated) = (local.plan(today), local.has_links())
      plans.push(under(market, with_recount(json.encode(expected), is_outdated)))
      expect lee.get("/designs/big/markets/{market}/plan?on={on_day(today)}").body == plans.last()
      for it in expected.deadlines {
        deadlines.push((it.start_by, under(market, json.encode(it))))
      }

      outlook = expected.outlook.value
      if outlook.next_order is some(next) {
        item = `{"runs_out_on":` + json.encode(outlook.runs_out_on) + "," + json.encode(next)[1..]
        reorders.push((next.order_by, under(market, with_recount(item, is_outdated))))
      }
    }

    query = "on={on_day(today)}&limit={limit}"
    expect all_pages(lee, "/plans?{query}") == plans

    // Ties go by market, claim, recipe and first needed day, which is the order of their JSON.
    expect all_pages(lee, "/deadlines?{query}") == deadlines.sorted().map(it => it.1)
    expect all_pages(lee, "/reorders?{query}") == reorders.sorted_by(it => it.0).map(it => it.1)
  })
}

// The designs from d`first` through d`last`.
fn numbered(first: Int, last: Int) -> List<Text> {
  List.filled_by(last - first + 1, at => "d{(first + at).zero_pad(3)}")
}

// Enters "big", and 119 designs like it with the same stock. Returns a brand manager.
fn set_up_many_designs() -> TestClient {
  (_, bo) = set_up_low_stock()
  set_pallet_size(bo, 1_200)
  for id in numbered(0, 118) {
    add(bo, "/designs/{id}", packed_by("1200"))
    add(bo, "/designs/{id}/markets/us", sales(5_000, "2027-03-01", 700))
  }

  bo
}

fn place_advised_orders(bo: TestClient, page: Reply) {
  for at, design in designs_on(page) {
    advised = order(page.int_at("items.{at}.most_boxes"), page.text_at("items.{at}.arrives_on"))
    add(bo, "/designs/{design}/markets/us/orders/po-1", advised)
  }
}

test "placing the orders on each page of reorders skips no design" {
  with_server(() => {
    bo = set_up_many_designs()
    first = bo.get("/reorders?on=2027-03-01")
    expect designs_on(first)[0] == "big" and designs_on(first)[1..] == numbered(0, 48)

    place_advised_orders(bo, first)
    second = bo.get("/reorders?on=2027-03-01&from={first.text_at("next")}")
    expect designs_on(second) == numbered(49, 98)

    place_advised_orders(bo, second)
    third = bo.get("/reorders?on=2027-03-01&from={second.text_at("next")}")
    expect designs_on(third) == numbered(99, 118) and third.json_at("next") == "null"
  })
}

test "deadlines go on after the last one shown, even if it has gone" {
  with_server(() => {
    bo = set_up_many_designs()
    first = bo.get("/deadlines?on=2027-03-01")
    for id in designs_on(first) { expect bo.delete("/designs/{id}/markets/us").status() == 204 }
    second = bo.get("/deadlines?on=2027-03-01&from={first.text_at("next")}")
    expect designs_on(second) == numbered(49, 98)
  })
}

test "only deadlines and reorders have pages of more than 200" {
  with_server(() => {
    (_, bo) = set_up_low_stock()
    for (list, most) in [
      ("deadlines", 50_000),
      ("reorders", 50_000),
      ("plans", 200),
      ("designs", 200),
    ] {
      expect [0, most, most + 1].map(limit => bo.get("/{list}?limit={limit}").status())
        == [400, 200, 400]
    }
  })
}

test "a malformed from is refused" {
  with_server(() => {
    (_, bo) = set_up_low_stock()
    add(bo, "/designs/bag", big_box)
    add(bo, "/designs/bag/markets/us", sales(5_000, "2027-03-01", 700))
    for (list, other) in [("deadlines", "reorders"), ("reorders", "deadlines")] {
      next = bo.get("/{list}?limit=1").text_at("next")
      expect designs_on(bo.get("/{list}?from={next}")) == ["big"]
      expect bo.get("/{other}?from={next}").status() == 400
      for bad in [
        "50",
        "soon",
        "%FF",
        next[1..],
        "{next}.",
        next.replace("bag", "BAG"),
        next.replace("bag", ""),
      ] {
        expect bo.get("/{list}?from={bad}").status() == 400
      }
    }
  })
}

test "next goes on from deadlines at both ends of the calendar" {
  with_server(() => {
    (lee, bo) = set_up_design()
    expect bo.put("/products/suds", one_recipe.replace("2027", "1900")).status() == 200
    centuries = wash_trial.replace("2026", "1901").replace("2027", "2999")
    expect lee.put("/studies/wash", centuries).status() == 200
    add(lee, wash_link, "")
    add(bo, "/designs/bag", big_box)
    add(bo, "/designs/bag/markets/us", us_sales)

    whole = bo.get("/deadlines?on=1900-01-01")
    expect whole.text_at("items.0.start_by") == "1899-10-13"
    expect whole.text_at("items.2.needed_from") == "3000-01-01"
    expect all_pages(bo, "/deadlines?on=1900-01-01&limit=1") == items_on(whole)
  })
}

type Listed = plans | deadlines | reorders
type Boxed = big | bag | tub

type Meanwhile =
  | toggle_order(Boxed)
  | toggle_market(Boxed)
  | speed_up_printing(Boxed)
  | swap_claims(Boxed)
  | shorten_study
  | next_day

type BetweenPages = List<Meanwhile> where 1 <= it.size <= 6

// Removes the record if it's there, and otherwise adds it. Either may not fit the other records.
fn toggle(client: TestClient, path: Str, body: Str) {
  if client.get(path).status() == 200 {
    expect client.delete(path).status() is 204 | 409
  } else {
    expect client.put(path, body).status() is 201 | 409
  }
}

fn make_change(lee: TestClient, bo: TestClient, change: Meanwhile) {
  design = big_box.replace(`"twice"`, `"twice","gentle"`)
  match change {
    :toggle_order(id) =>
      toggle(bo, "/designs/{id}-2/markets/us/orders/po-1", order(15_600, "2027-04-20"))
    :toggle_market(id) => toggle(bo, "/designs/{id}-2/markets/us", sales(5_000, "2027-03-01", 700))
    :speed_up_printing(id) =>
      expect bo.put("/designs/{id}-2", design.replace("20", "10")).status() == 200
    :swap_claims(id) => expect bo.put(
      "/designs/{id}-2",
      big_box.replace(`"twice"`, `"gentle","twice"`),
    ).status() == 200
    :shorten_study =>
      expect lee.put("/studies/wool", wash_trial.replace("12-31", "10-31")).status() == 200
    :next_day => move_clock(day)
  }
}

test "following next shows each unchanged item just once, whatever else changes" (
  list: Listed,
  limit: SmallPage,
  changes: BetweenPages,
) {
  set_time_limit(2m)
  with_server(() => {
    (lee, bo) = set_up_low_stock()

    // Each design's two deadlines tie with each other, and with those of the other designs.
    add(lee, "/claims/gentle", `{"wording":"Gentle on wool","study_days":60}`)
    add(lee, "/studies/wool", wash_trial)
    add(lee, "/claims/gentle/links/us/old/wool", "")
    for id in Boxed.all {
      add(bo, "/designs/{id}-2", big_box.replace(`"twice"`, `"twice","gentle"`))
      add(bo, "/designs/{id}-2/markets/us", sales(5_000, "2027-03-01", 700))
    }

    var stayed = items_on(bo.get("/{list}")), seen = List<Text>(), from = "", pages = 0
    loop {
      page = bo.get("/{list}?limit={limit}&from={from}")
      seen.append(items_on(page))
      if page.json_at("next") == "null" { break }
      from = page.text_at("next")
      if changes.get(pages) is some(change) { make_change(lee, bo, change) }
      pages += 1
      listed = items_on(bo.get("/{list}"))
      stayed.retain(item => listed.has(item))
    }

    for item in stayed { expect seen.count(it => it == item) == 1 }
  })
}

// Adds a team with a person in each role, and a record of every kind, for the two searches below.
// All teams work for one company, so they share everything.
fn set_up_team(name: Str) -> Customer {
  admin = log_in("admin")
  (lee, bo) = (hire("{name}-lee", "legal_reviewer"), hire("{name}-bo", "brand_manager"))
  reader = hire("{name}-reader", "reader")
  spare_id = admin.post("/people", new_person("{name}-spare", "reader")).text_at("id")
  expect admin.put("/people/{spare_id}/role", `{"role":"legal_reviewer"}`).status() == 200

  for id in ["{name}", "{name}-2"] { add(bo, "/recipes/{id}", `{"formula":"12% soap"}`) }
  add(bo, "/products/{name}", one_recipe.replace("old", name))
  add(lee, "/markets/{name}", `{"name":"USA"}`)
  for id in ["{name}", "{name}-2"] {
    add(lee, "/claims/{id}", `{"wording":"Lasts twice as long","study_days":60}`)
  }

  both = json.encode(["{name}", "{name}-2"])
  add(lee, "/studies/{name}", wash_trial.replace(`["old"]`, both))
  add(lee, "/claims/{name}/links/{name}/{name}/{name}", "")
  add(bo, "/designs/{name}", packed_by("1200").replace("suds", name).replace(`["twice"]`, both))
  add(bo, "/designs/{name}/markets/{name}", us_sales)
  expect bo.put("/designs/{name}", bo.get("/designs/{name}").body).status() == 200

  // The search seldom removes a record by chance, since most are in use.
  for (client, kind, body) in [
    (lee, "markets", `{"name":"USA"}`),
    (lee, "claims", `{"wording":"Gentle on wool","study_days":30}`),
    (lee, "studies", wash_trial.replace("old", name)),
    (bo, "recipes", `{"formula":"9% soap"}`),
    (bo, "products", one_recipe.replace("old", name)),
    (bo, "designs", big_box.replace("suds", name).replace("twice", name)),
  ] {
    add(client, "/{kind}/{name}-spare", body)
    expect client.delete("/{kind}/{name}-spare").status() == 204
  }

  spare_link = "/claims/{name}-2/links/{name}/{name}/{name}"
  add(lee, spare_link, "")
  expect lee.delete(spare_link).status() == 204
  expect bo.delete("/designs/{name}/markets/{name}").status() == 204
  add(bo, "/designs/{name}/markets/{name}", us_sales)

  orders = "/designs/{name}/markets/{name}/orders"
  for id in ["{name}", "{name}-spare"] { add(bo, "{orders}/{id}", order(500, "2027-04-01")) }
  expect bo.delete("{orders}/{name}-spare").status() == 204

  evidence_routes = "PUT DELETE /markets/* /claims/* /studies/*"
  brand_routes = "PUT DELETE /recipes/* /products/* /designs/*"
  Customer {
    people: [lee, bo, reader],
    staff: [admin],
    staff_only: ["POST PUT DELETE /people/*"],
    refused: [
      (lee, brand_routes),
      (bo, evidence_routes),
      (reader, "POST PUT DELETE /* except /login /logout /password"),
    ],
  }
}

test "each route refuses strangers and the wrong roles" {
  set_time_limit(5m)
  access_test.run(with_server, set_up_team, [:shared("/*")])
}

test "no sequence of requests causes a panic or a 500" (seed: request_search.Seed) {
  set_time_limit(3m)
  request_search.run(with_server, seed, set_up_team)
}
