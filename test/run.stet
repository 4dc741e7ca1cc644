// Runs the built server on a design with the most claims and recipes that it allows, one of whose
// claims has the most links, and on the most orders. Tests of behavior, races and faults are in
// src/scenes/.
import exec
import json
import time
import web
import ./helpers { check, get, hire, log_in, put, start }

// 0 is 2027-01-01.
fn on_day(offset: Int) -> Text { "{time.Date.from_day_number(20_819 + offset)}" }

// The recipe changes daily. One study of every recipe is linked for the last of them to 99 claims.
// The other claim has 1,000 studies of two days each, end to end, so its evidence ends on day
// 1,999.
fn enter_largest_design(legal: web.Client, brand: web.Client) {
  ids = List.filled_by(100, i => "{i}")
  for id in ids {
    put(brand, "/recipes/{id}", json.object().put("formula", "a".repeat(2_000)).finish())
    put(legal, "/claims/{id}", `{"wording":"Lasts twice as long","study_days":60}`)
  }

  put(legal, "/markets/us", `{"name":"USA"}`)
  study = json.object().put("title", "Trial").put("recipes", ids)
  put(
    legal,
    "/studies/long",
    (copy study).put("valid_from", on_day(0)).put("valid_through", "2999-12-31").finish(),
  )
  for id in ids[1..] { put(legal, "/claims/{id}/links/us/99/long", "") }
  for i in 0..1_000 {
    put(
      legal,
      "/studies/{i}",
      (copy study)
        .put("valid_from", on_day(2 * i))
        .put("valid_through", on_day(2 * i + 1))
        .finish(),
    )
    put(legal, "/claims/0/links/us/99/{i}", "")
  }

  changes =
    List.filled_by(100, i => json.object().put("from", on_day(i)).put("recipe", ids[i]).finish())
  put(brand, "/products/suds", `{"name":"Suds","recipes":[` + changes.join(",") + "]}")
  design = json.object().put("name", "Big box").put("product", "suds").put("claims", ids)
  put(brand, "/designs/big", design.put("print_days", 20).put("fill_days", 5).finish())
  stock = `{"boxes":1000000000000,"counted_on":"2027-01-01","sales_per_week":7}`
  put(brand, "/designs/big/markets/us", `{"ship_days":15,"shelf_days":80,"stock":` + stock + "}")
}

// The product has the most recipes, all in the past, and only its last one is to change.
fn correct_longest_past(brand: web.Client) {
  changes = List.filled_by(
    100,
    i => json.object().put("from", "{1900 + i}-01-01").put("recipe", "0").finish(),
  )
  product = `{"name":"Foam","recipes":[` + changes.join(",") + "]}"
  put(brand, "/products/foam", product)

  corrected = product.replace(`"0"}]`, `"1"}]`)
  request = web.Request { method: "PUT", body: :bytes("application/json", corrected) }
  check(
    brand.send("/products/foam", request) is :response(refusal)
      and refusal.status == 409
      and refusal.body.contains("1999-01-01"),
    "the refusal names the last change's day",
  )
  put(brand, "/products/foam?correct_past=true", corrected)
}

const tub = `{"name":"Tub","product":"suds","claims":["1"],"print_days":20,"fill_days":5}`

// This design may be filled for over 970 years, from day 99 on, at a million boxes a day. It has no
// stock, and an order for 999 of every 1,000 days from day 100 on.
fn enter_most_orders(brand: web.Client) {
  put(brand, "/designs/tub", tub)
  stock = `{"boxes":0,"counted_on":"2027-01-01","sales_per_week":7000000}`
  put(brand, "/designs/tub/markets/us", `{"ship_days":15,"shelf_days":80,"stock":` + stock + "}")
  for i in 0..200 {
    order = json.object().put("boxes", 999_000_000).put("arrives_on", on_day(100 + 1_000 * i))
    put(brand, "/designs/tub/markets/us/orders/{i}", order.finish())
  }
}

fn check_most_orders(api: web.Client) {
  plan = json.parse(get(api, "/designs/tub/markets/us/plan?on=2027-04-01"))
  check(plan.at("orders").items().count() == 200, "the plan has every order")
  check(plan.at("orders").item(199).at("stranded").int() == 0, "the last order is used up")
  check(plan.at("runs_out_on").text() == on_day(99), "the first day has no boxes")

  // Filling ends on day 355,280.
  reorders = json.parse(get(api, "/reorders?on=2027-04-01"))
  advice = reorders.at("items").item(0)
  check(advice.at("arrives_on").text() == on_day(1_099), "the next order follows the first")
  check(
    advice.at("most_boxes").int() == (355_281 - 100 - 200 * 999) * 1_000_000,
    "it may cover each day that the orders don't",
  )
}

// Each of those days' million boxes is one of the largest pallets, or one box over a smaller one.
fn check_largest_pallets(brand: web.Client) {
  pallets = 355_281 - 100 - 200 * 999
  for size in [1_000_000, 999_999] {
    put(brand, "/designs/tub", tub.replace("}", `,"boxes_per_pallet":` + "{size}}"))
    reorders = json.parse(get(brand, "/reorders?on=2027-04-01"))
    advice = reorders.at("items").item(0)
    check(advice.at("pallets").int() == pallets, "there's a pallet for each day")
    check(advice.at("most_boxes").int() == pallets * size, "the boxes are those on the pallets")
  }
}

fn main() {
  var server = start("admin")
  admin = log_in("admin")
  brand = hire(admin, "bo", "brand_manager")
  enter_largest_design(hire(admin, "lee", "legal_reviewer"), brand)
  correct_longest_past(brand)
  enter_most_orders(brand)

  // The records are really on the disk.
  _ = exec.stop(server, :kill, 0s)
  server = start("admin")

  plan = json.parse(get(admin, "/designs/big/markets/us/plan?on=2027-01-01"))
  check(
    plan.at("filling").at("first_fill").text() == on_day(99),
    "filling starts with the last recipe",
  )
  check(plan.at("filling").at("last_fill").text() == on_day(1_899), "filling ends 100 days early")
  check(plan.at("stock").at("used").int() == 1_801, "a box is used on each of those days")
  check(plan.at("deadlines").items().count() == 10_000, "each claim has a deadline for each recipe")
  _ = admin.get("/plans?on=2027-01-01")
  next = json.parse(get(admin, "/deadlines?on=2027-01-01&limit=200")).at("next").text()
  _ = admin.get("/deadlines?on=2027-01-01&from={next}&limit=200")
  check_most_orders(admin)
  check_largest_pallets(brand)

  check(exec.stop(server, :term, 10s) is :exited(0), "the server stops cleanly")
}
