// Times each list that grows with the catalog, on the built server. There are 1,000 designs, each
// with five claims and in 25 markets.
import exec
import json
import tasks
import web
import ./helpers { check, get, hire, log_in, put, start }

fn enter_catalog(legal: web.Client, brand: web.Client) {
  markets = List.filled_by(25, i => "market-{i}")
  claims = List.filled_by(5, i => "claim-{i}")
  put(brand, "/recipes/powder-1", `{"formula":"12% surfactant"}`)
  put(
    brand,
    "/products/suds",
    `{"name":"Suds","recipes":[{"from":"2027-01-01","recipe":"powder-1"}]}`,
  )
  wash = `{"title":"Wash trial","recipes":["powder-1"],"valid_from":"2026-01-01","valid_through":"2027-12-31"}`
  put(legal, "/studies/wash", wash)
  for market in markets { put(legal, "/markets/{market}", `{"name":"A"}`) }
  for id in claims {
    put(legal, "/claims/{id}", `{"wording":"Lasts twice as long","study_days":60}`)
    for market in markets { put(legal, "/claims/{id}/links/{market}/powder-1/wash", "") }
  }

  design = json.object()
    .put("name", "Box")
    .put("product", "suds")
    .put("claims", claims)
    .put("print_days", 20)
    .put("fill_days", 5)
    .put("boxes_per_pallet", 1_200)
    .finish()
  sales = `{"ship_days":15,"shelf_days":80,"stock":{"boxes":5000,"counted_on":"2027-03-01","sales_per_week":700}}`
  for i in 0..1_000 {
    put(brand, "/designs/design-{i}", design)
    _ = tasks.map(markets, market => put(brand, "/designs/design-{i}/markets/{market}", sales))
  }
}

// Follows `next` to the end, and returns how many different items there were.
fn read_all(api: web.Client, list: Str, limit: Int) -> Int {
  began = Clock.monotonic()
  var seen = Set<Text>(), from = ""
  loop {
    page = json.parse(get(api, "/{list}?on=2027-03-01&limit={limit}&from={from}"))
    for item in page.at("items").items() {
      check(not seen.has(item.json()), "no item is repeated")
      seen.add(item.json())
    }

    check(Clock.monotonic() - began < 10s, "a whole list is read within ten seconds")
    from = page.at("next").opt_text() else return seen.size
  }
}

fn main() {
  var server = start("admin")
  admin = log_in("admin")
  enter_catalog(hire(admin, "lee", "legal_reviewer"), hire(admin, "bo", "brand_manager"))

  // Each list is read in the largest pages that it takes.
  for (list, limit, size) in [
    ("designs", 200, 1_000),
    ("plans", 200, 25_000),
    ("reorders", 50_000, 25_000),
    ("deadlines", 50_000, 125_000),
  ] {
    check(read_all(admin, list, limit) == size, "the list has every item")
  }

  check(exec.stop(server, :term, 10s) is :exited(0), "the server stops cleanly")
}
