// Runs the built server on a design with the most claims and recipes that it allows, one of whose
// claims has the most links. Tests of behavior, races and faults are in src/main.tests.
import exec
import json { Json }
import settings
import time
import web

data Login is Json { name: Text, password: Text }
data NewPerson is Json { name: Text, password: Text, role: Text }
data Session is Json { token: Text }
data Created is Json { id: Text }

const password = "a long password"

// Starts the server, and waits until it says that it's ready.
fn start() -> exec.Child {
  program = settings.program("PROGRAM") else panic("PROGRAM isn't set")
  options = exec.Start {
    output: :pipe,
    error: :inherit,
    overrides: exec.any_environment(),
    env: [
      exec.Variable { name: "ADMIN_NAME", value: "admin" },
      exec.Variable { name: "ADMIN_PASSWORD", value: password },
    ],
  }

  :started(server) = exec.start(program, options) else panic("the server didn't start")
  if Exec.stream(server, :output)?.next() is none { panic("the server didn't start") }
  server
}

fn log_in(name: Str) -> web.Client {
  url = settings.url("URL") else panic("URL isn't set")
  var api = web.Client { site: web.site(url) }
  token = api.post_json<Session>("/login", json.encode(Login { name, password })).token
  api.auth = web.bearer_from_secret(copy token, url)
  api
}

fn hire(admin: web.Client, name: Str, role: Str) -> web.Client {
  _ = admin.post_json<Created>("/people", json.encode(NewPerson { name, password, role }))
  log_in(name)
}

fn put(api: web.Client, path: Url, body: Str) {
  _ = api.request(path, web.Request {
    method: "PUT",
    body: :bytes("application/json", copy body.bytes),
  })
}

// 0 is 2027-01-01.
fn on_day(offset: Int) -> Text { "{time.Date.from_day_number(20_819 + offset)}" }

fn check(holds: Bool, what: Literal) {
  if not holds { panic("{what}") }
}

// The recipe changes daily. One study of every recipe is linked for the last of them to 99 claims.
// The other claim has 1,000 studies of two days each, end to end, so its evidence ends on day
// 1,999.
fn enter_largest_design(legal: web.Client, brand: web.Client) {
  ids = List.filled_by(100, i => "{i}")
  for id in ids {
    put(brand, "/recipes/{id}", json.object().put("formula", "a".repeat(2_000)).finish())
    put(legal, "/claims/{id}", `{"wording":"Lasts twice as long","study_days":60}`)
  }

  put(legal, "/markets/us", `{"name":"USA"}`)
  study = json.object().put("title", "Trial").put("recipes", ids)
  put(
    legal,
    "/studies/long",
    (copy study).put("valid_from", on_day(0)).put("valid_through", "2999-12-31").finish(),
  )
  for id in ids[1..] { put(legal, "/claims/{id}/links/us/99/long", "") }
  for i in 0..1_000 {
    put(
      legal,
      "/studies/{i}",
      (copy study)
        .put("valid_from", on_day(2 * i))
        .put("valid_through", on_day(2 * i + 1))
        .finish(),
    )
    put(legal, "/claims/0/links/us/99/{i}", "")
  }

  changes =
    List.filled_by(100, i => json.object().put("from", on_day(i)).put("recipe", ids[i]).finish())
  put(brand, "/products/suds", `{"name":"Suds","recipes":[` + changes.join(",") + "]}")
  design = json.object().put("name", "Big box").put("product", "suds").put("claims", ids)
  put(brand, "/designs/big", design.put("print_days", 20).put("fill_days", 5).finish())
  stock = `{"boxes":1000000000000,"counted_on":"2027-01-01","sales_per_week":7}`
  put(brand, "/designs/big/markets/us", `{"ship_days":15,"shelf_days":80,"stock":` + stock + "}")
}

fn main() {
  var server = start()
  admin = log_in("admin")
  enter_largest_design(hire(admin, "lee", "legal_reviewer"), hire(admin, "bo", "brand_manager"))

  // The records are really on the disk.
  _ = exec.stop(server, :kill, 0s)
  server = start()

  plan =
    json.parse(admin.get_json<json.RawJson>("/designs/big/markets/us/plan?on=2027-01-01").text())
  check(
    plan.at("filling").at("first_fill").text() == on_day(99),
    "filling starts with the last recipe",
  )
  check(plan.at("filling").at("last_fill").text() == on_day(1_899), "filling ends 100 days early")
  check(plan.at("stock").at("used").int() == 1_801, "a box is used on each of those days")
  check(plan.at("deadlines").items().count() == 10_000, "each claim has a deadline for each recipe")
  _ = admin.get("/plans?on=2027-01-01")
  _ = admin.get("/deadlines?on=2027-01-01&from=9800&limit=200")

  check(exec.stop(server, :term, 10s) is :exited(0), "the server stops cleanly")
}
