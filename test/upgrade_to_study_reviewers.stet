// Runs the built server on data_before_study_reviewers/, which was saved before studies named their
// reviewers, and when a start only added an admin. It has the admins "admin" and "deputy", lee and
// bo, the studies wash and rinse, and the design big with 50,000 boxes in the market us.
import exec
import web
import ./helpers { check, get, hire, log_in, put, restore, start, try_log_in }

const old_data = embed "data_before_study_reviewers/"

// What that build answered.
const deadline = `"claim":"twice","recipe":"powder-1","needed_from":"2027-02-01","needed_through":null,"filling_stops_on":"2026-10-24","due_on":"2026-10-04","start_by":"2026-08-05","is_late":true`
const plan = `"on":"2027-01-07","recipe":"powder-1","is_usable":true,"can_fill":false,"filling":{"last_print":"2026-10-03","first_fill":"2026-01-01","last_fill":"2026-10-23"},"shipping":[{"recipe":"powder-1","first_ship":"2026-01-01","last_ship":"2026-10-28"}],"stock":{"boxes":50000,"used":0,"stranded":50000}`

// What a plan has gained since.
const gained = `"orders":[],"runs_out_on":null,"next_order":null,"needs_recount":false`

fn page_of(fields: Str) -> Text {
  `{"items":[{"design":"big","market":"us",` + fields + `}],"next":null}`
}

fn check_old_answers(lee: web.Client) {
  check(
    get(lee, "/plans?on=2027-01-07")
      == page_of(plan + `,"deadlines":[{` + deadline + "}]," + gained),
    "the plans are the same, with no orders and no need of a recount",
  )
  check(get(lee, "/deadlines?on=2027-01-07") == page_of(deadline), "the deadlines are the same")
}

fn add_an_order(bo: web.Client) {
  order = `{"boxes":500,"arrives_on":"2027-04-01"}`
  put(bo, "/designs/big/markets/us/orders/po-1", order)
  check(get(bo, "/plans").contains(`"used":0,"stranded":500}`), "an old design takes orders")
}

fn count_before_the_links(bo: web.Client) {
  stock = `{"boxes":50000,"counted_on":"2026-01-01","sales_per_week":700}`
  put(bo, "/designs/big/markets/us", `{"ship_days":15,"shelf_days":80,"stock":` + stock + "}")
  check(get(bo, "/plans").contains(`"needs_recount":true`), "an old link's time counts")
}

fn save_an_old_study(lee: web.Client) {
  wash = `{"title":"Wash trial","recipes":["powder-1"],"valid_from":"2026-01-01","valid_through":"2027-01-31"}`
  nobody = `"reviewer":null,"saved_at":null`
  check(get(lee, "/studies/wash").contains(nobody), "an old study names nobody")
  put(lee, "/studies/wash", wash)
  put(lee, "/studies/wash", get(lee, "/studies/wash"))
  check(get(lee, "/studies").count(nobody) == 2, "saving it as it is doesn't change that")
  put(lee, "/studies/wash", wash.replace("Wash", "Soak"))
  check(get(lee, "/studies/wash").contains(`"reviewer":"lee","saved_at":"`), "changing it does")
}

fn main() {
  restore(old_data)
  var server = start(none)
  (lee, bo) = (log_in("lee"), log_in("bo"))
  check_old_answers(lee)
  add_an_order(bo)
  count_before_the_links(bo)
  save_an_old_study(lee)

  admins = ["admin", "deputy"].map(name => (name, log_in(name)))
  for (name, admin) in admins { _ = hire(admin, "{name}-reader", "reader") }

  _ = exec.stop(server, :kill, 0s)
  server = start("root2")
  for (name, admin) in admins {
    check(admin.send("/plans", web.Request {}).status() == 401, "each earlier admin's session ends")
    check(try_log_in(name).status() == 401, "no earlier admin can sign in")
    _ = log_in("{name}-reader")
  }

  _ = hire(log_in("root2"), "ann", "reader")
  check(exec.stop(server, :term, 10s) is :exited(0), "the server stops cleanly")
}
