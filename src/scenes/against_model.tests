// Compares the server's answers with those of the slow model in src/model.tests.
import json
import time
import server/scenarios { TestClient }
import ../fields
import ../model { Today, World, on_day }
import ../state { Design, Listing, Product }
import ./bodies { with_field }
import ./steps { SmallPage, add, all_pages, hire, with_server }

with scenarios

// Enters the world's design as "big", in both of its markets. Returns a legal reviewer.
fn enter(world: World) -> TestClient {
  (lee, bo) = (hire("lee", "legal_reviewer"), hire("bo", "brand_manager"))
  for recipe in model.Recipe.all { add(bo, "/recipes/{recipe}", bodies.recipe()) }
  for wording in model.Wording.all {
    add(lee, "/claims/{wording}", bodies.ad_claim(wording.name, wording.study_days))
  }

  (print_days, fill_days, ship_days, shelf_days) = world.lead
  claims: fields.Codes = if world.says_gentle { ["twice", "gentle"] } else { ["twice"] }
  add(bo, "/products/suds", json.encode(Product { name: "Suds", recipes: world.changes() }))
  add(bo, "/designs/big", json.encode(Design {
    name: "Big box",
    product: "suds",
    claims,
    print_days,
    fill_days,
    boxes_per_pallet: world.boxes_per_pallet,
  }))

  for market in ["us", "ca"] {
    add(lee, "/markets/{market}", bodies.market())
    add(bo, "/designs/big/markets/{market}", json.encode(Listing {
      ship_days,
      shelf_days,
      stock: world.stock(),
    }))
  }

  for (market, orders) in [("us", world.placed()), ("ca", world.abroad().placed())] {
    for (id, sent) in orders {
      add(bo, "/designs/big/markets/{market}/orders/{id}", json.encode(sent))
    }
  }

  for id, link in world.links {
    add(lee, "/studies/{id}", json.encode(link.study()))
    reply = lee.put("/claims/{link.wording}/links/{link.market()}/{link.linked_to}/{id}", "")
    expect reply.status()
      == if link.covers_both or link.covers == link.linked_to { 201 } else { 409 }
  }

  lee
}

// Puts the design and the market before an object's own fields.
fn under(market: Str, object: Str) -> Text {
  `{"design":"big","market":` + json.quote(market) + "," + object[1..]
}

test "the server's plans, deadlines and reorders agree with the model" (
  world: World,
  today: Today,
  limit: SmallPage,
) {
  set_time_limit(2m)
  with_server(() => {
    lee = enter(world)
    var plans = List<Text>(), deadlines = List<(time.Date, Text)>()
    var reorders = List<(time.Date, Text)>()
    for (market, local) in [("ca", world.abroad()), ("us", world)] {
      // The links are entered on 2027-03-01, which is after every count.
      (expected, is_outdated) = (local.plan(today), local.has_links())
      plans.push(under(market, with_field(json.encode(expected), "needs_recount", is_outdated)))
      expect lee.get("/designs/big/markets/{market}/plan?on={on_day(today)}").body == plans.last()
      for it in expected.deadlines {
        deadlines.push((it.start_by, under(market, json.encode(it))))
      }

      outlook = expected.outlook.value
      if outlook.next_order is some(next) {
        item = `{"runs_out_on":` + json.encode(outlook.runs_out_on) + "," + json.encode(next)[1..]
        reorders.push(
          (next.order_by, under(market, with_field(item, "needs_recount", is_outdated)))
        )
      }
    }

    query = "on={on_day(today)}&limit={limit}"
    expect all_pages(lee, "/plans?{query}") == plans

    // Ties go by market, claim, recipe and first needed day, which is the order of their JSON.
    expect all_pages(lee, "/deadlines?{query}") == deadlines.sorted().map(it => it.1)
    expect all_pages(lee, "/reorders?{query}") == reorders.sorted_by(it => it.0).map(it => it.1)
  })
}
