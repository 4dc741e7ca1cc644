// The order of /plans, /deadlines and /reorders, and following `next` through them.
import server/scenarios { Reply, TestClient, day, move_clock }
import ./bodies { ad_claim, design, listing, market, order, product, study, with_field }
import ./example { add_design, set_up_example, us_orders, us_plan }
import ./steps { SmallPage, add, all_pages, designs_on, hire, items_on, update, with_server }

with scenarios

// The designs from d`first` through d`last`.
fn numbered(first: Int, last: Int) -> List<Text> {
  List.filled_by(last - first + 1, at => "d{(first + at).zero_pad(3)}")
}

// Enters "big", and 119 designs like it with the same stock. Returns a brand manager.
fn set_up_many_designs() -> TestClient {
  (_, bo) = set_up_example(big: design(boxes_per_pallet: 1_200))
  for id in numbered(0, 118) { add_design(bo, id, design(boxes_per_pallet: 1_200)) }
  bo
}

fn place_advised_orders(bo: TestClient, page: Reply) {
  for at, id in designs_on(page) {
    advised = order(page.int_at("items.{at}.most_boxes"), page.text_at("items.{at}.arrives_on"))
    add(bo, "/designs/{id}/markets/us/orders/po-1", advised)
  }
}

test "plans are listed by design, and deadlines by when their studies must start" {
  with_server(() => {
    (lee, bo) = set_up_example()
    for (id, print_days) in [("c", 10), ("d", 40), ("e", 20), ("f", 5), ("g", 30), ("h", 40)] {
      add_design(bo, id, design(print_days: print_days))
    }

    plans = lee.get("/plans?limit=2&on=2027-04-01")
    expect plans.json_at("items.0") == lee.get("{us_plan}?on=2027-04-01").body
    expect lee.get("/plans?from={plans.text_at("next")}").text_at("items.0.design") == "d"

    var from = ""
    for id in ["d", "h", "g", "big", "e", "c", "f"] {
      page = lee.get("/deadlines?limit=1&from={from}")
      expect page.int_at("items.size") == 1 and page.text_at("items.0.design") == id
      expect (page.json_at("next") == "null") == (id == "f")
      if id != "f" { from = page.text_at("next") }
    }

    expect lee.get("/deadlines?from=").text_at("items.0.start_by") == "2027-06-15"
    expect bo.delete("/designs/f/markets/us").status() == 204
    expect lee.get("/deadlines?from={from}").body == `{"items":[],"next":null}`
  })
}

test "reorders are listed by when they must be placed, and then by design" {
  with_server(() => {
    (_, bo) = set_up_example()
    for (id, boxes) in [("bag", 5_000), ("small", 3_000), ("tub", 50_000)] {
      add_design(bo, id, stock: listing(boxes))
    }

    small = `{"design":"small","market":"us","runs_out_on":"2027-03-31","order_by":"2027-03-11","arrives_on":"2027-03-31","most_boxes":17600,"pallets":17600,"needs_recount":false}`
    big = `{"design":"big","market":"us","runs_out_on":"2027-04-20","order_by":"2027-03-31","arrives_on":"2027-04-20","most_boxes":15600,"pallets":15600,"needs_recount":false}`
    bag = with_field(big, "design", "bag")
    reader = hire("ann", "reader")
    expect reader.get("/reorders?on=2027-03-01").json_at("items") == "[{small},{bag},{big}]"
    expect reader.get("/reorders").json_at("items") == "[{small},{bag},{big}]"

    first = reader.get("/reorders?on=2027-03-01&limit=2")
    expect first.json_at("items") == "[{small},{bag}]"
    second = reader.get("/reorders?on=2027-03-01&limit=2&from={first.text_at("next")}")
    expect second.json_at("items") == "[{big}]" and second.json_at("next") == "null"
    expect reader.get("/reorders?limit=3").json_at("next") == "null"
    expect reader.get("/reorders?on=2027-09-03").json_at("items") == "[]"

    add(bo, "{us_orders}/po-1", order(15_600, "2027-04-20"))
    expect reader.get("/reorders").json_at("items") == "[{small},{bag}]"
    expect reader.get("/reorders?from={first.text_at("next")}").body == `{"items":[],"next":null}`
  })
}

test "reorders that tie are listed by design before market" {
  with_server(() => {
    (lee, bo) = set_up_example()
    add(lee, "/markets/ca", market("Canada"))
    add(lee, "/claims/twice/links/ca/powder-1/wash")
    add(bo, "/designs/big-2", design())
    for path in ["big-2/markets/ca", "big/markets/ca"] { add(bo, "/designs/{path}", listing()) }

    page = lee.get("/reorders")
    expect [0, 1, 2].map(
      at => (page.text_at("items.{at}.design"), page.text_at("items.{at}.market"))
    ) == [("big", "ca"), ("big", "us"), ("big-2", "ca")]
  })
}

test "reorders are in each design's own pallets" {
  with_server(() => {
    (_, bo) = set_up_example(big: design(boxes_per_pallet: 1_200))
    add_design(bo, "small", design(boxes_per_pallet: 800), listing(boxes: 3_000))

    small = `{"design":"small","market":"us","runs_out_on":"2027-03-31","order_by":"2027-03-11","arrives_on":"2027-03-31","most_boxes":17600,"pallets":22,"needs_recount":false}`
    big = `{"design":"big","market":"us","runs_out_on":"2027-04-20","order_by":"2027-03-31","arrives_on":"2027-04-20","most_boxes":15600,"pallets":13,"needs_recount":false}`
    expect bo.get("/reorders?on=2027-03-01").json_at("items") == "[{small},{big}]"
  })
}

test "placing the orders on each page of reorders skips no design" {
  with_server(() => {
    bo = set_up_many_designs()
    first = bo.get("/reorders?on=2027-03-01")
    expect designs_on(first)[0] == "big" and designs_on(first)[1..] == numbered(0, 48)

    place_advised_orders(bo, first)
    second = bo.get("/reorders?on=2027-03-01&from={first.text_at("next")}")
    expect designs_on(second) == numbered(49, 98)

    place_advised_orders(bo, second)
    third = bo.get("/reorders?on=2027-03-01&from={second.text_at("next")}")
    expect designs_on(third) == numbered(99, 118) and third.json_at("next") == "null"
  })
}

test "deadlines go on after the last one shown, even if it has gone" {
  with_server(() => {
    bo = set_up_many_designs()
    first = bo.get("/deadlines?on=2027-03-01")
    for id in designs_on(first) { expect bo.delete("/designs/{id}/markets/us").status() == 204 }
    second = bo.get("/deadlines?on=2027-03-01&from={first.text_at("next")}")
    expect designs_on(second) == numbered(49, 98)
  })
}

test "only deadlines and reorders have pages of more than 200" {
  with_server(() => {
    (_, bo) = set_up_example()
    for (list, most) in [
      ("deadlines", 50_000),
      ("reorders", 50_000),
      ("plans", 200),
      ("designs", 200),
    ] {
      expect [0, most, most + 1].map(limit => bo.get("/{list}?limit={limit}").status())
        == [400, 200, 400]
    }
  })
}

test "a malformed from is refused" {
  with_server(() => {
    (_, bo) = set_up_example()
    add_design(bo, "bag")
    for (list, other) in [("deadlines", "reorders"), ("reorders", "deadlines")] {
      next = bo.get("/{list}?limit=1").text_at("next")
      expect designs_on(bo.get("/{list}?from={next}")) == ["big"]
      expect bo.get("/{other}?from={next}").status() == 400
      for bad in ["50", "soon", "%FF", next[1..], "{next}."] {
        expect bo.get("/{list}?from={bad}").status() == 400
      }

      for bad_id in ["BAG", ""] {
        expect bo.get("/{list}?from={next.replace("bag", bad_id)}").status() == 400
      }
    }
  })
}

test "next goes on from deadlines at both ends of the calendar" {
  with_server(() => {
    (_, bo) = set_up_example(
      wash: study(valid_from: "1901-01-01", valid_through: "2999-12-31"),
      suds: product([("1900-01-01", "powder-1")]),
    )
    add_design(bo, "bag")

    whole = bo.get("/deadlines?on=1900-01-01")
    expect whole.text_at("items.0.start_by") == "1899-10-13"
    expect whole.text_at("items.2.needed_from") == "3000-01-01"
    expect all_pages(bo, "/deadlines?on=1900-01-01&limit=1") == items_on(whole)
  })
}

type Listed = plans | deadlines | reorders
type Boxed = big | bag | tub

type Meanwhile =
  | toggle_order(Boxed)
  | toggle_market(Boxed)
  | speed_up_printing(Boxed)
  | swap_claims(Boxed)
  | shorten_study
  | next_day

type BetweenPages = List<Meanwhile> where 1 <= it.size <= 6

// Removes the record if it's there, and otherwise adds it. Either may not fit the other records.
fn toggle(client: TestClient, path: Str, body: Str) {
  if client.get(path).status() == 200 {
    expect client.delete(path).status() is 204 | 409
  } else {
    expect client.put(path, body).status() is 201 | 409
  }
}

fn make_change(lee: TestClient, bo: TestClient, change: Meanwhile) {
  match change {
    :toggle_order(id) =>
      toggle(bo, "/designs/{id}-2/markets/us/orders/po-1", order(15_600, "2027-04-20"))
    :toggle_market(id) => toggle(bo, "/designs/{id}-2/markets/us", listing())
    :speed_up_printing(id) =>
      update(bo, "/designs/{id}-2", design(claims: ["twice", "gentle"], print_days: 10))
    :swap_claims(id) => update(bo, "/designs/{id}-2", design(claims: ["gentle", "twice"]))
    :shorten_study => update(lee, "/studies/wool", study(valid_through: "2027-10-31"))
    :next_day => move_clock(day)
  }
}

test "following next shows each unchanged item just once, whatever else changes" (
  list: Listed,
  limit: SmallPage,
  changes: BetweenPages,
) {
  set_time_limit(2m)
  with_server(() => {
    (lee, bo) = set_up_example()

    // Each design's two deadlines tie with each other, and with those of the other designs.
    add(lee, "/claims/gentle", ad_claim("Gentle on wool"))
    add(lee, "/studies/wool", study())
    add(lee, "/claims/gentle/links/us/powder-1/wool")
    for id in Boxed.all {
      add_design(bo, "{id}-2", design(claims: ["twice", "gentle"]))
    }

    var stayed = items_on(bo.get("/{list}")), seen = List<Text>(), from = "", pages = 0
    loop {
      page = bo.get("/{list}?limit={limit}&from={from}")
      seen.append(items_on(page))
      if page.json_at("next") == "null" { break }
      from = page.text_at("next")
      if changes.get(pages) is some(change) { make_change(lee, bo, change) }
      pages += 1
      listed = items_on(bo.get("/{list}"))
      stayed.retain(item => listed.has(item))
    }

    for item in stayed { expect seen.count(it => it == item) == 1 }
  })
}
