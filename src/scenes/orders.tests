// Saving orders, and how a plan uses their boxes.
import tasks
import server/scenarios
import ./bodies { design, listing, market, order, study }
import ./example { advice, order_uses, set_up_example, us_listing, us_orders, us_plan }
import ./steps { add, all_pages, conflict, crash_and_restart, update, with_server }

with scenarios

test "orders are saved, shown, listed by id and removed" {
  with_server(() => {
    (lee, bo) = set_up_example()
    expect lee.get(us_orders).body == `{"items":[],"next":null}`
    for id in ["c", "a", "b"] { add(bo, "{us_orders}/{id}", order()) }
    changed = bo.put("{us_orders}/a", order(1_000_000_000_000, "2999-12-31"))
    expect changed.status() == 200
    expect changed.body == `{"id":"a","boxes":1000000000000,"arrives_on":"2999-12-31"}`

    // This market's id begins with the other's.
    add(lee, "/markets/us-west", market("West"))
    add(bo, "/designs/big/markets/us-west", listing())
    add(bo, "/designs/big/markets/us-west/orders/a", order(boxes: 7))

    crash_and_restart()
    expect lee.get("{us_orders}/a").body == changed.body
    expect lee.get("{us_orders}?limit=2").int_at("items.size") == 2
    expect all_pages(lee, "{us_orders}?limit=2")
      == ["a", "b", "c"].map(id => lee.get("{us_orders}/{id}").body)

    expect lee.delete("{us_orders}/a").status() == 403
    expect bo.delete("{us_orders}/a").status() == 204
    expect bo.delete("{us_orders}/a").status() == 404
    expect bo.get("{us_orders}/a").status() == 404
    expect bo.get("/designs/big/markets/us-west/orders/a").int_at("boxes") == 7
  })
}

test "an order needs a brand manager, some boxes, a date and a design that's in its market" {
  with_server(() => {
    (lee, bo) = set_up_example()
    expect lee.put("{us_orders}/po-1", order()).status() == 403
    expect bo.put("{us_orders}/PO-1", order()).status() == 404
    for bad in [
      order(boxes: 0),
      order(boxes: 1_000_000_000_001),
      order(arrives_on: "3000-01-01"),
      `{"boxes":500}`,
    ] {
      expect bo.put("{us_orders}/po-1", bad).status() == 400
    }

    add(lee, "/markets/ca", market("Canada"))
    for unlisted in ["big/markets/ca", "big/markets/de", "small/markets/us"] {
      expect conflict(bo.put("/designs/{unlisted}/orders/po-1", order())).contains("isn't in")
      expect bo.get("/designs/{unlisted}/orders").status() == 404
    }
  })
}

test "a design has at most 200 orders in a market, even if two are sent at the same time" {
  with_server(() => {
    (lee, bo) = set_up_example()
    for id in 0..199 { add(bo, "{us_orders}/{id}", order()) }
    statuses = simulate(only: [], () => {
      tasks.map_index(2, i => bo.put("{us_orders}/last-{i}", order()).status())
    })

    expect statuses.sorted() == [201, 409]
    expect conflict(bo.put("{us_orders}/extra", order())).contains("at most 200")
    update(bo, "{us_orders}/0", order(600, "2027-04-02"))

    add(lee, "/markets/ca", market("Canada"))
    add(bo, "/designs/big/markets/ca", listing())
    add(bo, "/designs/big/markets/ca/orders/extra", order())
  })
}

test "of an order and its design's removal from the market at the same time, only one is saved" {
  with_server(() => {
    (_, bo) = set_up_example()
    statuses = simulate(only: [], () => tasks.map_index(2, i => {
      if i == 0 {
        bo.put("{us_orders}/po-1", order()).status()
      } else {
        bo.delete(us_listing).status()
      }
    }))

    expect statuses == [201, 409] or statuses == [409, 204]
  })
}

test "an order outlasts a recount, and keeps its design in the market" {
  with_server(() => {
    (_, bo) = set_up_example()
    add(bo, "{us_orders}/po-1", order(15_600, "2027-04-20"))
    update(bo, us_listing, listing(15_000, "2027-04-20"))
    expect bo.get(us_orders).text_at("items.0.id") == "po-1"
    expect bo.get(us_plan).json_at("orders") == "[]"
    expect advice(bo) == "2027-09-17 (2027-08-28, 2027-09-17, 600, 600)"

    expect conflict(bo.delete(us_listing)).contains("still has orders")
    expect bo.delete("{us_orders}/po-1").status() == 204
    expect bo.delete(us_listing).status() == 204
  })
}

test "an order is in the plan just while its day is after the count's" {
  with_server(() => {
    (_, bo) = set_up_example(big: design(boxes_per_pallet: 1_200))
    add(bo, "{us_orders}/po-1", order(7_200, "2027-04-20"))
    update(bo, us_listing, listing(7_600, "2027-04-16"))
    expect advice(bo, "2027-04-16") == "2027-09-11 (2027-08-22, 2027-09-11, 1200, 1)"

    update(bo, "{us_orders}/po-1", order(7_200, "2027-04-15"))
    expect bo.get(us_plan).json_at("orders") == "[]"
    expect advice(bo, "2027-04-16") == "2027-07-01 (2027-06-11, 2027-07-01, 8400, 7)"

    update(bo, us_listing, listing(600, "2027-04-14"))
    expect order_uses(bo.get(us_plan)) == ["po-1 7200 0"]
    expect advice(bo, "2027-04-16") == "2027-07-01 (2027-06-11, 2027-07-01, 8400, 7)"
  })
}

test "an order is used once the stock is gone, and what's too much or too late is stranded" {
  with_server(() => {
    (_, bo) = set_up_example()
    add(bo, "{us_orders}/po-1", order(15_600, "2027-04-20"))
    expect bo.get(us_plan).json_at("orders")
      == `[{"id":"po-1","arrives_on":"2027-04-20","boxes":15600,"used":15600,"stranded":0}]`
    expect bo.get(us_plan).json_at("stock") == `{"boxes":5000,"used":5000,"stranded":0}`
    expect advice(bo) == "null null"

    update(bo, "{us_orders}/po-1", order(15_601, "2027-04-20"))
    expect order_uses(bo.get(us_plan)) == ["po-1 15600 1"]

    update(bo, "{us_orders}/po-1", order(15_600, "2027-04-30"))
    expect order_uses(bo.get(us_plan)) == ["po-1 14600 1000"]
    expect advice(bo) == "2027-04-20 (2027-03-31, 2027-04-20, 1000, 1000)"
    expect order_uses(bo.get("{us_plan}?on=2028-01-01")) == ["po-1 14600 1000"]
  })
}

test "orders are used by their day and then their id, and follow the evidence" {
  with_server(() => {
    (lee, bo) = set_up_example()
    for id in ["c", "b"] { add(bo, "{us_orders}/{id}", order(10_000, "2027-04-01")) }
    add(bo, "{us_orders}/a", order(500, "2027-09-23"))
    expect order_uses(bo.get(us_plan)) == ["b 10000 0", "c 5600 4400", "a 0 500"]

    update(lee, "/studies/wash", study(valid_through: "2027-10-31"))
    shortened = bo.get(us_plan)
    expect order_uses(shortened) == ["b 9500 500", "c 0 10000", "a 0 500"]

    crash_and_restart()
    expect bo.get(us_plan).body == shortened.body
  })
}
