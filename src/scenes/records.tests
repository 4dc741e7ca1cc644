// Saving, showing and removing records, and what their bodies may hold.
import json
import server/scenarios { anonymous, move_clock }
import ./bodies { design, listing, market, order, with_field }
import ./example { set_up_example, us_listing, us_orders }
import ./steps { add, conflict, crash_and_restart, hire, update, with_server }

with scenarios

test "a market is checked, saved and survives a crash" {
  with_server(() => {
    lee = hire("lee", "legal_reviewer")
    expect anonymous().put("/markets/us", market()).status() == 401
    expect lee.put("/markets/US", market()).status() == 404
    expect lee.put("/markets/us", market(" ")).status() == 400
    expect lee.put("/markets/us", market("USA")).status() == 201

    crash_and_restart()
    expect lee.put("/markets/us", market()).status() == 200
  })
}

test "markets are shown, listed in pages and removed" {
  with_server(() => {
    lee = hire("lee", "legal_reviewer")
    for id in ["us", "ca", "de"] { add(lee, "/markets/{id}", market("A")) }
    expect lee.get("/markets/us").body == `{"id":"us","name":"A"}`

    first = lee.get("/markets?limit=2")
    expect first.json_at("items") == `[{"id":"ca","name":"A"},{"id":"de","name":"A"}]`
    expect lee.get("/markets?from={first.text_at("next")}").body
      == `{"items":[{"id":"us","name":"A"}],"next":null}`

    expect lee.delete("/markets/us").status() == 204
    expect lee.delete("/markets/us").status() == 404
    expect lee.get("/markets/us").status() == 404
  })
}

test "a design has stock and sales in each of its markets" {
  with_server(() => {
    (lee, bo) = set_up_example(is_linked: false)
    expect conflict(bo.put("/designs/big/markets/ca", listing())).contains("doesn't exist")
    expect conflict(bo.put("/designs/small/markets/us", listing())).contains("doesn't exist")
    expect bo.put(us_listing, listing(sales_per_week: -1)).status() == 400
    update(bo, us_listing, listing(sales_per_week: 350))
    expect lee.get(us_listing).int_at("stock.sales_per_week") == 350
    expect lee.get("/designs/big/markets").text_at("items.0.id") == "us"

    expect bo.delete("/designs/big").status() == 409 and lee.delete("/markets/us").status() == 409
    expect bo.delete(us_listing).status() == 204
    expect bo.delete("/designs/big").status() == 204 and lee.delete("/markets/us").status() == 204
  })
}

test "each record is accepted as it was read, but not under another id" {
  with_server(() => {
    (lee, bo) = set_up_example()
    add(bo, "{us_orders}/po-1", order())
    move_clock(1h)
    for (client, path) in [
      (lee, "/markets/us"),
      (lee, "/claims/twice"),
      (lee, "/studies/wash"),
      (bo, "/recipes/powder-1"),
      (bo, "/products/suds"),
      (bo, "/designs/big"),
      (bo, "/designs/big/markets/us"),
      (bo, "/designs/big/markets/us/orders/po-1"),
    ] {
      found = client.get(path).body
      saved = client.put(path, found)
      expect saved.status() == 200 and saved.body == found

      for wrong in [
        with_field(found, "id", "small"),
        with_field(found, "id", ""),
        with_field(found, "id", json.Tree.null),
        with_field(found, "id", 1),
        with_field(found, "color", "red"),
      ] {
        expect client.put(path, wrong).status() == 400
      }

      expect client.get(path).body == found
    }

    expect bo.put(us_listing, with_field(bo.get(us_listing).body, "id", "big")).status() == 400
  })
}

test "a text, a lead time and a count are accepted up to their limits" {
  with_server(() => {
    (lee, bo) = set_up_example()
    for (more, status) in [(0, 200), (1, 400)] {
      expect lee.put("/markets/us", market("é".repeat(1_000) + "a".repeat(more))).status() == status
      expect bo.put("/designs/big", design(print_days: 3_650 + more)).status() == status
      expect bo.put(us_listing, listing(boxes: 1_000_000_000_000 + more)).status() == status
    }
  })
}
