// A product's past recipes and a count's sales rate only change by a correction.
import tasks
import server/scenarios { TestClient, day, move_clock }
import ./bodies { design, listing, product, study }
import ./example { add_linked_study, advice, set_up_example, us_listing }
import ./steps { add, conflict, log_in, needed_days, update, with_server, with_server_on }

with scenarios

fn with_january_server(scene: fn()) { with_server_on("2027-01-07", scene) }

// Enters the example, but suds has had powder-1 since 2026, and wash ends on 2027-01-31. There's a
// longer study of powder-2.
fn set_up_old_recipe() -> (TestClient, TestClient) {
  (lee, bo) = set_up_example(wash: study(valid_through: "2027-01-31"), suds: product([
    ("2026-01-01", "powder-1"),
  ]))
  add_linked_study(lee, "rinse", "powder-2", "2026-01-01", "2029-12-31")
  (lee, bo)
}

// The body of that product, if it changes to powder-2 on this day.
fn powder_2_from(first: Str) -> Text { product([("2026-01-01", "powder-1"), (first, "powder-2")]) }

// Enters the example with 20,000 boxes, and goes on to 2027-05-01.
fn set_up_old_count() -> (TestClient, TestClient) {
  _ = set_up_example(big: design(boxes_per_pallet: 1_200), stock: listing(boxes: 20_000))
  move_clock(day * 61)
  (log_in("lee"), log_in("bo"))
}

test "a product isn't saved if a past day would lose its recipe" {
  with_january_server(() => {
    (_, bo) = set_up_old_recipe()
    expect needed_days(bo.get("/deadlines")) == ["powder-1 2027-02-01 null"]
    (stored, deadlines) = (bo.get("/products/suds").body, bo.get("/deadlines").body)
    for only in [
      ("2027-01-07", "powder-2"),
      ("2027-06-01", "powder-2"),
      ("2026-02-01", "powder-1"),
    ] {
      message = conflict(bo.put("/products/suds", product([only], name: "Foam")))
      expect message.contains("2026-01-01") and message.contains("correct_past")
      expect bo.get("/products/suds").body == stored and bo.get("/deadlines").body == deadlines
    }
  })
}

test "a recipe may change today, but yesterday only by a correction" {
  with_january_server(() => {
    (_, bo) = set_up_old_recipe()
    update(bo, "/products/suds", powder_2_from("2027-01-07"))
    expect needed_days(bo.get("/deadlines"))[0] == "powder-1 2027-02-01 2027-04-16"

    from_yesterday = powder_2_from("2027-01-06")
    for query in ["", "?correct_past=false"] {
      expect conflict(bo.put("/products/suds{query}", from_yesterday)).contains("2027-01-06")
    }

    update(bo, "/products/suds?correct_past=true", from_yesterday)
    expect needed_days(bo.get("/deadlines"))[0] == "powder-1 2027-02-01 2027-04-15"
  })
}

test "the refusal names the first day that would change" {
  with_january_server(() => {
    (_, bo) = set_up_old_recipe()
    refusal = bo.put("/products/suds", product([
      ("2026-01-01", "powder-1"),
      ("2026-10-23", "powder-2"),
      ("2026-11-01", "powder-1"),
      ("2026-12-31", "powder-2"),
    ]))
    expect refusal.text_at("error") == "past_changed"
    expect conflict(refusal)
      == "2026-10-23 has passed, and would get another recipe or none. Keep the earlier recipes in the list, or add ?correct_past=true to correct the past."
  })
}

test "a day's recipe is fixed at midnight in UTC" {
  with_january_server(() => {
    (_, bo) = set_up_old_recipe()
    move_clock(14h + 50m)
    update(bo, "/products/suds", powder_2_from("2027-01-07"))
    move_clock(10m)
    expect conflict(bo.put("/products/suds", powder_2_from("2027-01-08"))).contains("2027-01-07")
  })
}

test "it's the past days that count, and not how a product's list is written" {
  with_january_server(() => {
    (_, bo) = set_up_old_recipe()
    for body in [
      product([("2026-01-01", "powder-1")], name: "Foam"),
      product([("2026-01-01", "powder-1"), ("2026-06-01", "powder-1")]),
      product([("2025-06-01", "powder-1")]),
      product([("2025-06-01", "powder-1"), ("2027-06-01", "powder-2")]),
      product([("2025-06-01", "powder-1")]),
    ] {
      update(bo, "/products/suds", body)
    }
  })
}

test "only a brand manager corrects the past, and only by saying true" {
  with_january_server(() => {
    (lee, bo) = set_up_old_recipe()
    corrected = product([("2027-01-07", "powder-2")])
    expect lee.put("/products/suds?correct_past=true", corrected).status() == 403
    for word in ["maybe", "", "1", "0", "on", "off", "yes", "no", "TRUE"] {
      expect bo.put("/products/suds?correct_past={word}", corrected).status() == 400
    }

    expect conflict(bo.put("/products/suds?correct_past=true", product([("2027-01-01", "other")])))
      .contains("doesn't exist")
    update(bo, "/products/suds?correct_past=true", corrected)
    expect needed_days(bo.get("/deadlines")) == ["powder-2 2030-01-01 null"]
  })
}

test "a product that's added under a removed id may have any past" {
  with_january_server(() => {
    (_, bo) = set_up_old_recipe()
    add(bo, "/products/foam", product([("2026-01-01", "powder-1")]))
    expect bo.delete("/products/foam").status() == 204
    add(bo, "/products/foam", product([("2026-06-01", "powder-2")]))
  })
}

test "of two pasts that are sent at the same time, only one is saved" {
  with_january_server(() => {
    (_, bo) = set_up_old_recipe()
    sent =
      ["powder-1", "powder-2"].map(it => product([("2025-01-01", it), ("2026-01-01", "powder-1")]))
    statuses =
      simulate(only: [], () => tasks.map_index(2, i => bo.put("/products/suds", sent[i]).status()))
    expect statuses.sorted() == [200, 409]
  })
}

test "a new sales rate needs a new count" {
  with_server(() => {
    (_, bo) = set_up_old_count()
    for query in ["", "?correct_past=false"] {
      for rate in [1_400, 350, 0] {
        refusal = bo.put("{us_listing}{query}", listing(20_000, "2027-03-01", rate))
        expect refusal.text_at("error") == "past_changed"
        expect conflict(refusal)
          == "A new sales_per_week would apply to every day since counted_on. Send a new count with it, or add ?correct_past=true to correct the past."
      }
    }

    expect bo.put(us_listing, listing(13_900, "2027-03-01", 1_400)).status() == 409
    expect bo.get(us_listing).int_at("stock.sales_per_week") == 700
    update(bo, us_listing, listing(19_000, "2027-03-01", 700))

    update(bo, us_listing, listing(13_900, "2027-05-01", 1_400))
    expect advice(bo, "2027-05-01") == "2027-07-09 (2027-06-19, 2027-07-09, 14400, 12)"
    update(bo, us_listing, listing(13_900, "2027-05-01", 1_500))
  })
}

test "a count's sales rate is fixed at midnight in UTC, unless the count is still to come" {
  with_server(() => {
    (_, bo) = set_up_example()
    move_clock(14h + 50m)
    update(bo, us_listing, listing(sales_per_week: 800))
    move_clock(10m)
    expect bo.put(us_listing, listing(sales_per_week: 900)).status() == 409
    for rate in [900, 1_000] {
      update(bo, us_listing, listing(counted_on: "2027-04-01", sales_per_week: rate))
    }

    // A count on another day is a new one, even if that day has passed.
    update(bo, us_listing, listing(counted_on: "2027-02-01", sales_per_week: 1_100))
  })
}

test "only a brand manager corrects a past sales rate, and only by saying true" {
  with_server(() => {
    (lee, bo) = set_up_old_count()
    doubled = listing(boxes: 20_000, sales_per_week: 1_400)
    expect lee.put("{us_listing}?correct_past=true", doubled).status() == 403
    for word in ["yes", "", "1", "TRUE"] {
      expect bo.put("{us_listing}?correct_past={word}", doubled).status() == 400
    }

    update(bo, "{us_listing}?correct_past=true", doubled)
    expect bo.get(us_listing).int_at("stock.sales_per_week") == 1_400
  })
}
