// A plan's last dates and deadlines, as the evidence, the recipes and the day change.
import server/scenarios { day, move_clock }
import ./bodies { ad_claim, design, listing, market, product, study }
import ./example { add_design, add_linked_study, set_up_example, us_plan, wash_link }
import ./steps { add, designs_on, log_in, needed_days, update, with_server }

with scenarios

// The body of suds, if it changes to powder-2 on 2027-04-01, and back on this day.
fn back_to_powder_1(on: Str) -> Text {
  product([("2027-01-01", "powder-1"), ("2027-04-01", "powder-2"), (on, "powder-1")])
}

test "a plan has the last dates, the stranded boxes and the deadline for a study" {
  with_server(() => {
    (_, bo) = set_up_example(stock: listing(boxes: 50_000))
    expected = [
      `{"design":"big","market":"us","on":"2027-03-01","recipe":"powder-1","is_usable":true,`,
      `"can_fill":true,`,
      `"filling":{"last_print":"2027-09-02","first_fill":"2027-01-01","last_fill":"2027-09-22"},`,
      `"shipping":[{"recipe":"powder-1","first_ship":"2027-01-01","last_ship":"2027-09-27"}],`,
      `"stock":{"boxes":50000,"used":20600,"stranded":29400},`,
      `"deadlines":[{"claim":"twice","recipe":"powder-1","needed_from":"2028-01-01",`,
      `"needed_through":null,"filling_stops_on":"2027-09-23","due_on":"2027-09-03",`,
      `"start_by":"2027-07-05","is_late":false}],"orders":[],"runs_out_on":null,"next_order":null,`,
      `"needs_recount":false}`,
    ]

    expect bo.get(us_plan).body == expected.join("")
    expect bo.get("{us_plan}?on=2027-12-31").json_at("is_usable") == "true"
    expect bo.get("{us_plan}?on=2028-01-01").json_at("is_usable") == "false"
    expect bo.get("{us_plan}?on=soon").status() == 400
    expect bo.get("/designs/big/markets/ca/plan").status() == 404
  })
}

test "a plan ages with the clock" {
  with_server(() => {
    _ = set_up_example()
    move_clock(day * 205)
    expect log_in("bo").get(us_plan).json_at("can_fill") == "true"
    move_clock(day)
    found = log_in("bo").get(us_plan)
    expect found.text_at("on") == "2027-09-23" and found.json_at("can_fill") == "false"
  })
}

test "evidence in one market does nothing for another" {
  with_server(() => {
    (lee, bo) = set_up_example(stock: listing(boxes: 50_000), is_linked: false)
    add(lee, "/markets/us-west", market("West"))
    add(lee, "/claims/twice/links/us-west/powder-1/wash")
    found = bo.get(us_plan)
    expect found.json_at("is_usable") == "false" and found.json_at("filling") == "null"
    expect found.int_at("stock.stranded") == 50_000
    expect found.json_at("deadlines.0.is_late") == "true"
  })
}

test "a plan follows a recipe change, a new study and a withdrawal at once" {
  with_server(() => {
    (lee, bo) = set_up_example(stock: listing(boxes: 50_000))
    update(bo, "/products/suds", product([("2027-01-01", "powder-1"), ("2027-06-01", "powder-2")]))
    expect bo.get(us_plan).text_at("filling.last_fill") == "2027-05-31"
    expect bo.get(us_plan).int_at("stock.used") == 9_200

    // Covering a recipe isn't enough, until a reviewer links the study for it.
    update(lee, "/studies/wash", study(recipes: ["powder-1", "powder-2"]))
    expect bo.get(us_plan).text_at("filling.last_fill") == "2027-05-31"
    add(lee, "/claims/twice/links/us/powder-2/wash")
    expect bo.get(us_plan).text_at("filling.last_fill") == "2027-09-22"

    add_linked_study(lee, "next", "powder-2", "2026-01-01", "2029-12-31")
    expect bo.get(us_plan).text_at("filling.last_fill") == "2029-09-22"
    expect bo.get(us_plan).int_at("stock.stranded") == 0

    expect lee.delete(wash_link).status() == 204
    expect bo.get(us_plan).json_at("is_usable") == "false"
    expect bo.get(us_plan).text_at("filling.first_fill") == "2027-06-01"
  })
}

test "whatever fails, an acknowledged withdrawal of evidence is kept" {
  with_server(() => {
    (lee, bo) = set_up_example(stock: listing(boxes: 50_000))
    withdrawal = lee.with_header("idempotency-key", "withdrawal")
    reply = simulate(() => withdrawal.delete(wash_link))
    if reply.end is :status(204) { expect bo.get(us_plan).json_at("is_usable") == "false" }

    // Whether or not the first try was saved, a retry succeeds.
    expect withdrawal.delete(wash_link).status() == 204
    expect bo.get(us_plan).int_at("stock.stranded") == 50_000
  })
}

test "a product can go back to an earlier recipe" {
  with_server(() => {
    (_, bo) = set_up_example(stock: listing(boxes: 50_000))
    update(bo, "/products/suds", back_to_powder_1("2027-05-01"))
    expect bo.get(us_plan).text_at("filling.last_fill") == "2027-03-31"
    expect bo.get(us_plan).int_at("shipping.size") == 1
    expect bo.get(us_plan).int_at("stock.used") == 20_600 - 3_000
  })
}

test "a lapse is only split by a day when no box of its recipe would be out" {
  with_server(() => {
    (lee, bo) = set_up_example()
    expect lee.delete(wash_link).status() == 204
    update(bo, "/products/suds", back_to_powder_1("2027-07-10"))
    expect needed_days(bo.get("/deadlines"))
      == ["powder-1 2027-01-01 null", "powder-2 2027-04-01 2027-10-17"]

    update(bo, "/products/suds", back_to_powder_1("2027-07-11"))
    expect needed_days(bo.get("/deadlines")) == [
      "powder-1 2027-01-01 2027-07-09",
      "powder-2 2027-04-01 2027-10-18",
      "powder-1 2027-07-11 null",
    ]
  })
}

test "a coming recipe's shipping dates are for boxes that can exist" {
  with_server(() => {
    (lee, bo) = set_up_example()
    update(bo, "/products/suds", product([("2027-01-01", "powder-1"), ("2027-09-01", "powder-2")]))

    // The pilot study runs out before the first box of the new recipe is filled.
    add_linked_study(lee, "pilot", "powder-2", "2026-01-01", "2027-07-31")
    expect bo.get(us_plan).int_at("shipping.size") == 1

    add_linked_study(lee, "full", "powder-2", "2027-09-01", "2029-12-31")
    expect bo.get(us_plan).json_at("shipping.1")
      == `{"recipe":"powder-2","first_ship":"2027-09-01","last_ship":"2029-09-27"}`
  })
}

test "a retired recipe may be shipped again after a gap, which needs no deadline" {
  with_server(() => {
    (lee, bo) = set_up_example()
    update(bo, "/products/suds", product([("2027-01-01", "powder-1"), ("2027-04-01", "powder-2")]))
    add_linked_study(lee, "next", "powder-1", "2028-06-01", "2029-12-31")
    for (on, shipping) in [
      ("2027-09-27", `[{"recipe":"powder-1","first_ship":"2027-01-01","last_ship":"2027-09-27"}]`),
      ("2027-09-28", `[{"recipe":"powder-1","first_ship":"2028-06-01","last_ship":"2029-09-27"}]`),
    ] {
      found = bo.get("{us_plan}?on={on}")
      expect found.json_at("shipping") == shipping
      expect found.int_at("deadlines.size") == 1
      expect found.text_at("deadlines.0.recipe") == "powder-2"
    }
  })
}

test "deadlines apply today's designs and lead times to past days" {
  with_server(() => {
    (lee, bo) = set_up_example()
    update(bo, "/products/suds", product([("2026-01-01", "powder-1"), ("2027-03-01", "powder-2")]))
    add(lee, "/claims/gentle", ad_claim("Gentle on wool", study_days: 30))
    wool = study(recipes: ["powder-2"], valid_from: "2027-01-01", valid_through: "2029-12-31")
    add(lee, "/studies/wool", wool)
    add(lee, "/claims/gentle/links/us/powder-2/wool")
    add_design(bo, "fresh", design(claims: ["gentle"]))

    (in_us, in_april) = ("/designs/fresh/markets/us", "/deadlines?on=2027-04-01")
    page = bo.get(in_april)
    expect designs_on(page)[0] == "fresh"
    expect needed_days(page)[0] == "powder-1 2026-01-01 2027-06-08"
    expect page.text_at("items.0.start_by") == "2025-11-12"
    expect page.json_at("items.0.is_late") == "true"

    update(bo, in_us, listing(shelf_days: 12))
    expect needed_days(bo.get(in_april))[0] == "powder-1 2026-01-01 2027-04-01"
    update(bo, in_us, listing(shelf_days: 11))
    expect not bo.get(in_april).contains("powder-1")
  })
}
