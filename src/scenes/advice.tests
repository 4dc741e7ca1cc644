// When the boxes run out, and how many pallets a plan advises ordering.
import json
import server/scenarios { TestClient }
import ./bodies { design, listing, order, study, with_field }
import ./example {
  add_linked_study, advice, order_uses, set_up_example, us_listing, us_orders, us_plan,
}
import ./steps { add, crash_and_restart, update, with_server }

with scenarios

fn set_pallet_size(bo: TestClient, size: Int) {
  saved = bo.put("/designs/big", design(boxes_per_pallet: size))
  expect saved.status() == 200 and saved.int_at("boxes_per_pallet") == size
}

test "a plan says when the boxes run out, and what can still be ordered in time" {
  with_server(() => {
    (_, bo) = set_up_example()
    expect bo.get(us_plan).json_at("orders") == "[]"
    expect advice(bo, "2027-03-01") == "2027-04-20 (2027-03-31, 2027-04-20, 15600, 15600)"
    expect advice(bo, "2027-04-10") == "2027-04-20 (2027-04-10, 2027-04-30, 14600, 14600)"
    expect advice(bo, "2027-09-02") == "2027-09-02 (2027-09-02, 2027-09-22, 100, 100)"
    expect advice(bo, "2027-09-03") == "2027-09-03 null"
    expect advice(bo, "2027-09-23") == "null null"
  })
}

test "ordered boxes may wait through a gap in the evidence" {
  with_server(() => {
    (lee, bo) = set_up_example()
    add_linked_study(lee, "next", "powder-1", "2028-03-01", "2028-12-31")
    expect advice(bo) == "2027-04-20 (2027-03-31, 2027-04-20, 36200, 36200)"
    expect advice(bo, "2027-09-03") == "2027-09-03 (2028-02-10, 2028-03-01, 20600, 20600)"

    add(bo, "{us_orders}/po-1", order(500, "2027-09-23"))
    expect order_uses(bo.get(us_plan)) == ["po-1 500 0"]
    expect advice(bo) == "2027-04-20 (2027-03-31, 2027-04-20, 35700, 35700)"
  })
}

test "the advice holds for slow sales, no sales, no stock and centuries of the fastest sales" {
  with_server(() => {
    (lee, bo) = set_up_example()
    update(bo, us_listing, listing(boxes: 3, sales_per_week: 10))
    expect advice(bo) == "2027-03-03 (2027-03-01, 2027-03-21, 266, 266)"
    update(bo, us_listing, listing(boxes: 0, sales_per_week: 0))
    expect advice(bo) == "null null"
    update(bo, us_listing, listing(boxes: 0))
    expect advice(bo, "2027-01-07") == "2027-03-01 (2027-02-10, 2027-03-02, 20500, 20500)"

    update(bo, us_listing, listing(sales_per_week: 1_000_000_000_000))
    update(lee, "/studies/wash", study(valid_through: "2999-12-31"))
    expect advice(bo) == "2027-03-01 (2027-03-01, 2027-03-21, 1000000000000, 1000000000000)"
  })
}

test "a design is shown with its pallet size, which is 1 whenever it's saved without one" {
  with_server(() => {
    (lee, bo) = set_up_example()
    expect lee.get("/designs/big").int_at("boxes_per_pallet") == 1
    expect lee.get("/designs").int_at("items.0.boxes_per_pallet") == 1

    for size in [1, 1_000_000, 1_200] { set_pallet_size(bo, size) }
    crash_and_restart()
    expect lee.get("/designs/big").int_at("boxes_per_pallet") == 1_200
    expect lee.get("/designs").int_at("items.0.boxes_per_pallet") == 1_200

    update(bo, "/designs/big", design(boxes_per_pallet: none))
    expect lee.get("/designs/big").int_at("boxes_per_pallet") == 1
  })
}

test "a pallet size needs a brand manager, and a whole number from 1 to a million" {
  with_server(() => {
    (lee, bo) = set_up_example()
    for bad in ["0", "-1", "1000001", "1.5", `"12"`, "null"] {
      body = with_field(design(), "boxes_per_pallet", json.decode<json.RawJson>(bad))
      expect bo.put("/designs/big", body).status() == 400
    }

    expect lee.put("/designs/big", design(boxes_per_pallet: 1_200)).status() == 403
    expect bo.get("/designs/big").int_at("boxes_per_pallet") == 1
  })
}

test "a removed design may come back with another pallet size" {
  with_server(() => {
    (_, bo) = set_up_example()
    add(bo, "/designs/bag", design(boxes_per_pallet: 300))
    expect bo.delete("/designs/bag").status() == 204
    add(bo, "/designs/bag", design(boxes_per_pallet: 600))
    expect bo.get("/designs/bag").int_at("boxes_per_pallet") == 600
  })
}

test "a plan advises pallets, and follows their size at once" {
  with_server(() => {
    (_, bo) = set_up_example()
    by_the_box = "2027-04-20 (2027-03-31, 2027-04-20, 15600, 15600)"
    expect advice(bo) == by_the_box

    set_pallet_size(bo, 1_200)
    expect advice(bo) == "2027-04-20 (2027-03-31, 2027-04-20, 15600, 13)"
    crash_and_restart()
    expect advice(bo) == "2027-04-20 (2027-03-31, 2027-04-20, 15600, 13)"

    set_pallet_size(bo, 200)
    expect advice(bo) == "2027-04-20 (2027-03-31, 2027-04-20, 15600, 78)"
    expect advice(bo, "2027-04-10") == "2027-04-20 (2027-04-10, 2027-04-30, 14600, 73)"

    update(bo, "/designs/big", design(boxes_per_pallet: none))
    expect advice(bo) == by_the_box
  })
}

test "a saved order needn't be whole pallets" {
  with_server(() => {
    (_, bo) = set_up_example()
    set_pallet_size(bo, 1_000)
    add(bo, "{us_orders}/po-1", order(5_600, "2027-04-20"))
    expect order_uses(bo.get(us_plan)) == ["po-1 5600 0"]
    expect advice(bo) == "2027-06-15 (2027-05-26, 2027-06-15, 10000, 10)"

    add(bo, "{us_orders}/po-2", order(10_000, "2027-06-15"))
    expect advice(bo) == "null null"
  })
}

test "the advised pallets follow the evidence, the stock and the fastest sales" {
  with_server(() => {
    (lee, bo) = set_up_example()
    set_pallet_size(bo, 500)
    update(lee, "/studies/wash", study(valid_through: "2027-10-31"))
    expect advice(bo) == "2027-04-20 (2027-03-31, 2027-04-20, 9500, 19)"

    update(bo, us_listing, listing(boxes: 50_000))
    expect bo.get(us_plan).json_at("stock") == `{"boxes":50000,"used":14500,"stranded":35500}`
    expect advice(bo) == "null null"

    set_pallet_size(bo, 1_000_000)
    update(bo, us_listing, listing(sales_per_week: 1_000_000_000_000))
    update(lee, "/studies/wash", study(valid_through: "2999-12-31"))
    expect advice(bo) == "2027-03-01 (2027-03-01, 2027-03-21, 1000000000000, 1000000)"
  })
}

test "the advice leaves out a pallet that would only partly be used" {
  with_server(() => {
    (_, bo) = set_up_example()
    set_pallet_size(bo, 1_000)
    expect advice(bo) == "2027-04-20 (2027-03-31, 2027-04-20, 15000, 15)"

    // The last 600 boxes don't make a pallet.
    add(bo, "{us_orders}/po-1", order(15_000, "2027-04-20"))
    expect order_uses(bo.get(us_plan)) == ["po-1 15000 0"]
    expect advice(bo) == "2027-09-17 null"
    expect bo.get("/reorders").json_at("items") == "[]"

    set_pallet_size(bo, 601)
    expect advice(bo) == "2027-09-17 null"
    set_pallet_size(bo, 600)
    expect advice(bo) == "2027-09-17 (2027-08-28, 2027-09-17, 600, 1)"
  })
}
