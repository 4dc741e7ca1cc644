// What was approved stays what it was, even if it's removed and added again.
import tasks
import server/scenarios
import ./bodies { ad_claim, design, product, recipe }
import ./example { add_design, set_up_evidence, set_up_example, us_listing }
import ./steps { add, conflict, crash_and_restart, hire, update, with_server }

with scenarios

test "a claim keeps its wording" {
  with_server(() => {
    lee = hire("lee", "legal_reviewer")
    add(lee, "/claims/twice", ad_claim())
    update(lee, "/claims/twice", ad_claim(study_days: 90))
    expect conflict(lee.put("/claims/twice", ad_claim("Lasts forever", study_days: 90)))
      .contains("reworded")
    expect lee.get("/claims/twice").text_at("wording") == "Lasts twice as long"
  })
}

test "a claim or a recipe that's removed and added again still says the same" {
  with_server(() => {
    (lee, bo) = set_up_evidence()
    expect lee.delete("/claims/twice").status() == 204
    expect conflict(lee.put("/claims/twice", ad_claim("Lasts forever"))).contains("reworded")
    add(lee, "/claims/twice", ad_claim(study_days: 90))

    expect bo.delete("/recipes/powder-2").status() == 204
    expect conflict(bo.put("/recipes/powder-2", recipe("1% soap"))).contains("can't be altered")
    add(bo, "/recipes/powder-2", recipe("9% surfactant"))
  })
}

test "a design needs its product and its claims, and keeps them" {
  with_server(() => {
    (lee, bo) = set_up_evidence()
    add(lee, "/claims/gentle", ad_claim("Gentle on wool"))
    for id in ["suds", "foam"] { add(bo, "/products/{id}", product()) }
    for unknown in [design(product_id: "other"), design(claims: ["other"])] {
      expect conflict(bo.put("/designs/big", unknown)).contains("doesn't exist")
    }

    expect bo.put("/designs/big", design(claims: [])).status() == 400
    add(bo, "/designs/big", design(claims: ["twice", "gentle"]))
    update(bo, "/designs/big", design(claims: ["gentle", "twice"], print_days: 30))
    add(lee, "/claims/green", ad_claim("Kind to rivers"))
    for changed in [
      design(claims: ["twice"]),
      design(product_id: "foam", claims: ["gentle", "twice"]),
      design(claims: ["gentle", "twice", "green"]),
    ] {
      expect conflict(bo.put("/designs/big", changed)).contains("can't be changed")
    }

    expect lee.delete("/claims/gentle").status() == 409
    expect bo.delete("/products/suds").status() == 409
    expect bo.delete("/designs/big").status() == 204
    expect lee.delete("/claims/gentle").status() == 204
  })
}

test "a design that's removed and added again still has its product and its claims" {
  with_server(() => {
    (lee, bo) = set_up_example()
    add(lee, "/claims/gentle", ad_claim("Gentle on wool"))
    add(bo, "/products/foam", product())
    both: List<Text> = ["twice", "gentle"]
    add_design(bo, "both", design(claims: both))
    expect bo.delete("/designs/both/markets/us").status() == 204
    expect bo.delete("/designs/both").status() == 204

    crash_and_restart()
    for changed in [design(claims: ["twice"]), design(product_id: "foam", claims: both)] {
      expect conflict(bo.put("/designs/both", changed)).contains("can't be changed")
    }

    expect bo.get("/designs/both").status() == 404
    add(bo, "/designs/both", design(claims: both, print_days: 30))
  })
}

test "removing a design doesn't make way for another that's sent at the same time" {
  with_server(() => {
    (_, bo) = set_up_example()
    add(bo, "/products/foam", product())
    expect bo.delete(us_listing).status() == 204
    statuses = simulate(only: [], () => tasks.map_index(3, i => {
      if i == 1 {
        bo.delete("/designs/big").status()
      } else {
        bo.put("/designs/big", design(product_id: "foam")).status()
      }
    }))

    expect statuses == [409, 204, 409]
  })
}
