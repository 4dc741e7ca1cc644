// A record needs the records that it names, and keeps them from being removed.
import tasks
import server/scenarios
import ./bodies { ad_claim, design, product, recipe, study }
import ./example { set_up_evidence, wash_link }
import ./steps { add, conflict, hire, update, with_server }

with scenarios

test "a product needs its recipes, which can't be altered" {
  with_server(() => {
    bo = hire("bo", "brand_manager")
    expect conflict(bo.put("/products/suds", product())).contains("doesn't exist")
    add(bo, "/recipes/powder-1", recipe())
    update(bo, "/recipes/powder-1", recipe())
    expect conflict(bo.put("/recipes/powder-1", recipe("9% soap"))).contains("can't be altered")

    expect bo.put("/products/suds", product([])).status() == 400
    expect bo.put("/products/suds", product([("9999-01-01", "powder-1")])).status() == 400
    add(bo, "/products/suds", product())
    expect conflict(bo.delete("/recipes/powder-1")).contains("still has")
    expect bo.delete("/products/suds").status() == 204
    expect bo.delete("/recipes/powder-1").status() == 204
  })
}

test "a study needs real recipes and dates, and keeps its recipes from being replaced" {
  with_server(() => {
    (lee, bo) = (hire("lee", "legal_reviewer"), hire("bo", "brand_manager"))
    expect conflict(lee.put("/studies/wash", study())).contains("doesn't exist")
    add(bo, "/recipes/powder-1", recipe())
    for bad in [
      study(valid_from: "2028-01-01", valid_through: "2027-12-31"),
      study(valid_through: "2027-02-30"),
      study(recipes: []),
      study(recipes: ["powder-1", "powder-1"]),
    ] {
      expect lee.put("/studies/wash", bad).status() == 400
    }

    add(lee, "/studies/wash", study())
    expect conflict(bo.delete("/recipes/powder-1")).contains("still has")
  })
}

test "a record needs each item that it lists, and holds on to it, wherever it is in the list" {
  with_server(() => {
    (lee, bo) = set_up_evidence()
    add(bo, "/products/suds", product())
    foam = product([("2027-01-01", "powder-1"), ("2027-06-01", "a")])
    for (client, path, body, item_owner, item, item_body) in [
      (bo, "/products/foam", foam, bo, "/recipes/a", recipe()),
      (lee, "/studies/rinse", study(recipes: ["powder-1", "b"]), bo, "/recipes/b", recipe()),
      (bo, "/designs/big", design(claims: ["twice", "c"]), lee, "/claims/c", ad_claim()),
    ] {
      expect conflict(client.put(path, body)).contains("doesn't exist")
      add(item_owner, item, item_body)
      add(client, path, body)
      expect conflict(item_owner.delete(item)).contains("still has")
    }
  })
}

test "a link needs a study that covers its recipe, and holds on to what it names" {
  with_server(() => {
    (lee, bo) = set_up_evidence()
    expect conflict(lee.put("/claims/twice/links/us/powder-2/wash", "")).contains("doesn't cover")
    for path in [
      "/claims/other/links/us/powder-1/wash",
      "/claims/twice/links/other/powder-1/wash",
      "/claims/twice/links/us/powder-1/other",
    ] {
      expect conflict(lee.put(path, "")).contains("doesn't exist")
    }

    expect bo.put(wash_link, "").status() == 403
    add(lee, wash_link)
    expect hire("kim", "legal_reviewer").put(wash_link, "").status() == 200
    expect bo.get("/claims/twice/links").text_at("items.0.reviewer") == "lee"

    expect conflict(lee.put("/studies/wash", study(recipes: ["powder-2"]))).contains("Unlink")
    named = ["/claims/twice", "/markets/us", "/studies/wash"]
    for path in named { expect lee.delete(path).status() == 409 }
    expect lee.delete(wash_link).status() == 204
    for path in named { expect lee.delete(path).status() == 204 }
  })
}

test "a study can't drop any of the recipes that it's linked for" {
  with_server(() => {
    both: List<Text> = ["powder-1", "powder-2"]
    (lee, _) = set_up_evidence()
    update(lee, "/studies/wash", study(recipes: both))
    for id in both { add(lee, "/claims/twice/links/us/{id}/wash") }
    for kept in both {
      expect conflict(lee.put("/studies/wash", study(recipes: [kept]))).contains("Unlink")
    }
  })
}

test "of a link and a narrowing of its study at the same time, only one is saved" {
  with_server(() => {
    (lee, _) = set_up_evidence()
    sent: List<(Text, Text)> = [(wash_link, ""), ("/studies/wash", study(recipes: ["powder-2"]))]
    statuses =
      simulate(only: [], () => tasks.map_index(2, i => lee.put(sent[i].0, sent[i].1).status()))
    expect statuses == [201, 409] or statuses == [409, 200]
  })
}
