// These tests run the real server on a simulated network, disk and clock.
import server/scenarios { TestClient, anonymous, as_user, kill, start }

with scenarios

fn with_server(scene: fn()) { scenarios.run(main, scene) }

fn sign_up(name: Str) -> TestClient {
  as_user(name).with_login(anonymous().post("/join", "name={name}&password={name}+password", :form))
}

test "a market is checked, saved and survives a crash" {
  with_server(() => {
    lee = sign_up("lee")
    expect anonymous().put("/markets/us", `{"name":"USA"}`).status() == 401
    expect lee.put("/markets/US", `{"name":"USA"}`).status() == 404
    expect lee.put("/markets/us", `{"name":" "}`).status() == 400
    expect lee.put("/markets/us", `{"name":"USA"}`).status() == 201

    kill()
    start([])
    expect lee.put("/markets/us", `{"name":"United States"}`).status() == 200
  })
}

test "markets are shown, listed in pages and removed" {
  with_server(() => {
    lee = sign_up("lee")
    for id in ["us", "ca", "de"] {
      expect lee.put("/markets/{id}", `{"name":"A"}`).status() == 201
    }

    expect lee.get("/markets/us").body == `{"id":"us","name":"A"}`

    first = lee.get("/markets?limit=2")
    expect first.json_at("items") == `[{"id":"ca","name":"A"},{"id":"de","name":"A"}]`
    expect lee.get("/markets?from={first.text_at("next")}").body
      == `{"items":[{"id":"us","name":"A"}],"next":null}`

    expect lee.delete("/markets/us").status() == 204
    expect lee.delete("/markets/us").status() == 404
    expect lee.get("/markets/us").status() == 404
  })
}
