// People, their roles and passwords, and replacing the admin.
import server/scenarios { power_loss, start }
import ./bodies { market, recipe }
import ./steps { add, hire, log_in, new_person, start_with_admin, try_password, with_server }

with scenarios

test "only the admin adds people, and a role decides what they may change" {
  with_server(() => {
    (admin, lee) = (log_in("admin"), hire("lee", "legal_reviewer"))
    expect lee.post("/people", new_person("bo", "reader")).status() == 403
    expect admin.post("/people", new_person("lee", "reader")).status() == 409
    expect admin.put("/markets/us", market()).status() == 403
    expect lee.put("/markets/us", market()).status() == 201

    id = lee.get("/people").text_at("items.0.id")
    expect admin.put("/people/{id}/role", `{"role":"brand_manager"}`).status() == 200
    expect lee.delete("/markets/us").text_at("message") == "only a legal_reviewer may do that"
    expect lee.get("/markets/us").status() == 200

    expect admin.delete("/people/{id}").status() == 204
    expect lee.get("/markets/us").status() == 401
    expect admin.get("/markets/us").status() == 200
  })
}

test "people replace the password that the admin gave them" {
  with_server(() => {
    lee = hire("lee", "reader")
    expect lee.post("/password", `{"password":"wrong one","new_password":"only I know it"}`)
        .status()
      == 403
    expect lee.post("/password", `{"password":"lee password","new_password":"only I know it"}`)
        .status()
      == 200
    expect try_password("lee", "lee password").status() == 401
    expect try_password("lee", "only I know it").status() == 200
  })
}

test "a new admin replaces the earlier one for good, and the people stay" {
  with_server(() => {
    (admin, lee, bo) = (log_in("admin"), hire("lee", "legal_reviewer"), hire("bo", "brand_manager"))
    start_with_admin("root2")
    expect admin.post("/people", new_person("kim", "legal_reviewer")).status() == 401
    expect admin.get("/plans").status() == 401
    expect try_password("admin", "admin password").status() == 401

    root = log_in("root2")
    expect root.post("/people", new_person("ann", "reader")).status() == 201
    add(lee, "/markets/us", market())
    add(bo, "/recipes/powder-1", recipe())

    for at, name in ["admin", "Admin", "root2"] {
      start(["ADMIN_NAME={name}", "ADMIN_PASSWORD=admin password"])
      expect try_password(name, "admin password").status() == 401
      expect admin.get("/plans").status() == 401
      expect root.post("/people", new_person("reader-{at}", "reader")).status() == 201
    }
  })
}

test "a start that adds no admin removes none" {
  with_server(() => {
    (admin, lee) = (log_in("admin"), hire("lee", "legal_reviewer"))
    for at, (name, password) in [
      ("", "a good password"),
      ("admin", "a good password"),
      ("lee", "a good password"),
      ("root2", "x"),
      ("root2", ""),
    ] {
      start(["ADMIN_NAME={name}", "ADMIN_PASSWORD={password}"])
      expect lee.post("/people", new_person("reader-{at}", "reader")).status() == 403
      expect admin.post("/people", new_person("reader-{at}", "reader")).status() == 201
    }

    // A refused password doesn't use up the name.
    start_with_admin("root2")
    expect log_in("root2").get("/plans").status() == 200 and admin.get("/plans").status() == 401
  })
}

test "a start whose admin's name is taken uses up that name" {
  with_server(() => {
    (admin, lee) = (log_in("admin"), hire("lee", "legal_reviewer"))
    id = lee.get("/people").text_at("items.0.id")
    start_with_admin("lee")
    expect admin.delete("/people/{id}").status() == 204

    start_with_admin("lee")
    expect try_password("lee", "lee password").status() == 401
    expect try_password("admin", "admin password").status() == 200
  })
}

test "whatever fails while an admin is replaced, just one of the two is left" {
  with_server(() => {
    admin = log_in("admin")
    simulate(() => start_with_admin("root2"))

    // This start can't finish the job.
    power_loss()
    start(["ADMIN_NAME="])
    statuses = [admin.get("/people").status(), try_password("root2", "root2 password").status()]
    expect statuses == [401, 200] or statuses == [200, 401]
  })
}
