// Who last changed a study and when, and what becomes of a copy that's sent back.
import json
import tasks
import server/scenarios { TestClient, move_clock }
import ./bodies { study, with_field }
import ./example { set_up_evidence, set_up_example, us_plan }
import ./steps { add, conflict, crash_and_restart, hire, log_in, update, with_server }

with scenarios

fn person_id(client: TestClient, name: Str) -> Text {
  people = json.parse(client.get("/people").body)
  for person in people.at("items").items() {
    if person.at("name").text() == name { return person.at("id").text() }
  }

  panic("that person has been added")
}

test "a study names who last changed it, and its links keep their own reviewer" {
  with_server(() => {
    (lee, bo) = set_up_example()
    add(lee, "/studies/rinse", study(title: "Rinse trial"))
    added = bo.get("/studies/wash")
    expect added.text_at("reviewer") == "lee" and added.is_time_near("saved_at", 0s)
    links = bo.get("/claims/twice/links")
    expect links.text_at("items.0.reviewer") == "lee"

    kim = hire("kim", "legal_reviewer")
    move_clock(1h)
    extended = study(valid_through: "2037-01-31")
    changed = kim.put("/studies/wash", extended)
    expect changed.status() == 200 and changed.text_at("valid_through") == "2037-01-31"
    expect changed.text_at("reviewer") == "kim" and changed.is_time_near("saved_at", 0s)
    expect changed.text_at("saved_at") != added.text_at("saved_at")
    expect bo.get("/studies/wash").body == changed.body
    expect bo.get("/studies").json_at("items.1") == changed.body
    expect bo.get("/claims/twice/links").body == links.body

    move_clock(1h)
    for same in [
      extended,
      with_field(extended, "reviewer", "lee"),
      with_field(extended, "reviewer", json.Tree.null),
      with_field(extended, "saved_at", json.Tree.null),
    ] {
      repeated = lee.put("/studies/wash", same)
      expect repeated.status() == 200 and repeated.body == changed.body
    }

    for (saved_at, status) in [(added.text_at("saved_at"), 409), ("yesterday", 400)] {
      expect lee.put("/studies/wash", with_field(extended, "saved_at", saved_at)).status() == status
    }

    expect log_in("admin").delete("/people/{person_id(bo, "kim")}").status() == 204
    crash_and_restart()
    expect bo.get("/studies/wash").body == changed.body
  })
}

test "a change to any of a study's fields is a change" {
  with_server(() => {
    _ = set_up_example()
    changed = each(
      study(title: "Soak trial"),
      study(recipes: ["powder-1", "powder-2"]),
      study(valid_from: "2026-01-02"),
      study(valid_through: "2027-12-30"),
    )

    kim = hire("kim", "legal_reviewer")
    expect kim.put("/studies/wash", changed).text_at("reviewer") == "kim"
  })
}

test "the reviewer that's sent with a study is ignored" {
  with_server(() => {
    (lee, _) = set_up_evidence()
    retitled = with_field(lee.get("/studies/wash").body, "title", "Soak trial")
    update(lee, "/studies/wash", with_field(retitled, "reviewer", "bo"))
    saved = lee.get("/studies/wash")
    expect saved.text_at("reviewer") == "lee" and saved.text_at("title") == "Soak trial"
  })
}

test "of two reviewers who change a study at the same time, it names the one whose edit is kept" {
  with_server(() => {
    (lee, _) = set_up_example()
    (names, clients) = (["lee", "kim"], [lee, hire("kim", "legal_reviewer")])
    statuses = simulate(only: [], () => tasks.map_index(2, i => {
      clients[i].put("/studies/wash", study(title: names[i])).status()
    }))

    saved = lee.get("/studies/wash")
    expect statuses == [200, 200] and saved.text_at("reviewer") == saved.text_at("title")
  })
}

test "an old copy doesn't bring back a withdrawn study" {
  with_server(() => {
    (lee, _) = set_up_example()
    first = lee.get("/studies/wash").body
    withdrawn = lee.put("/studies/wash", with_field(first, "valid_through", "2027-02-28"))
    expect withdrawn.status() == 200 and lee.get(us_plan).json_at("is_usable") == "false"

    expect conflict(lee.put("/studies/wash", with_field(first, "title", "Soak trial")))
      .contains("Read it again")
    second = lee.get("/studies/wash").body
    expect second == withdrawn.body and lee.get(us_plan).json_at("is_usable") == "false"

    update(lee, "/studies/wash", with_field(second, "title", "Soak trial"))
    expect lee.put("/studies/other", with_field(second, "id", "other")).status() == 409
  })
}

test "an outdated copy is refused even if it's as stored, but not if its saved_at is null" {
  with_server(() => {
    (lee, _) = set_up_example()
    kept = lee.put("/studies/wash", study(recipes: ["powder-1", "powder-2"]))
    swapped = lee.put("/studies/wash", with_field(kept.body, "recipes", ["powder-2", "powder-1"]))
    expect swapped.status() == 200
    expect json.decode<Moment>(swapped.json_at("saved_at"))
      > json.decode<Moment>(kept.json_at("saved_at"))
    expect lee.put("/studies/wash", kept.body).status() == 409

    update(lee, "/studies/wash", with_field(kept.body, "saved_at", json.Tree.null))
    expect lee.get("/studies/wash").text_at("recipes.0") == "powder-1"
    expect lee.put("/studies/wash", kept.body).status() == 409
  })
}

test "a copy doesn't match a study that was changed or added again while the clock stood still" {
  with_server(() => {
    (lee, _) = set_up_evidence()
    move_clock(-30s)
    first = lee.put("/studies/wash", study(title: "Soak trial")).body
    if each(false, true) { expect lee.delete("/studies/wash").status() == 204 }
    second = lee.put("/studies/wash", study(valid_through: "2027-01-06")).body
    expect lee.put("/studies/wash", first).status() == 409
    expect lee.put("/studies/wash", second).status() == 200
  })
}

test "of two reviewers who send back the same copy at the same time, only one is saved" {
  with_server(() => {
    (lee, _) = set_up_evidence()
    (names, clients) = (["lee", "kim"], [lee, hire("kim", "legal_reviewer")])
    copied = lee.get("/studies/wash").body
    statuses = simulate(only: [], () => tasks.map_index(2, i => {
      clients[i].put("/studies/wash", with_field(copied, "title", names[i])).status()
    }))

    winner = lee.get("/studies/wash").text_at("title")
    expect statuses == names.map(name => if name == winner { 200 } else { 409 })
    expect statuses.has(200)
  })
}

type Reviewer = lee | kim

type Revision =
  | read(Reviewer)
  | send_copy(Reviewer)
  | save_afresh
  | remove
  | set_clock_back
  | wait_a_while
  | crash

type Revisions = List<Revision> where it.size <= 10

test "a copy of a study is saved just when nothing has changed since it was read" (
  steps: Revisions,
  has_clock_stopped: Bool,
) {
  set_time_limit(2m)
  with_server(() => {
    clients = [set_up_evidence().0, hire("kim", "legal_reviewer")]

    // A change's time stands still through a small step back, as it does within a millisecond.
    if has_clock_stopped { move_clock(-30s) }
    update(clients[0], "/studies/wash", study(title: "Soak trial"))

    // `version` counts the changes, and each reviewer's copy has the one that they read.
    var version = 0, stored: Text? = clients[0].get("/studies/wash").body
    var copies = List.filled(2, (version, clients[0].get("/studies/wash").body))
    for at, step in steps {
      match step {
        :read(who) => if stored is some(body) { copies[Int(who)] = (version, body) }
        :send_copy(who) => {
          (copied, body) = copies[Int(who)]
          reply = clients[Int(who)].put("/studies/wash", with_field(body, "title", "Trial {at}"))
          expect reply.status() == if copied == version { 200 } else { 409 }
          if copied == version {
            stored = reply.body
            version += 1
          }
        }
        :save_afresh => {
          reply = clients[0].put("/studies/wash", study(title: "Rinse {at}"))
          expect reply.status() == if stored is none { 201 } else { 200 }
          stored = reply.body
          version += 1
        }
        :remove => {
          status = clients[0].delete("/studies/wash").status()
          expect status == if stored is none { 404 } else { 204 }
          stored = none
          version += 1
        }
        :set_clock_back => move_clock(-1h)
        :wait_a_while => move_clock(1h)
        :crash => crash_and_restart()
      }

      found = clients[0].get("/studies/wash")
      expect if stored is some(body) { found.body == body } else { found.status() == 404 }
    }
  })
}
