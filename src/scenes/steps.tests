// What every scene does. A scene runs the real server on a simulated network, disk and clock.
import json
import server/scenarios { Reply, TestClient, anonymous, as_user, day, kill, move_clock, start }
import ../main
import ../samples

// Starts the server at about 09:00 UTC on 2027-03-01.
pub fn with_server(scene: fn()) {
  scenarios.run(main.main, settings: ["ADMIN_NAME=admin", "ADMIN_PASSWORD=admin password"], scene)
}

// Starts the server at about 09:00 UTC on that day.
pub fn with_server_on(today: Str, scene: fn()) {
  scenarios.run(main.main, autostart: false, () => {
    move_clock(day * (samples.day(today) - samples.day("2027-03-01")))
    start_with_admin("admin")
    scene()
  })
}

pub fn start_with_admin(name: Str) {
  start(["ADMIN_NAME={name}", "ADMIN_PASSWORD={name} password"])
}

pub fn crash_and_restart() {
  kill()
  start([])
}

pub fn try_password(name: Str, password: Str) -> Reply {
  anonymous().post("/login", json.object().put("name", name).put("password", password).finish())
}

pub fn log_in(name: Str) -> TestClient {
  as_user(name).with_login(try_password(name, "{name} password"))
}

pub fn new_person(name: Str, role: Str) -> Text {
  json.object().put("name", name).put("password", "{name} password").put("role", role).finish()
}

pub fn hire(name: Str, role: Str) -> TestClient {
  expect log_in("admin").post("/people", new_person(name, role)).status() == 201
  log_in(name)
}

// Saves a record that has to be new.
pub fn add(client: TestClient, path: Str, body: Str = "") {
  expect client.put(path, body).status() == 201
}

// Saves a record that has to be there already.
pub fn update(client: TestClient, path: Str, body: Str = "") {
  expect client.put(path, body).status() == 200
}

// Returns the message of a 409.
pub fn conflict(reply: Reply) -> Text {
  expect reply.status() == 409
  reply.text_at("message")
}

// Returns each item's JSON.
pub fn items_on(page: Reply) -> List<Text> {
  List.filled_by(page.int_at("items.size"), at => page.json_at("items.{at}"))
}

pub fn designs_on(page: Reply) -> List<Text> {
  List.filled_by(page.int_at("items.size"), at => page.text_at("items.{at}.design"))
}

// Returns a date that may be null, as "2027-03-01" or "null".
pub fn date_at(reply: Reply, path: Str) -> Text { reply.json_at(path).trim_chars(`"`) }

// Returns the recipe of each deadline on a page, and its first and last needed day.
pub fn needed_days(page: Reply) -> List<Text> {
  List.filled_by(page.int_at("items.size"), at => {
    days = ["needed_from", "needed_through"].map(field => date_at(page, "items.{at}.{field}"))
    "{page.text_at("items.{at}.recipe")} {days.join(" ")}"
  })
}

// Follows `next` to the end of a list, and returns each item's JSON.
pub fn all_pages(client: TestClient, path: Str) -> List<Text> {
  var found = List<Text>(), from = ""
  loop {
    page = client.get("{path}&from={from}")
    found.append(items_on(page))
    if page.json_at("next") == "null" { return found }
    from = page.text_at("next")
  }
}

pub type SmallPage = Int where 1 <= it <= 4
