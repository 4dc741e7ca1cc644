// How the scripts start the built server, and call it. Each password is its name and " password".
import exec
import io
import json { Json }
import settings
import web

data Login is Json { name: Text, password: Text }
data NewPerson is Json { name: Text, password: Text, role: Text }
data Session is Json { token: Text }
data Created is Json { id: Text }

// Puts an embedded folder's files where the server will look for its data.
pub fn restore(files: [(Str, [u8])]) {
  io.make_folders("data")
  for (name, contents) in files { io.save("data/{name}", contents) }
}

// Starts the server with this ADMIN_NAME or none, and waits until it says that it's ready.
pub fn start(admin: Str?) -> exec.Child {
  program = settings.program("PROGRAM") else panic("PROGRAM isn't set")
  var options = exec.Start { output: :pipe, error: :inherit, overrides: exec.any_environment() }
  if admin is some(name) {
    options.env = [
      exec.Variable { name: "ADMIN_NAME", value: name },
      exec.Variable { name: "ADMIN_PASSWORD", value: "{name} password" },
    ]
  }

  :started(server) = exec.start(program, options) else panic("the server didn't start")
  if Exec.stream(server, :output)?.next() is none { panic("the server didn't start") }
  server
}

fn url() -> Url { settings.url("URL") else panic("URL isn't set") }

pub fn try_log_in(name: Str) -> web.SendResult {
  login = json.encode(Login { name, password: "{name} password" })
  anonymous = web.Client { site: web.site(url()) }
  anonymous.send("/login", web.Request { method: "POST", body: :bytes("application/json", login) })
}

pub fn log_in(name: Str) -> web.Client {
  :response(response) = try_log_in(name) else panic("the server didn't answer")
  token = json.decode<Session>(response.body).token
  web.Client { site: web.site(url()), auth: web.bearer_from_secret(copy token, url()) }
}

pub fn hire(admin: web.Client, name: Str, role: Str) -> web.Client {
  person = NewPerson { name, password: "{name} password", role }
  _ = admin.post_json<Created>("/people", json.encode(person))
  log_in(name)
}

pub fn get(api: web.Client, path: Url) -> Text { api.get_json<json.RawJson>(path).text() }

pub fn put(api: web.Client, path: Url, body: Str) {
  _ = api.request(path, web.Request {
    method: "PUT",
    body: :bytes("application/json", copy body.bytes),
  })
}

pub fn check(holds: Bool, what: Literal) {
  if not holds { panic("{what}") }
}
