// Makes the calls that README.md shows, and compares the answers.
import server/scenarios { Reply, TestClient, as_user }
import ./steps { log_in, try_password, with_server_on }

with scenarios

const readme: [u8] = embed "../../README.md"

fn client_for(variable: Str) -> TestClient {
  if variable == "$admin" { return log_in("admin") }
  name = if variable == "$legal" { "lee" } else { "bo" }
  as_user(name).with_login(try_password(name, "a long password"))
}

// Takes the rest of a line such as `call $legal PUT /markets/us '{"name":"United States"}'`.
fn call(arguments: Str) -> Reply {
  [variable, method, path, ..] = arguments.words().list() else panic("a call has a path")
  body = arguments.trim_prefix("{variable} {method} {path}").trim()
  client_for(variable).call(method, path.trim_chars("'"), body.trim_chars("'"))
}

test "README.md's example gives the answers that it shows, whenever it's entered" {
  with_server_on(each("2027-01-07", "2040-06-01"), () => {
    var answer = "", compared = 0
    text = readme.utf8() else panic("README.md is text")
    for block in text.split_text("```") {
      if block.strip_prefix("sh\n") is some(script) {
        for line in script.lines() {
          reply = call(line.strip_prefix("call ") else continue)
          expect reply.status() is 200 | 201
          answer = reply.body
        }
      } else if block.strip_prefix("json\n") is some(wrapped) {
        shown = wrapped.lines().map(line => line.trim()).join("")
        expect if shown.strip_prefix(`{…`) is some(end) {
          answer.ends_with(end)
        } else {
          answer == shown
        }

        compared += 1
      }
    }

    expect compared == 2
  })
}
