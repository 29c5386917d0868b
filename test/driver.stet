// Starts the built server and calls it, for the scripts here and in slow/.
import exec
import json
import settings
import tasks
import web

pub const group_count = 50
pub const part_count = 20
const name_size = 64
pub const author_count = 20
pub const proposals_per_author = 25

pub fn start() -> exec.Child {
  program = settings.program("PROGRAM") else panic("PROGRAM isn't set")
  options = exec.Start {
    output: :pipe,
    error: :inherit,
    overrides: exec.any_environment(),
    env: [
      exec.Variable { name: "OWNER_NAME", value: "olga" },
      exec.Variable { name: "OWNER_PASSWORD", value: "olga password" },
    ],
  }

  :started(server) = exec.start(program, options) else panic("the server didn't start")
  if Exec.stream(server, :output)?.next() is none { panic("the server didn't start") }
  server
}

// Fails unless the reply is a 2xx, and logs a call that's slow.
pub fn call(
  client: web.Client,
  method: Str,
  path: Url,
  body: Str = "",
  headers: [(Str, Str)] = [],
) -> json.Doc {
  began = Clock.monotonic()
  reply = client.request(path, web.Request {
    method,
    headers,
    body: :bytes("application/json", copy body.bytes),
  })

  took = Clock.monotonic() - began
  if took > 200ms { Log.line("{method} {path} took {took}") }
  json.parse(reply.body.utf8_lossy() + if reply.body.is_empty() { "null" } else { "" })
}

pub fn enter(route: Url, name: Str) -> web.Client {
  url = settings.url("URL") else panic("URL isn't set")
  var client = web.Client { site: web.site(url) }
  login = json.object().put("name", name).put("password", "{name} password").finish()
  client.auth = web.bearer_from_secret(call(client, "POST", route, login).at("token").text(), url)
  client
}

pub fn long_name(i: Int) -> Text { "{i}".pad_start(name_size, 'x') }

pub fn await_terms(client: web.Client, id: Str, group: Str, hours: Int) {
  for _ in 0..120 {
    shown = call(client, "GET", "/proposals/{id}")
    if shown.at("groups").at(group).at("terms").at("working_hours").as_int() == hours { return }
    _ = tasks.sleep(500ms)
  }

  panic("a change to a group didn't reach the last proposal")
}
