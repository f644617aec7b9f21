// Steps that the scripts share, for running the built server.
import exec
import json { Json }
import settings
import web

// Starts the server, and waits until it says that it's ready.
pub fn start() -> exec.Child {
  program = settings.program("PROGRAM") else panic("PROGRAM isn't set")
  options = exec.Start {
    output: :pipe,
    env: [
      exec.Variable { name: "ADMIN_NAME", value: "root" },
      exec.Variable { name: "ADMIN_PASSWORD", value: "a long password" },
    ],
    overrides: exec.any_environment(),
  }

  :started(server) = exec.start(program, options) else panic("the server didn't start")
  if Exec.stream(server, :output)?.next() is none { panic("the server didn't start") }
  server
}

pub fn send(api: web.Client, method: Str, path: Url, body: Str) {
  _ = api.request(path, web.Request { method, body: :bytes("application/json", copy body.bytes) })
}

pub fn time_taken<E>(work: fn() fails E) -> Duration {
  started = Clock.monotonic()
  work()
  Clock.monotonic() - started
}

pub fn timed<E>(what: Literal, work: fn() fails E) {
  Log.line("{what}: {time_taken(work).ms()} ms")
}

// These write the JSON of a split, and of its parts.
pub fn split(from: Str, into: [Text]) -> Text {
  json.object().put("type", "split").put("from", from).raw_list("into", into).finish()
}

pub fn successor(name: Str, ranges: [Text]) -> Text {
  json.object().put("name", name).raw_list("ranges", ranges).finish()
}

pub fn all_year(regions: [Text]) -> Text { json.object().texts("regions", regions).finish() }

pub fn publish(api: web.Client, edition: Int, changes: Str) {
  send(api, "POST", "/editions", `{"title":"Checklist","changes":[` + changes + "]}")
  send(api, "POST", "/editions/{edition}/publish", `{"revision":1}`)
}

data Session is Json { id: Text, token: Text }

// Adds these regions, and returns a client for the admin, who edits, files and reviews the first.
pub fn set_up(regions: [Text]) -> web.Client {
  url = settings.url("URL") else panic("URL isn't set")
  var api = web.Client { site: web.site(url), timeout: 60s }
  root = api.post_json<Session>("/login", `{"name":"root","password":"a long password"}`)
  api.auth = web.bearer_from_secret(copy root.token, url)
  for code in regions {
    send(api, "POST", "/regions", json.object().put("code", code).put("name", "Region").finish())
  }

  duties = `{"is_editor":true,"is_recorder":true,"reviews":["FIRST"]}`.replace("FIRST", regions[0])
  send(api, "PUT", "/members/{root.id}/duties", duties)
  api
}
