// Tests of the whole server. The ones that use `set_up` find each route by themselves.
import server/access_test { Customer }
import server/request_search
import server/scenarios { Reply, TestClient, day, wait }
import ./scenes {
  add_region, appointed, filing, log_in, rule, sighting, sign_up, with_server, withdraw,
}

with scenarios

// These put the client's name in place of NAME.
fn post_as(client: TestClient, path: Str, body: Str) -> Reply {
  client.post(path, body.replace("NAME", client.name))
}

fn put_as(client: TestClient, path: Str, body: Str) -> Reply {
  client.put(path, body.replace("NAME", client.name))
}

// Each of the two names gets its own region and species, and takes them through a split.
fn set_up(name: Str) -> Customer {
  admin = log_in("root")
  add_region(admin, name)
  duties = `{"is_editor":true,"is_recorder":true,"reviews":["NAME"]}`
  (worker, volunteer) = (appointed(admin, name, duties.replace("NAME", name)), sign_up("{name}2"))

  first = post_as(
    worker,
    "/editions",
    `{"title":"A","changes":[{"type":"add","species":["NAME"]}]}`,
  ).int_at("number")
  _ = post_as(worker, "/editions/{first}/publish", `{"revision":1}`)

  id = worker.post("/records", filing(first, [sighting(name, name, "1975-12-20", 2)]))
    .text_at("ids.0")

  second = post_as(worker, "/editions", `{"title":"B","changes":[]}`).int_at("number")
  split = `{"type":"split","from":"NAME","into":[{"name":"NAME"},{"name":"Lesser NAME"}]}`
  _ = put_as(worker, "/editions/{second}", `{"revision":1,"title":"B","changes":[` + split + "]}")
  _ = rule(worker, second, [id], name, among: [name, "Lesser {name}"])
  _ = withdraw(worker, second, [id])
  _ = post_as(worker, "/editions/{second}/publish", `{"revision":2}`)
  _ = rule(worker, second, [id], name, among: [name, "Lesser {name}"])

  Customer {
    people: [worker, volunteer],
    staff: [admin],
    staff_only: ["POST /regions", "/members/*"],
    refused: [(volunteer, "POST PUT /editions/*"), (volunteer, "POST /records")],
  }
}

// There's one national count, so members share everything that's published.
test "each route refuses those who may not use it" {
  set_time_limit(5m)
  access_test.run(with_server, set_up, [:shared("/*")])
}

test "no sequence of requests breaks a rule" (seed: request_search.Seed) {
  request_search.run(with_server, seed, set_up)
}

test "an old session needs the password to delete the account" {
  with_server(() => {
    ann = sign_up("ann")
    wait(day)
    expect ann.delete("/me").status() == 403
    expect ann.call("DELETE", "/me", `{"password":"ann password"}`).status() == 204
  })
}
