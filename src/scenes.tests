// Steps that the tests of the routes share. They run the real server on a simulated network, disk
// and clock.
import json
import server/scenarios { TestClient, anonymous, as_user }
import ./main

pub fn with_server(scene: fn()) {
  scenarios.run(main.main, settings: ["ADMIN_NAME=root", "ADMIN_PASSWORD=root password"], scene)
}

pub fn sign_up(name: Str) -> TestClient {
  as_user(name).with_login(anonymous().post("/join", "name={name}&password={name}+password", :form))
}

pub fn log_in(name: Str) -> TestClient {
  as_user(name)
    .with_login(anonymous().post("/login", "name={name}&password={name}+password", :form))
}

pub fn add_region(admin: TestClient, code: Str) {
  body = json.object().put("code", code).put("name", code).finish()
  expect admin.post("/regions", body).status() == 201
}

pub fn member_id(admin: TestClient, name: Str) -> Text {
  listed = admin.get("/members")
  for i in 0..listed.int_at("members.size") {
    if listed.text_at("members.{i}.name") == name { return listed.text_at("members.{i}.id") }
  }

  panic("there's no such member")
}
