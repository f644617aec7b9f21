// Steps that the tests of the routes share. They run the real server on a simulated network, disk
// and clock.
import json { Json }
import server/scenarios { Reply, TestClient, anonymous, as_user }
import ./main

pub fn with_server(scene: fn()) {
  scenarios.run(main.main, settings: ["ADMIN_NAME=root", "ADMIN_PASSWORD=root password"], scene)
}

pub fn sign_up(name: Str) -> TestClient {
  as_user(name).with_login(anonymous().post("/join", "name={name}&password={name}+password", :form))
}

pub fn log_in(name: Str) -> TestClient {
  as_user(name)
    .with_login(anonymous().post("/login", "name={name}&password={name}+password", :form))
}

pub fn add_region(admin: TestClient, code: Str) {
  body = json.object().put("code", code).put("name", code).finish()
  expect admin.post("/regions", body).status() == 201
}

pub fn member_id(admin: TestClient, name: Str) -> Text {
  listed = admin.get("/members")
  for i in 0..listed.int_at("members.size") {
    if listed.text_at("members.{i}.name") == name { return listed.text_at("members.{i}.id") }
  }

  panic("there's no such member")
}

pub fn appointed(admin: TestClient, name: Str, duties: Str) -> TestClient {
  member = sign_up(name)
  expect admin.put("/members/{member_id(admin, name)}/duties", duties).status() == 200
  member
}

pub data People {
  admin: TestClient,
  editor: TestClient,
  recorder: TestClient,
  western: TestClient,   // reviews the west
  northern: TestClient,  // reviews the north
  volunteer: TestClient,
}

// Starts a count that has three regions, and a first edition of these species.
pub fn start_count(species: List<Text> = ["Wren", "Crow", "Raven"]) -> People {
  admin = log_in("root")
  for code in ["east", "north", "west"] { add_region(admin, code) }
  people = People {
    admin,
    editor: appointed(admin, "editor", `{"is_editor":true}`),
    recorder: appointed(admin, "recorder", `{"is_recorder":true}`),
    western: appointed(admin, "western", `{"reviews":["west"]}`),
    northern: appointed(admin, "northern", `{"reviews":["north"]}`),
    volunteer: sign_up("volunteer"),
  }

  people.publish(json.object().put("type", "add").put("species", species).finish())
  people
}

pub fn with_count(scene: fn(People)) { with_server(() => scene(start_count())) }

// The same with other species, and with the plains as one more region.
pub fn with_plains(species: List<Text>, scene: fn(People)) {
  with_server(() => {
    people = start_count(species)
    add_region(people.admin, "plains")
    scene(people)
  })
}

// The Pacific Wren lives in the west, and the Winter Wren in the east. Both breed in the north, and
// the Winter Wren visits the west in winter.
pub const wren_split: Str = `{"type":"split","from":"Wren","into":[`
  + `{"name":"Pacific Wren","ranges":[{"regions":["west","north"]}]},`
  + `{"name":"Winter Wren","ranges":[{"regions":["east","north"]},`
  + `{"regions":["west"],"season":{"from":"11-01","to":"03-31"}}]}]}`

pub fn People.draft(self, changes: Str) -> Reply {
  @editor.post("/editions", `{"title":"Next","changes":[` + changes + "]}")
}

pub fn People.redraft(self, number: Int, revision: Int, changes: Str) -> Reply {
  body = "\{\"revision\":{revision},\"title\":\"Next\",\"changes\":[{changes}]}"
  @editor.put("/editions/{number}", body)
}

pub fn People.publish_draft(self, number: Int, revision: Int = 1) -> Reply {
  @editor.post("/editions/{number}/publish", json.object().put("revision", revision).finish())
}

pub fn People.publish(self, changes: Str) {
  expect @publish_draft(@draft(changes).int_at("number")).status() == 200
}

pub fn sighting(species: Str, region: Str, date: Str, count: Int) -> Text {
  json.object()
    .put("species", species)
    .put("region", region)
    .put("date", date)
    .put("count", count)
    .put("observer", "A. Wilson")
    .finish()
}

pub fn filing(edition: Int, sightings: [Text]) -> Text {
  "\{\"edition\":{edition},\"records\":[{sightings.join(",")}]}"
}

// Files one record, and returns its id.
pub fn People.file(self, edition: Int, species: Str, region: Str, date: Str, count: Int) -> Text {
  @recorder.post("/records", filing(edition, [sighting(species, region, date, count)]))
    .text_at("ids.0")
}

pub const wrens: List<Text> = ["Winter Wren", "Pacific Wren"]

pub fn rule(
  reviewer: TestClient,
  edition: Int,
  ids: List<Text>,
  species: Str,
  among: List<Text> = wrens,
  revision: Int? = 1,
  versions: List<Int>? = none,
) -> Reply {
  var body = json.object().put("records", ids).put("species", species).put("among", among)
  if revision is some(number) { body = body.put("revision", number) }
  if versions is some(numbers) { body = body.put("versions", numbers) }
  reviewer.post("/editions/{edition}/rulings", body.put("reason", "By its song").finish())
}

pub fn withdraw(reviewer: TestClient, edition: Int, ids: List<Text>) -> Reply {
  body = json.object().put("records", ids).put("reason", "The tape was mislabeled").finish()
  reviewer.post("/editions/{edition}/withdrawals", body)
}

// `values` has the other members of the entry, as in `"count":50`, if there are any.
pub fn entry(id: Str, version: Int, values: Str) -> Text {
  comma = if values.is_empty() { "" } else { "," }
  "\{\"id\":\"{id}\",\"version\":{version}{comma}{values}}"
}

pub fn correct_all(recorder: TestClient, entries: [Text]) -> Reply {
  recorder.post("/corrections", `{"reason":"Typing slip","records":[` + entries.join(",") + "]}")
}

pub fn correct(recorder: TestClient, id: Str, version: Int, values: Str) -> Reply {
  correct_all(recorder, [entry(id, version, values)])
}

// Reading replies

// Returns a refusal's status and code, and the field that it names, if any.
pub fn refusal(reply: Reply) -> Text {
  field = json.parse(reply.body).at("field").opt_text().map(name => " {name}") else ""
  "{reply.status()} {reply.text_at("error")}{field}"
}

// Returns this field of each item of a list in the reply.
pub fn column<T: Json + Owned>(reply: Reply, list: Str, field: Str) -> List<T> {
  size = reply.int_at("{list}.size")
  List.filled_by(size, i => json.decode<T>(reply.json_at("{list}.{i}.{field}")))
}

pub fn ids_in(page: Reply) -> List<Text> { column<Text>(page, "records", "id") }

// Returns the ids on the first page of an edition's list of records.
pub fn listed(reader: TestClient, edition: Int, query: Str = "") -> List<Text> {
  ids_in(reader.get("/editions/{edition}/records?{query}"))
}

// Returns each line of an edition's totals as "label: birds".
pub fn total_lines(reader: TestClient, edition: Int) -> List<Text> {
  totals = reader.get("/editions/{edition}/totals")
  List.filled_by(totals.int_at("lines.size"), i => {
    "{totals.text_at("lines.{i}.label")}: {totals.int_at("lines.{i}.birds")}"
  })
}

// A record's label under each edition, and whether each of its rulings is in force.
pub data Standing { labels: List<Text>, in_force: List<Bool> }

pub fn Standing.label(self, edition: Int) -> Text { @labels[edition - 1] }

pub fn standing(reader: TestClient, id: Str) -> Standing {
  shown = reader.get("/records/{id}")
  Standing {
    labels: column<Text>(shown, "restated", "label"),
    in_force: column<Bool>(shown, "rulings", "is_in_force"),
  }
}
