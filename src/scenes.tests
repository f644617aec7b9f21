// The helpers that test files share. A scene runs the real server on a simulated network, disk and
// clock. It starts on 2027-03-01, just after 09:00 UTC.
import json { Json }
import server/scenarios { Reply, TestClient, anonymous, as_user, wait }
import ./main

// Starting a count

pub fn with_server(scene: fn()) {
  scenarios.run(main.main, settings: ["ADMIN_NAME=root", "ADMIN_PASSWORD=root password"], scene)
}

pub fn sign_up(name: Str) -> TestClient {
  as_user(name).with_login(anonymous().post("/join", "name={name}&password={name}+password", :form))
}

pub fn log_in(name: Str) -> TestClient {
  as_user(name)
    .with_login(anonymous().post("/login", "name={name}&password={name}+password", :form))
}

pub fn add_region(admin: TestClient, code: Str) {
  body = json.object().put("code", code).put("name", code).finish()
  expect admin.post("/regions", body).status() == 201
}

pub fn member_id(admin: TestClient, name: Str) -> Text {
  listed = admin.get("/members")
  for i in 0..listed.int_at("members.size") {
    if listed.text_at("members.{i}.name") == name { return listed.text_at("members.{i}.id") }
  }

  panic("there's no such member")
}

pub fn set_duties(admin: TestClient, name: Str, duties: Str) {
  expect admin.put("/members/{member_id(admin, name)}/duties", duties).status() == 200
}

pub fn appointed(admin: TestClient, name: Str, duties: Str) -> TestClient {
  member = sign_up(name)
  set_duties(admin, name, duties)
  member
}

pub data People {
  admin: TestClient,
  editor: TestClient,
  recorder: TestClient,
  western: TestClient,   // reviews the west
  northern: TestClient,  // reviews the north
  volunteer: TestClient,
}

// Starts a count that has three regions, and a first edition of these species.
pub fn start_count(species: List<Text> = ["Wren", "Crow", "Raven"]) -> People {
  admin = log_in("root")
  for code in ["east", "north", "west"] { add_region(admin, code) }
  people = People {
    admin,
    editor: appointed(admin, "editor", `{"is_editor":true}`),
    recorder: appointed(admin, "recorder", `{"is_recorder":true}`),
    western: appointed(admin, "western", `{"reviews":["west"]}`),
    northern: appointed(admin, "northern", `{"reviews":["north"]}`),
    volunteer: sign_up("volunteer"),
  }

  people.publish([addition(species)])
  people
}

pub fn with_count(scene: fn(People)) { with_server(() => scene(start_count())) }

// The same with other species, and with the plains as one more region.
pub fn with_plains(species: List<Text>, scene: fn(People)) {
  with_server(() => {
    people = start_count(species)
    add_region(people.admin, "plains")
    scene(people)
  })
}

// Edition 2 is published, and both of its wrens are found on the plains. The scene is given the
// reviewer for those.
pub fn with_wrens(scene: fn(People, TestClient)) {
  with_plains(["Wren"], people => {
    people.publish([split("Wren", two_wrens(shared: "plains"))])
    scene(people, appointed(people.admin, "plainsman", `{"reviews":["plains"]}`))
  })
}

// Gives the scene the record of one Bullock's Oriole in the east, which edition 3 gives to the
// Baltimore Oriole alone.
pub fn with_orioles(scene: fn(People, Text)) {
  with_plains(["Baltimore Oriole", "Bullock's Oriole"], people => {
    stray = people.file(1, "Bullock's Oriole", "east", "1970-06-20", 1)
    _ = people.file(1, "Baltimore Oriole", "east", "1970-06-20", 20)
    _ = people.file(1, "Bullock's Oriole", "plains", "1970-06-20", 30)
    people.publish([merger(["Baltimore Oriole", "Bullock's Oriole"], "Northern Oriole")])
    _ = people.file(2, "Northern Oriole", "east", "1985-06-20", 100)
    people.publish([
      split("Northern Oriole", [
        found_in("Baltimore Oriole", ["east", "plains"]),
        found_in("Bullock's Oriole", ["west", "plains"]),
      ]),
    ])
    scene(people, stray)
  })
}

// The wrens were split in edition 2, and the draft of edition 3 splits the crows. Each record has
// a count of its own.
pub fn with_second_split(scene: fn(People)) {
  with_count(people => {
    _ = people.file(1, "Wren", "north", "1975-06-20", 1)
    _ = people.file(1, "Wren", "west", "1975-06-20", 2)
    _ = people.file(1, "Crow", "north", "1975-06-20", 4)
    _ = people.file(1, "Crow", "west", "1975-06-20", 8)
    decided = people.file(1, "Crow", "north", "1976-06-20", 16)
    people.publish([wren_split])
    _ = people.draft([split("Crow", [anywhere("Crow"), anywhere("Fish Crow")])])
    _ = rule(people.northern, 3, [decided], "Crow", among: ["Crow", "Fish Crow"])
    scene(people)
  })
}

// Starting on data that an older build saved

// The last build without corrections (7c78d60) saved this. It has the editions of `with_wrens`, and
// five birds on the plains that were ruled Winter Wren.
pub const saved_before_corrections: [(Str, [u8])] = embed "saved_before_corrections/"

// The last build that protected only the filed name (5256952) saved this. Its rulings have no
// `led_to`.
// - Edition 2 renames Bullocks to Bullock's, edition 3 merges that and Baltimore into Northern, and
//   edition 4 splits them, with only Baltimore in the east. A Bullocks, a Bullock's and a Northern
//   were filed there.
// - Edition 2 also splits Wren into Pacific and Winter, and a Wren was filed on the plains.
// - Draft 5 splits Baltimore into Baltimore and Orchard, and Winter into Winter and Aleutian. Under
//   it, the Bullocks was ruled a Baltimore, and the Wren a Pacific.
pub const saved_before_protected_rulings: [(Str, [u8])] = embed "saved_before_protected_rulings/"

// A scene can't check a password that a real server has hashed, so it's given a new admin, ann, who
// has these duties.
pub fn with_saved_data(files: [(Str, [u8])], duties: Str, scene: fn(TestClient)) {
  settings: [Str] = ["DATA=.", "ADMIN_NAME=ann", "ADMIN_PASSWORD=ann password"]
  scenarios.run(main.main, settings: settings, files: files, () => {
    ann = log_in("ann")
    set_duties(ann, "ann", duties)
    scene(ann)
  })
}

// Writing an edition's changes, in the JSON that an editor sends

pub fn addition(species: [Text]) -> Text {
  json.object().put("type", "add").texts("species", species).finish()
}

pub fn rename(from: Str, to: Str) -> Text {
  json.object().put("type", "rename").put("from", from).put("to", to).finish()
}

pub fn merger(from: [Text], to: Str) -> Text {
  json.object().put("type", "merge").texts("from", from).put("to", to).finish()
}

// `into` has its successors, as the functions below write them.
pub fn split(from: Str, into: [Text]) -> Text {
  json.object().put("type", "split").put("from", from).raw_list("into", into).finish()
}

pub fn anywhere(name: Str) -> Text { json.object().put("name", name).finish() }

pub fn found_in(name: Str, regions: [Text]) -> Text { with_ranges(name, [all_year(regions)]) }

pub fn with_ranges(name: Str, ranges: [Text]) -> Text {
  json.object().put("name", name).raw_list("ranges", ranges).finish()
}

fn all_year(regions: [Text]) -> Text { json.object().texts("regions", regions).finish() }

pub fn in_season(regions: [Text], from: Str, to: Str) -> Text {
  season = json.object().put("from", from).put("to", to)
  json.object().texts("regions", regions).object("season", season).finish()
}

// The Pacific Wren lives in the west, and the Winter Wren in the east. Both breed in the region
// `shared`, and the Winter Wren visits the west in winter.
pub fn two_wrens(shared: Text) -> List<Text> {
  [
    found_in("Pacific Wren", ["west", shared]),
    with_ranges("Winter Wren", [all_year(["east", shared]), in_season(["west"], "11-01", "03-31")]),
  ]
}

pub const wren_split: Text = split("Wren", two_wrens(shared: "north"))

// Sending requests

pub fn draft_body(changes: [Text], revision: Int? = none) -> Text {
  var body = json.object().put("title", "Next").raw_list("changes", changes)
  if revision is some(number) { body = body.put("revision", number) }
  body.finish()
}

pub fn People.draft(self, changes: [Text]) -> Reply {
  @editor.post("/editions", draft_body(changes))
}

pub fn People.redraft(self, number: Int, revision: Int, changes: [Text]) -> Reply {
  @editor.put("/editions/{number}", draft_body(changes, revision))
}

pub fn People.publish_draft(self, number: Int, revision: Int = 1) -> Reply {
  @editor.post("/editions/{number}/publish", json.object().put("revision", revision).finish())
}

pub fn People.publish(self, changes: [Text]) {
  expect @publish_draft(@draft(changes).int_at("number")).status() == 200
}

pub fn new_record(species: Str, region: Str, date: Str, count: Int) -> Text {
  json.object()
    .put("species", species)
    .put("region", region)
    .put("date", date)
    .put("count", count)
    .put("observer", "A. Wilson")
    .finish()
}

pub fn filing(edition: Int, new_records: [Text]) -> Text {
  "\{\"edition\":{edition},\"records\":[{new_records.join(",")}]}"
}

// Files one record, and returns its id.
pub fn People.file(
  self,
  edition: Int,
  species: Str,
  region: Str,
  date: Str = "1985-06-20",
  count: Int = 5,
) -> Text {
  @recorder.post("/records", filing(edition, [new_record(species, region, date, count)]))
    .text_at("ids.0")
}

// Files some Wrens under edition 1, and lets a second pass, so that what follows has a later time.
pub fn People.file_wrens(self, region: Str, count: Int = 5) -> Text {
  id = @file(1, "Wren", region, count: count)
  wait(1s)
  id
}

pub const wrens: List<Text> = ["Winter Wren", "Pacific Wren"]

pub fn rule(
  reviewer: TestClient,
  edition: Int,
  ids: List<Text>,
  species: Str,
  among: List<Text> = wrens,
  revision: Int? = 1,
  versions: List<Int>? = none,
) -> Reply {
  var body = json.object().put("records", ids).put("species", species).put("among", among)
  if revision is some(number) { body = body.put("revision", number) }
  if versions is some(numbers) { body = body.put("versions", numbers) }
  reviewer.post("/editions/{edition}/rulings", body.put("reason", "By its song").finish())
}

pub fn withdraw(reviewer: TestClient, edition: Int, ids: List<Text>) -> Reply {
  body = json.object().put("records", ids).put("reason", "The tape was mislabeled").finish()
  reviewer.post("/editions/{edition}/withdrawals", body)
}

// `values` has the other members of the entry, as in `"count":50`, if there are any.
pub fn entry(id: Str, version: Int, values: Str) -> Text {
  comma = if values.is_empty() { "" } else { "," }
  "\{\"id\":\"{id}\",\"version\":{version}{comma}{values}}"
}

pub fn correct_all(recorder: TestClient, entries: [Text]) -> Reply {
  recorder.post("/corrections", `{"reason":"Typing slip","records":[` + entries.join(",") + "]}")
}

pub fn correct(recorder: TestClient, id: Str, version: Int, values: Str) -> Reply {
  correct_all(recorder, [entry(id, version, values)])
}

// Reading replies

// Returns a refusal's status and code, and the field that it names, if any.
pub fn refusal(reply: Reply) -> Text {
  field = json.parse(reply.body).at("field").opt_text().map(name => " {name}") else ""
  "{reply.status()} {reply.text_at("error")}{field}"
}

// Returns this field of each item of a list in the reply.
pub fn column<T: Json + Owned>(reply: Reply, list: Str, field: Str) -> List<T> {
  size = reply.int_at("{list}.size")
  List.filled_by(size, i => json.decode<T>(reply.json_at("{list}.{i}.{field}")))
}

pub fn ids_in(page: Reply) -> List<Text> { column<Text>(page, "records", "id") }

// Returns the ids on the first page of an edition's list of records.
pub fn listed(reader: TestClient, edition: Int, query: Str = "") -> List<Text> {
  ids_in(reader.get("/editions/{edition}/records?{query}"))
}

// Returns each line of an edition's totals as "label: birds".
pub fn total_lines(reader: TestClient, edition: Int) -> List<Text> {
  totals = reader.get("/editions/{edition}/totals")
  List.filled_by(totals.int_at("lines.size"), i => {
    "{totals.text_at("lines.{i}.label")}: {totals.int_at("lines.{i}.birds")}"
  })
}

// A record's label under each edition, and whether each of its rulings is in force.
pub data Standing { labels: List<Text>, in_force: List<Bool> }

pub fn Standing.label(self, edition: Int) -> Text { @labels[edition - 1] }

pub fn standing(reader: TestClient, id: Str) -> Standing {
  shown = reader.get("/records/{id}")
  Standing {
    labels: column<Text>(shown, "restated", "label"),
    in_force: column<Bool>(shown, "rulings", "is_in_force"),
  }
}
