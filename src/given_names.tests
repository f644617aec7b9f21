// The names that an observer or a reviewer gave a record, which ranges can't rule out after a
// merger.
import json
import server/scenarios { TestClient }
import ./scenes { People, appointed, lines, rule, with_plains, withdraw }

with scenarios

const either = "Baltimore / Bullock's"
const orioles: List<Text> = ["Baltimore", "Bullock's"]
const merger = `{"type":"merge","from":["Baltimore","Bullock's"],"to":"Northern"}`

// Each successor is a name and its regions.
fn split(from: Str, into: [(Str, Str)]) -> Text {
  successors = into.map(((name, regions)) => {
    codes = json.encode(regions.words().list())
    "\{\"name\":\"{name}\",\"ranges\":[\{\"regions\":{codes}}]}"
  })

  "\{\"type\":\"split\",\"from\":\"{from}\",\"into\":[{successors.join(",")}]}"
}

// Both orioles are found on the plains.
fn first_split() -> Text {
  split("Northern", [("Baltimore", "east plains"), ("Bullock's", "plains west")])
}

// Only the Baltimore is.
fn second_split() -> Text {
  split("Northern", [("Baltimore", "east plains"), ("Bullock's", "west")])
}

fn file(people: People, edition: Int, species: Str, region: Str) -> Text {
  people.file(edition, species, region, "1985-06-20", 5)
}

fn label(reader: TestClient, id: Str, edition: Int) -> Text {
  reader.get("/records/{id}").text_at("restated.{edition - 1}.label")
}

// Gives the scene the reviewer for the plains, and a Northern from there that they ruled a
// Bullock's under edition 2.
fn with_ruling(scene: fn(People, TestClient, Text)) {
  with_plains(["Northern"], people => {
    reviewer = appointed(people.admin, "plainsman", `{"reviews":["plains"]}`)
    id = file(people, 1, "Northern", "plains")
    people.publish(first_split())
    expect rule(reviewer, 2, [id], "Bullock's", orioles).status() == 204
    scene(people, reviewer, id)
  })
}

test "a merger and a new split don't overturn a ruling" {
  with_ruling((people, reviewer, ruled) => {
    unruled = file(people, 1, "Northern", "plains")
    people.publish(merger)
    people.publish(second_split())
    expect (label(reviewer, ruled, 4), label(reviewer, unruled, 4)) == (either, "Baltimore")

    listed = reviewer.get("/editions/4/records?status=newly_ambiguous")
    expect listed.int_at("records.size") == 1 and listed.text_at("records.0.id") == ruled
    totals = reviewer.get("/editions/4/totals")
    expect (totals.int_at("birds"), totals.int_at("ambiguous_birds")) == (10, 5)

    expect rule(reviewer, 4, [ruled], "Bullock's", orioles).status() == 204
    expect lines(reviewer.get("/editions/4/totals")) == ["Baltimore: 5", "Bullock's: 5"]

    expect withdraw(reviewer, 2, [ruled]).status() == 204
    expect label(reviewer, ruled, 4) == "Baltimore"
    expect reviewer.get("/records/{ruled}").json_at("rulings.1.is_in_force") == "false"
  })
}

test "with no merger, the ranges may rule out the name that was ruled" {
  with_ruling((people, reviewer, id) => {
    people.publish(split("Bullock's", [("Bullock's", "west"), ("Plains Oriole", "plains")]))
    expect label(reviewer, id, 3) == "Plains Oriole"
  })
}

test "a name that came from ranges alone isn't protected" {
  with_plains(["Northern"], people => {
    id = file(people, 1, "Northern", "plains")
    people.publish(split("Northern", [("Baltimore", "east"), ("Bullock's", "plains west")]))
    people.publish(merger)
    people.publish(second_split())
    expect [2, 4].map(edition => label(people.volunteer, id, edition)) == ["Bullock's", "Baltimore"]
  })
}
