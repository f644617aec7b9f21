import server/scenarios
import ./scenes { with_count, wren_split }

with scenarios

test "a record keeps what its observer reported, after its species is split" {
  with_count(people => {
    id = people.file(1, "Wren", "east", "1975-12-20", 7)
    people.publish([wren_split])
    expect people.volunteer.get("/records/{id}").json_at("observation")
      == `{"edition":1,"species":"Wren","region":"east","date":"1975-12-20","count":7,`
        + `"observer":"A. Wilson"}`
    expect people.volunteer.get("/records/nothing").status() == 404
  })
}

test "a record is shown under each edition that the caller may see" {
  with_count(people => {
    path = "/records/{people.file(1, "Wren", "north", "1975-12-20", 7)}"
    _ = people.draft([wren_split])
    expect people.volunteer.get(path).json_at("restated")
      == `[{"edition":1,"label":"Wren","is_ambiguous":false,"species":["Wren"]}]`
    expect people.northern.get(path).json_at("restated.1")
      == `{"edition":2,"label":"Pacific Wren / Winter Wren","is_ambiguous":true,`
        + `"species":["Pacific Wren","Winter Wren"],"ambiguous_since":2}`
  })
}

test "a record is filed at version 1, with no corrections" {
  with_count(people => {
    shown = people.volunteer.get("/records/{people.file(1, "Wren", "east", "1975-12-20", 7)}")
    current = `{"version":1,"count":7,"date":"1975-12-20","region":"east","is_struck":false}`
    expect shown.json_at("current") == current and shown.json_at("corrections") == "[]"
    expect people.volunteer.get("/editions/1/records").json_at("records.0.current") == current
  })
}
