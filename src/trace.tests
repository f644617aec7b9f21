import server/scenarios
import ./scenes { addition, merger, rename, with_count, wren_split }

with scenarios

test "an old name is traced through each edition that touched it" {
  with_count(people => {
    respelling = rename("Winter Wren", "Eastern Wren")
    people.publish([wren_split])
    people.publish([])
    people.publish([rename("Crow", "Rook"), respelling])

    trace = people.volunteer.get("/trace?name=wren")
    expect trace.int_at("meanings.size") == 1 and trace.text_at("meanings.0.name") == "Wren"
    expect trace.json_at("meanings.0.origin") == `{"type":"add","species":["Wren"]}`
    expect trace.int_at("meanings.0.last_edition") == 1
    expect trace.int_at("meanings.0.treatments.size") == 2
    expect trace.json_at("meanings.0.treatments.0.species") == `["Pacific Wren","Winter Wren"]`
    expect trace.text_at("meanings.0.treatments.0.changes.0.into.1.ranges.1.season.to") == "03-31"
    expect trace.int_at("meanings.0.treatments.1.edition") == 4
    expect trace.json_at("meanings.0.treatments.1.changes") == "[{respelling}]"
    expect trace.json_at("meanings.0.latest_species") == `["Eastern Wren","Pacific Wren"]`

    untouched = people.volunteer.get("/trace?name=Raven")
    expect untouched.int_at("meanings.0.last_edition") == 4
    expect untouched.json_at("meanings.0.latest_species") == `["Raven"]`
  })
}

test "a name that has stood for several species has a meaning for each" {
  with_count(people => {
    people.publish([merger(["Crow", "Raven"], "Crow")])
    people.publish([rename("Crow", "Rook"), addition(["Crow"])])
    trace = people.volunteer.get("/trace?name=Crow")
    expect trace.int_at("meanings.size") == 3
    for i, latest in [`["Rook"]`, `["Rook"]`, `["Crow"]`] {
      expect trace.int_at("meanings.{i}.first_edition") == i + 1
      expect trace.int_at("meanings.{i}.last_edition") == i + 1
      expect trace.json_at("meanings.{i}.latest_species") == latest
    }
  })
}

test "a trace shows the change that made a species, and each one that touched its descendants" {
  with_count(people => {
    corvids = merger(["Crow", "Raven"], "Corvid")
    renames = [rename("Pacific Wren", "Western Wren"), rename("Winter Wren", "Eastern Wren")]
    people.publish([wren_split, corvids])
    people.publish(renames)
    expect people.volunteer.get("/trace?name=Corvid").json_at("meanings.0.origin") == corvids
    expect people.volunteer.get("/trace?name=Wren").json_at("meanings.0.treatments.1.changes")
      == "[{renames.join(",")}]"
  })
}

test "a volunteer's trace leaves out the draft" {
  with_count(people => {
    _ = people.draft([wren_split])
    expect people.volunteer.get("/trace?name=Pacific+Wren").status() == 404
    expect people.volunteer.get("/trace?name=Wren").int_at("meanings.0.treatments.size") == 0
    expect people.editor.get("/trace?name=Wren").int_at("meanings.0.treatments.size") == 1
  })
}
